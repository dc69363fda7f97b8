import random

fn random_point(edit rng: random.Rng) -> Point { Point { x: rng.below(40) - 20, y: rng.below(40) } }

test "finds what trying every point finds" (seed: Int, size: u8, is_dot: Bool) {
  var rng = random.new(seed), found = List<u32>()
  points = List.filled_by(size, _ => random_point(edit rng))
  from = random_point(edit rng)
  segment = Segment { from, to: if is_dot { from } else { random_point(edit rng) } }
  tree = PointTree(points)
  for radius in [0, 1, 5, Int.max_value()] {
    tree.find_near(segment, radius, edit found)
    indexes = List.filled_by(size, i => u32(i))
    expect found.sorted() == indexes.filter(i => segment.distance_to(points[i]) <= F64(radius))
  }
}
