// The order of the lots that a lane rule reaches. Which lots those are is tested in fence.tests.
import random
import ./geometry { Thousandths }
import ./mapping
import ./survey { Owner, Parcel, Survey }

// A lane that bends around the origin, with a row of lots on each side. In each row the lots are
// numbered clockwise, and the outer row comes first.
data Bend {
  village: Village,
  outer_lots: Size,
  frontages: List<List<Point>>,  // For each lot, with the lane on the right.
}

fn steps(units: F64) -> geometry.Coordinate {
  geometry.read_coordinate("{units}") else panic("the village is small")
}

fn polar(radius: F64, angle: F64) -> Point {
  Point { x: steps(radius * angle.sin()), y: steps(radius * angle.cos()) }
}

// Cuts an arc of one radian into frontages, and returns the angles of each one's points.
fn random_row(edit rng: random.Rng, start: F64) -> List<List<F64>> {
  var row: List<List<F64>> = [[start]], turned = 0.0
  loop {
    turned += 0.02 + 0.08 * rng.float()
    if turned > 0.98 { break }
    row[row.size - 1].push(start + turned)
    if rng.below(3) == 0 { row.push([start + turned]) }
  }

  row[row.size - 1].push(start + 1.0)
  row
}

fn random_bend(seed: Int, width: F64, scale: F64 = 1.0) -> Bend {
  var rng = random.new(seed)
  (radius, start) = (100.0 + 200.0 * rng.float(), 6.28 * rng.float())
  outer = random_row(edit rng, start)
  inner = random_row(edit rng, start).map(angles => angles.reversed())
  var survey = Survey { owners: [Owner { name: "Al", address: "" }] }
  var frontages = List<List<Point>>()
  for lot, angles in outer + inner {
    (front, back) = if lot < outer.size { (radius + width, 400.0) } else { (radius, 50.0) }
    frontages.push(angles.map(angle => polar(scale * front, angle)))
    survey.parcels.push(Parcel { id: "{lot}", kind: :lot(0) })
    ring = angles.map(angle => polar(scale * back, angle)) + frontages[lot].reversed()
    survey.outlines.push([[ring]])
  }

  around = frontages[..outer.size] + frontages[outer.size..].reversed()
  survey.parcels.push(Parcel { id: "lane", kind: :lane })
  survey.outlines.push([[around.flat_map(points => points)]])
  Bend { village: mapping.build(survey, 0.01), outer_lots: outer.size, frontages }
}

fn reached_in_order(village: Village, lot: Size, rule: LaneRule) -> List<Int> {
  search(village, Application([u32(lot)]), rule).lots
    .values()
    .flat_map(lots => lots.map(other => Int(other)))
}

// This knows nothing of how the order is worked out.
test "lots that are side by side across a curved lane come out side by side" (seed: Int) {
  percent = each(100, 15, 5)
  bend = random_bend(seed, each(6.0, 12.0), scale: F64(percent) / 100.0)
  nearby = LaneRule.within(Thousandths.units(130 * percent))
  for lot in 0..bend.frontages.size {
    is_outer = lot < bend.outer_lots

    // From the outside of a bend, only the nearer lots are in sight.
    var across = reached_in_order(bend.village, lot, if is_outer { nearby } else { :whole })
    across.retain(other => (other < bend.outer_lots) != is_outer)
    if is_outer { across.reverse() } else { expect across.size == bend.outer_lots }
    expect across.size > 0 and across == List.filled_by(across.size, i => across[0] + i)
  }
}

// The plain version of the order that NOTES.md gives. It shares no geometry with the real one.
data Spot { x: F64, y: F64 }

fn between(a: Point, b: Point, share: F64) -> Spot {
  Spot { x: F64(a.x) + share * F64(b.x - a.x), y: F64(a.y) + share * F64(b.y - a.y) }
}

fn direction(a: Point, b: Point) -> F64 { F64(b.x - a.x).atan2(F64(b.y - a.y)) }

fn distance_to_line(point: Point, a: Point, b: Point) -> F64 {
  (east, north) = (b.x - a.x, b.y - a.y)
  share = F64((point.x - a.x) * east + (point.y - a.y) * north) / F64(east * east + north * north)
  foot = between(a, b, share.clamp(0.0, 1.0))
  (foot.x - F64(point.x)).hypot(foot.y - F64(point.y))
}

// Returns how many of the fence's pieces are to the left of the nearest, and the bearing from it.
fn plain_place(own: [Point], other: [Point]) -> (Int, F64) {
  var pairs = List<(F64, Int, Int)>()
  for i in 1..own.size {
    for j in 1..other.size {
      gaps = own[i - 1..=i].map(end => distance_to_line(end, other[j - 1], other[j]))
        + other[j - 1..=j].map(end => distance_to_line(end, own[i - 1], own[i]))
      pairs.push((gaps.sorted()[0], i, j))
    }
  }

  (_, i, j) = pairs.sorted_by(pair => (pair.0, -pair.2, -pair.1))[0]
  (middle, target) = (between(own[i - 1], own[i], 0.5), between(other[j - 1], other[j], 0.5))
  heading = direction(own[i - 1], own[i])
  ahead = heading + F64(90).to_radians()
  depth = (target.x - middle.x) * ahead.sin() + (target.y - middle.y) * ahead.cos()
  is_far_side = (direction(other[j], other[j - 1]) - heading).cos() > F64(45).to_radians().cos()
  out = if is_far_side { (depth / 2.0).clamp(0.0, 1000.0) } else { 1000.0 }
  eye = Spot { x: middle.x + out * ahead.sin(), y: middle.y + out * ahead.cos() }
  turn = (target.x - eye.x).atan2(target.y - eye.y) - ahead
  (own.size - 1 - i, turn.sin().atan2(turn.cos()))
}

test "the order on a curved lane matches a plain version" (seed: Int, reach: u8) {
  bend = random_bend(seed, each(0.7, 3.0, 12.0))
  for lot, own in bend.frontages {
    others = List.filled_by(bend.frontages.size, other => Int(other)).filter(other => other != lot)
    expected = others.sorted_by(other => plain_place(own, bend.frontages[other]))
    expect reached_in_order(bend.village, lot, :whole) == expected

    near = reached_in_order(bend.village, lot, :within(Thousandths.units(1000 * Int(reach))))
    expect near == expected.filter(other => near.has(other))
  }
}
