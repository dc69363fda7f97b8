import ../geometry { Point }
import ./sheet { unsorted_sheet }

// Thins a ring at a snap distance of 100 steps. Its points are in one crowd, or else each is in its
// own.
fn needed(ring: [(Int, Int)], is_one_crowd: Bool = true) -> List<(Int, Int)> {
  points = ring.map(((x, y)) => Point {
    x: geometry.Coordinate.of(x) else panic("it's small"),
    y: geometry.Coordinate.of(y) else panic("it's small"),
  })

  indexes = List.filled_by(ring.size, index => u32(index))
  crowds = indexes.map(index => if is_one_crowd { u32(0) } else { index })
  var is_needed = List.filled(ring.size, false)
  sheet = unsorted_sheet(points, 100)
  Thinner { sheet, crowds, shared: Set() }.mark_needed(indexes, edit is_needed)
  indexes.filter(index => is_needed[index]).map(index => ring[index])
}

test "a point goes only if it's in a crowd, and within half the snap distance of the side" {
  for (bump, is_one_crowd, is_kept) in [(50, true, false), (51, true, true), (0, false, true)] {
    ring = [(0, 0), (90, bump), (180, 0), (180, -500), (0, -500)]
    expect needed(ring, is_one_crowd).has((90, bump)) == is_kept
  }
}

test "the end of a long side goes only if it's within a quarter" {
  for (bump, is_kept) in [(25, false), (26, true)] {
    ring = [(0, 0), (90, bump), (900, 0), (900, -500), (0, -500)]
    expect needed(ring).has((90, bump)) == is_kept
  }
}

test "a finely drawn square keeps just its corners" {
  steps = List.filled_by(8, step => 50 * Int(step))
  ring = steps.map(at => (0, at))
    + steps.map(at => (at, 400))
    + steps.map(at => (400, 400 - at))
    + steps.map(at => (400 - at, 0))
  expect needed(ring) == [(0, 0), (0, 400), (400, 400), (400, 0)]
}
