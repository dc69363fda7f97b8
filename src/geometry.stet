// Points on a flat grid, where x runs east and y runs north. Lengths count thousandths of the
// survey's unit, so every test of which way a line turns is exact.
import bytes { Bytes }

pub const steps_per_unit = 1000

// Up to here, a float holds every coordinate and every difference exactly.
const max_steps = 1_000_000_000_000_000

pub type Coordinate = Int where -max_steps <= it <= max_steps

// Rounds to the nearest step. Returns none if the text isn't a number, or is out of range.
pub fn read_coordinate(text: Str) -> Coordinate? {
  ((try text.to_float()) * F64(steps_per_unit)).round().to_int(-max_steps, max_steps)
}

pub type Thousandths = Decimal(3)
pub type Distance = Thousandths where it >= 0, "can't be negative"

pub data Point { x: Coordinate, y: Coordinate }

// Points are ordered from west to east, and then from south to north.
pub Point is Ordered

pub Point is Bytes

pub Point is Shown {
  fn text(self) -> Text { "({coordinate_text(@x)} {coordinate_text(@y)})" }
}

fn coordinate_text(steps: Int) -> Text { Thousandths.units(steps).text().without_trailing_zeros() }

// The cross product of a→b and a→c, which is positive if c is to the left of the line from a to b.
pub fn cross(a: Point, b: Point, c: Point) -> i128 {
  i128(b.x - a.x) * (c.y - a.y) - i128(b.y - a.y) * (c.x - a.x)
}

// Returns twice the area inside a ring of points, which is negative if they run clockwise.
pub fn signed_area(ring: [Point]) -> i128 {
  var area = i128(0)
  for i in 2..ring.size { area += cross(ring[0], ring[i - 1], ring[i]) }
  area
}

// The dot product of a→b and a→c, which grows as c moves in the direction from a to b.
pub fn dot(a: Point, b: Point, c: Point) -> i128 {
  i128(b.x - a.x) * (c.x - a.x) + i128(b.y - a.y) * (c.y - a.y)
}

pub data Segment { from: Point, to: Point }

// Returns the distance in steps, which is 0 only for a point that's exactly on the segment.
pub fn Segment.distance_to(self, point: Point) -> F64 {
  if dot(@from, @to, point) <= 0 { return length(@from, point) }
  if dot(@to, @from, point) <= 0 { return length(@to, point) }
  F64(cross(@from, @to, point)).abs() / length(@from, @to)
}

// Returns the distance between two segments that don't cross, unless it's more than `limit`.
pub fn Segment.gap_within(self, other: Segment, limit: F64) -> F64? {
  // Most pairs are too far apart along one axis alone, which is much quicker to see.
  if F64(max(@lead_over(other), other.lead_over(self))) > limit { return none }

  gap = min(
    min(@distance_to(other.from), @distance_to(other.to)),
    min(other.distance_to(@from), other.distance_to(@to)),
  )

  if gap <= limit { gap } else { none }
}

// How far all of this segment is to the east or the north of all of the other.
fn Segment.lead_over(self, other: Segment) -> Int {
  max(
    min(@from.x, @to.x) - max(other.from.x, other.to.x),
    min(@from.y, @to.y) - max(other.from.y, other.to.y),
  )
}

// Whether two segments run in opposite directions, to within 45°.
pub fn Segment.runs_against(self, other: Segment) -> Bool {
  along = dot(@from, @to, other.to) - dot(@from, @to, other.from)
  sideways = cross(@from, @to, other.to) - cross(@from, @to, other.from)
  -along > sideways.abs()
}

// If each segment passes from one side of the other to its far side, returns about where they meet.
pub fn Segment.crossing(self, other: Segment) -> Point? {
  (start, end) = (cross(other.from, other.to, @from), cross(other.from, other.to, @to))
  if start.sign() * end.sign() >= 0 { return none }
  if cross(@from, @to, other.from).sign() * cross(@from, @to, other.to).sign() >= 0 { return none }

  Point {
    x: part_way(@from.x, @to.x, start, start - end),
    y: part_way(@from.y, @to.y, start, start - end),
  }
}

// Returns the point that's about this many steps from the start, unless the segment ends first.
pub fn Segment.point_at(self, distance: F64) -> Point? {
  (part, whole) = (try distance.round().to_int(), try length(@from, @to).round().to_int())
  if not 0 <= part < whole { return none }

  Point { x: part_way(@from.x, @to.x, part, whole), y: part_way(@from.y, @to.y, part, whole) }
}

fn part_way(from: Coordinate, to: Coordinate, part: i128, whole: i128) -> Coordinate {
  from + Int(
    i128(to - from).mul_div(part, whole, :half_even) else panic("a part is less than its whole")
  )
}

pub fn length(a: Point, b: Point) -> F64 {
  (width, height) = (F64(b.x - a.x), F64(b.y - a.y))
  (width * width + height * height).sqrt()
}

expect read_coordinate("-12.3456") == -12_346 and read_coordinate("1e3") == 1_000_000
expect read_coordinate("1e12") == max_steps
expect ["", "1,5", "nan", "inf", "1.1e12"].all(text => read_coordinate(text) is none)
expect "{Point { x: 10_000, y: -250 }}" == "(10 -0.25)"

test "a distance is to the nearest part of a segment" {
  segment = Segment { from: Point { x: 0, y: 0 }, to: Point { x: 8, y: 6 } }
  for (x, y, distance) in [(4, 3, 0.0), (1, 7, 5.0), (-3, -4, 5.0), (20, 11, 13.0)] {
    expect segment.distance_to(Point { x, y }) == distance
  }
}

test "a point at a distance is on the segment, short of its end" {
  segment = Segment { from: Point { x: 8, y: 6 }, to: Point { x: 0, y: 0 } }
  expect segment.point_at(5.0) == Point { x: 4, y: 3 } and segment.point_at(10.0) is none
}

test "a segment runs against another only within 45° of the opposite way" {
  north = Segment { from: Point { x: 7, y: 1 }, to: Point { x: 7, y: 9 } }
  for (x, y, is_against) in [
    (0, -5, true),
    (4, -5, true),
    (-6, -5, false),
    (6, -5, false),
    (0, 5, false),
  ] {
    expect north.runs_against(Segment { from: Point { x: 0, y: 0 }, to: Point { x, y } })
      == is_against
  }
}
