// Finds the points that a finely drawn outline needs for its shape. The rest would only get in the
// way: near a corner, they're within the snap distance of the sides of lots that merely touch
// there.
import ./geometry { Point, Segment }

// How far a side may pass from a point that it leaves out, as a share of the snap distance. What's
// left of the snap distance is for the survey's errors.
const slack = 0.5

// The end of a side that's over `max_step` snap distances long has less, since all of it moves too.
const end_slack = 0.25
const max_step = 2.0

// Thinning can take time by the square of a line's points, so a line of many crowds is cut up.
const max_line_size = 50

pub data Thinner {
  points: [Point],
  // Points that are within the snap distance of each other have the same number here.
  crowds: [u32],
  snap_distance: F64,        // In steps.
  shared: Set<u32> = Set(),  // The points that touch another parcel.
}

// Marks the points that a ring needs. It can do without one only if that crowds the next or the
// last.
pub fn Thinner.mark_needed(self, ring: [u32], edit is_needed: [Bool]) {
  is_crowded = @find_crowded(ring)
  start = is_crowded.find(false) else ring.find_min_by(index => index) else return
  var line: List<u32> = [ring[start]]
  for step in 1..=ring.size {
    at = (start + step) % ring.size
    line.push(ring[at])
    is_new_crowd = @crowds[ring[at]] != @crowds[line[line.size - 2]]
    if at == start or not is_crowded[at] or (is_new_crowd and line.size > max_line_size) {
      @mark_shape(line, edit is_needed)
      line.remove_range(0, line.size - 1)
    }
  }
}

// Returns the points of a ring that it might do without, and those next to them.
pub fn Thinner.points_at_stake(self, ring: [u32]) -> List<u32> {
  var found = List<u32>()
  for at, is_crowded in @find_crowded(ring) {
    if is_crowded {
      found.extend([at - 1, at, at + 1].map(next => ring[next.floor_mod(ring.size)]))
    }
  }

  found
}

fn Thinner.find_crowded(self, ring: [u32]) -> List<Bool> {
  List.filled_by(ring.size, at => {
    [at - 1, at + 1].any(next => @crowds[ring[next.floor_mod(ring.size)]] == @crowds[ring[at]])
  })
}

// Splits a line until each piece is nearly straight, as Douglas and Peucker do, and marks where
// each piece begins.
fn Thinner.mark_shape(self, line: [u32], edit is_needed: [Bool]) {
  var waiting: List<(Size, Size)> = [(0, line.size)]
  while waiting.pop() is some((start, end)) {
    is_needed[line[start]] = true
    if @find_bend(line[start..end]) is some(at) {
      waiting.extend([(start, start + at + 1), (start + at, end)])
    }
  }
}

// Of the points that are too far off the straight line, returns the one that's furthest out of the
// way. The one that's furthest off the line may be in the middle of a side that's parallel to it.
fn Thinner.find_bend(self, line: [u32]) -> Size? {
  straight = Segment { from: @points[line[0]], to: @points[line[line.size - 1]] }
  var bend: Size? = none, longest = 0.0
  for at in 1..line.size - 1 {
    (before, point, after) = (@points[line[at - 1]], @points[line[at]], @points[line[at + 1]])
    step = max(geometry.length(before, point), geometry.length(point, after))
    allowed = @snap_distance * if step > max_step * @snap_distance { end_slack } else { slack }
    way = geometry.length(straight.from, point) + geometry.length(point, straight.to)
    if (straight.distance_to(point) > allowed or @ends_border(line, at)) and way > longest {
      bend = at
      longest = way
    }
  }

  bend
}

// Whether this is the last point of a line that touches another parcel, just before the line ends
// in unmapped land. Without it, the line would cut the corner, and leave any border along the way.
fn Thinner.ends_border(self, line: [u32], at: Size) -> Bool {
  if not @shared.has(line[at]) { return false }

  (first, last) = (line[0], line[line.size - 1])
  [(first, line[at + 1], last), (last, line[at - 1], first)].any(((start, next, end)) => {
    is_near_end = @is_long(start, line[at]) and not @is_long(line[at], end)
    is_near_end and not @shared.has(next) and not @shared.has(end)
  })
}

fn Thinner.is_long(self, from: u32, to: u32) -> Bool {
  geometry.length(@points[from], @points[to]) > max_step * @snap_distance
}
