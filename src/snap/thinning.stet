// Finds the points that a finely drawn outline needs for its shape. The rest would only get in the
// way: near a corner, they're within the snap distance of the sides of lots that merely touch
// there.
import ../outline { Polygon }
import ./sheet { Sheet }
import ./tracing { DrawnSide, Tracing }
import ./vicinity

// How far a side may pass from a point that it leaves out, as a share of the snap distance. What's
// left of the snap distance is for the survey's errors.
const slack = 0.5

// The end of a side that's over `max_step` snap distances long has less, since all of it moves too.
const end_slack = 0.25
const max_step = 2

// Thinning can take time by the square of a line's points, so a line of many crowds is cut up.
const max_line_size = 50

type Ring { parcel: u32, part: u32, indexes: List<u32> }

pub fn thin(outlines: [List<Polygon>], sheet: Sheet, crowds: [u32]) -> Tracing {
  Tracing(sheet, find_sides(outlines, sheet, crowds))
}

// A point that one ring needs is kept in all, so that exact copies of a line stay the same.
fn find_sides(outlines: [List<Polygon>], sheet: Sheet, crowds: [u32]) -> List<DrawnSide> {
  rings = index_rings(outlines, sheet)
  thinner = Thinner { sheet, crowds, shared: find_shared(outlines, sheet, crowds, rings) }
  var is_needed = List.filled(sheet.points.size, false)
  for ring in rings { thinner.mark_needed(ring.indexes, edit is_needed) }

  var sides = List<DrawnSide>()
  for Ring { parcel, part, indexes } in rings {
    kept = indexes.filter(index => is_needed[index])
    for at, from in kept {
      to = kept[(at + 1) % kept.size]
      if from != to { sides.push(DrawnSide { from, to, parcel, part }) }
    }
  }

  sides
}

fn index_rings(outlines: [List<Polygon>], sheet: Sheet) -> List<Ring> {
  var indexed = List<Ring>()
  for parcel, parts in outlines {
    for part, rings in parts {
      for ring in rings {
        indexes = ring.map(point => sheet.index_of(point))
        indexed.push(Ring { parcel: u32(parcel), part: u32(part), indexes })
      }
    }
  }

  indexed
}

// Of the points that a ring might do without, and those next to them, returns the ones that touch
// another parcel.
fn find_shared(outlines: [List<Polygon>], sheet: Sheet, crowds: [u32], rings: [Ring]) -> Set<u32> {
  var at_stake = Set<u32>()
  for Ring { indexes, .. } in rings {
    for at, is_crowded in find_crowded(indexes, crowds) {
      if is_crowded {
        at_stake.extend([at - 1, at, at + 1].map(next => indexes[next.floor_mod(indexes.size)]))
      }
    }
  }

  vicinity.find_shared(outlines, sheet, at_stake.keys())
}

// Returns, for each of a ring's points, whether it's in a crowd with the one before or after it.
fn find_crowded(ring: [u32], crowds: [u32]) -> List<Bool> {
  List.filled_by(ring.size, at => {
    [at - 1, at + 1].any(next => crowds[ring[next.floor_mod(ring.size)]] == crowds[ring[at]])
  })
}

type Thinner {
  sheet: read Sheet,
  crowds: [u32],
  shared: Set<u32>,  // The points that touch another parcel, as far as that matters.
}

// Marks the points that a ring needs. It can do without one only if that crowds the next or the
// last.
fn Thinner.mark_needed(self, ring: [u32], edit is_needed: [Bool]) {
  is_crowded = find_crowded(ring, @crowds)
  start = is_crowded.find(false) else ring.find_min_by(index => index) else return
  var line: List<u32> = [ring[start]]
  for step in 1..=ring.size {
    at = (start + step) % ring.size
    line.push(ring[at])
    is_new_crowd = @crowds[ring[at]] != @crowds[line[line.size - 2]]
    if at == start or not is_crowded[at] or (is_new_crowd and line.size > max_line_size) {
      @mark_shape(line, edit is_needed)
      line.remove_range(0, line.size - 1)
    }
  }
}

// Splits a line until each piece is nearly straight, as Douglas and Peucker do, and marks where
// each piece begins.
fn Thinner.mark_shape(self, line: [u32], edit is_needed: [Bool]) {
  var waiting: List<(Size, Size)> = [(0, line.size)]
  while waiting.pop() is some((start, end)) {
    is_needed[line[start]] = true
    if @find_bend(line[start..end]) is some(at) {
      waiting.extend([(start, start + at + 1), (start + at, end)])
    }
  }
}

// Of the points that are too far off the straight line, returns the one that's furthest out of the
// way. The one that's furthest off the line may be in the middle of a side that's parallel to it.
fn Thinner.find_bend(self, line: [u32]) -> Size? {
  (first, last) = (line[0], line[line.size - 1])
  var bend: Size? = none, longest = 0.0
  for at in 1..line.size - 1 {
    (before, point, after) = (line[at - 1], line[at], line[at + 1])
    share = if @is_long(before, point) or @is_long(point, after) { end_slack } else { slack }
    offset = @sheet.segment(first, last).distance_to(@sheet.points[point])
    way = @sheet.length(first, point) + @sheet.length(point, last)
    if (offset > share * F64(@sheet.snap_distance) or @ends_border(line, at)) and way > longest {
      bend = at
      longest = way
    }
  }

  bend
}

// Whether this is the last point of a line that touches another parcel, just before the line ends
// in unmapped land. Without it, the line would cut the corner, and leave any border along the way.
fn Thinner.ends_border(self, line: [u32], at: Size) -> Bool {
  if not @shared.has(line[at]) { return false }

  (first, last) = (line[0], line[line.size - 1])
  [(first, line[at + 1], last), (last, line[at - 1], first)].any(((start, next, end)) => {
    is_near_end = @is_long(start, line[at]) and not @is_long(line[at], end)
    is_near_end and not @shared.has(next) and not @shared.has(end)
  })
}

fn Thinner.is_long(self, from: u32, to: u32) -> Bool { not @sheet.are_within(from, to, max_step) }
