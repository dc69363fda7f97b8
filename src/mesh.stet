// Joins the parcels' strokes into edges that know what's on both sides, and checks that no land is
// claimed twice. That check is what makes the map planar.
import ./geometry { Point, Segment }
import ./snap { Drawing }
import ./snap/strokes { Stroke }

// `left` and `right` are the parcels on each hand, going from low to high, or none for land that
// isn't mapped. Since low is the point further west, left is also above.
pub data Edge { low: u32, high: u32, left: u32? = none, right: u32? = none }

// Edges that meet only at their ends. They're in order of `low`, and then from bottom to top.
pub type Mesh { pub readonly points: List<Point>, pub readonly edges: List<Edge> }

// The two parcels are the same one if an outline crosses itself.
pub data Overlap { first: u32, second: u32, near: Point }

pub fn Mesh.new(take drawing: Drawing) -> Mesh {
  Drawing { points, strokes, vanished } = take drawing
  var edges = join_strokes(strokes, points)
  edges.sort_with((a, b) => {
    if a.low != b.low { return a.low < b.low }
    geometry.cross(points[a.low], points[a.high], points[b.high]) > 0
  })

  mesh = Mesh { points, edges }

  // A hole that's outside its polygon cancels that polygon's area too, and the sweep says better
  // what's wrong there. But once a whole parcel is gone, the snap distance is plainly too wide.
  if vanished.all(land => land.part is not none) { mesh.check_for_overlaps() }
  if vanished.first() is some(land) { fail land }

  mesh
}

fn join_strokes(take strokes: List<Stroke>, points: [Point]) -> List<Edge> {
  // The sort is stable, so each parcel's strokes between two points stay together.
  strokes.sort_by_int(stroke => Int(stroke.low) * points.size + stroke.high)

  var edges = List<Edge>()
  for group in strokes.chunks_by(stroke => (stroke.low, stroke.high)) {
    var edge = Edge { low: group[0].low, high: group[0].high }
    for own in group.chunks_by(stroke => stroke.parcel) {
      // Where an outline doubles back, or two parts of a parcel meet, its strokes cancel out.
      on_right = own.sum(stroke => if stroke.is_on_right { 1 } else { -1 })
      edit holder = if on_right > 0 { edge.right } else { edge.left }
      for _ in 0..on_right.abs() {
        if holder is some(first) {
          fail Overlap { first, second: own[0].parcel, near: points[own[0].low] }
        }

        holder = own[0].parcel
      }
    }

    if edge.left != edge.right { edges.push(edge) }
  }

  edges
}

// Sweeps a line from west to east (Shamos and Hoey). Two edges that cross are next to each other on
// that line at some time before it gets to the crossing, so only such pairs have to be compared.
fn Mesh.check_for_overlaps(self) {
  // The edges that the line cuts, from bottom to top.
  var active = List<u32>(), next_edge = 0
  var ending_at = List.filled(@points.size, u32(0))
  for edge in @edges { ending_at[edge.high] += 1 }

  for index, point in @points {
    first_new = next_edge
    while next_edge < @edges.size and @edges[next_edge].low == index { next_edge += 1 }
    if next_edge == first_new and ending_at[index] == 0 { continue }

    at = active.partition_point(edge => @height_above(edge, point) > 0)
    for edge in active[at..] {
      if @height_above(edge, point) != 0 { break }
      if @edges[edge].high != index { fail @overlap_through(edge, index) }
    }

    active.remove_range(at, at + ending_at[index])
    for edge in reverse first_new..next_edge { active.insert(at, u32(edge)) }
    for upper in at..=at + next_edge - first_new {
      @check_pair(
        active.get(upper - 1).map(i => @edges[i]),
        active.get(upper).map(i => @edges[i]),
        point,
      )
    }
  }
}

// Two edges that are next to each other mustn't cross, and have to agree on whose land is between
// them. They disagree if one parcel is wholly inside another.
fn Mesh.check_pair(self, below: Edge?, above: Edge?, point: Point) {
  if below is some(lower) and above is some(upper) {
    if @segment(lower).crossing(@segment(upper)) is some(near) {
      fail Overlap {
        first: either(lower.left, lower.right),
        second: either(upper.right, upper.left),
        near,
      }
    }
  }

  if below?.left != above?.right {
    first = either(below?.left, above?.right)
    fail Overlap { first, second: above?.right else above?.left else first, near: point }
  }
}

// Describes an edge that runs through a point at which others end.
fn Mesh.overlap_through(self, edge: u32, point: Size) -> Overlap {
  through = @edges[edge]
  ending = @edges.first_where(other => other.low == point or other.high == point)
    else panic("the sweep skips points that have no edges")
  Overlap {
    first: either(through.left, through.right),
    second: either(ending.left, ending.right),
    near: @points[point],
  }
}

fn either(preferred: u32?, other: u32?) -> u32 {
  preferred else other else panic("the two differ, so one of them is a parcel")
}

fn Mesh.segment(self, edge: Edge) -> Segment {
  Segment { from: @points[edge.low], to: @points[edge.high] }
}

// Only the sign matters: it's positive for a point above the edge, and 0 for one on it.
fn Mesh.height_above(self, edge: u32, point: Point) -> i128 {
  geometry.cross(@points[@edges[edge].low], @points[@edges[edge].high], point)
}
