// Makes outlines agree on their points, so that where two parcels meet, both have the same strokes.
//
// One lot's corner is often in the middle of another's side, and rounding leaves it a little off
// that side. Without snapping, that would be an overlap, or a gap that hides a neighbor.
import graph
import ./geometry { Distance, Point, Segment }
import ./outline { Ring }
import ./point_tree { PointTree }

// A straight piece of an outline, between two points given by their indexes.
pub data Stroke {
  low: u32,
  high: u32,
  parcel: u32,
  is_on_right: Bool,  // Where the parcel is, going from low to high.
}

pub data Drawing {
  points: List<Point>,    // In order, and each only once.
  strokes: List<Stroke>,  // In the order of their parcels.
}

// A long run of points, each within the tolerance of the next, would shrink to a single point, and
// take a border with it. So no point may move more than this many times the tolerance.
const max_drift = 10.0

pub data TooCoarse { near: Point }

// One round of snapping. `merged` has, for each point, the index of the one that stands in for it.
type Pass { reach: Int, merged: List<u32> }

// Points that a stroke has to go through although they're out of its reach. They're kept under the
// stroke's two ends, so that a neighbor's copy of it goes the same way.
type Detours = Map<(u32, u32), List<u32>>

// Merges points that are within the tolerance of each other, and bends each side through the points
// that are within the tolerance of it.
pub fn draw(outlines: [List<Ring>], tolerance: Distance) -> Drawing {
  var points = List<Point>()
  for rings in outlines {
    for ring in rings { points.extend(ring) }
  }

  points.sort()
  points.dedup()
  tree = PointTree(points)
  widest = Pass(points, tree, tolerance.units)
  check_drift(points, widest.merged, tolerance)

  // A point at the edge of the tolerance could bend one lot's side and not the neighbor's copy of
  // it, which would open a gap. The narrower passes first make such copies the same stroke.
  narrower = [tolerance.units / 4, tolerance.units / 2].map(reach => Pass(points, tree, reach))
  var aligned = List<Stroke>(), detours = Detours(), near = List<u32>()
  for side in trace(outlines, points) {
    var pieces: List<Stroke> = [side]
    tree.find_near(side.segment(points), widest.reach, edit near)

    // Many sides have nothing near them but their own two ends.
    if near.size > 2 {
      for pass in narrower { pieces = bend(pieces, points, tree, pass, detours: Map()) }
      add_detours(edit detours, side, pieces, near, points, widest.reach)
    }

    aligned.extend(pieces)
  }

  strokes = bend(aligned, points, tree, widest, detours)
  Drawing { points, strokes }
}

// The parcel is on the right, going from `from` to `to`.
fn add_stroke(edit strokes: List<Stroke>, from: u32, to: u32, parcel: u32) {
  if from == to { return }
  strokes.push(Stroke { low: min(from, to), high: max(from, to), parcel, is_on_right: from < to })
}

fn trace(outlines: [List<Ring>], points: [Point]) -> List<Stroke> {
  var strokes = List<Stroke>()
  for parcel, rings in outlines {
    for ring in rings {
      indexes = ring.map(point => u32(points.partition_point(other => other < point)))
      for i, from in indexes {
        add_stroke(edit strokes, from, indexes[(i + 1) % ring.size], u32(parcel))
      }
    }
  }

  strokes
}

fn bend(
  strokes: [Stroke],
  points: [Point],
  tree: PointTree,
  pass: Pass,
  detours: Detours,
) -> List<Stroke> {
  Pass { reach, merged } = pass
  var bent = List<Stroke>(), path = List<u32>()
  for stroke in strokes {
    side = Segment { from: points[stroke.low], to: points[stroke.high] }
    tree.find_near(side, reach, edit path)
    if detours.get((stroke.low, stroke.high)) is some(further) { path.extend(further) }
    path.sort_by(index => (place_along(side, points[index]), index))
    if not stroke.is_on_right { path.reverse() }
    for step in 1..path.size {
      add_stroke(edit bent, merged[path[step - 1]], merged[path[step]], stroke.parcel)
    }
  }

  bent
}

// Bending a side one way takes it further from the points on its other hand. Any that were `near`
// it as it was drawn, and are now out of reach, become detours for the piece that's beside them.
fn add_detours(
  edit detours: Detours,
  side: Stroke,
  pieces: [Stroke],
  near: [u32],
  points: [Point],
  reach: Int,
) {
  if pieces.is_empty() { return }

  drawn = side.segment(points)
  bends = pieces[1..].map(piece => place_along(drawn, piece.segment(points).from))
  for index in near {
    beside = pieces[bends.partition_point(place => place < place_along(drawn, points[index]))]
    if beside.segment(points).distance_to(points[index]) > F64(reach) {
      detours.get_or_insert((beside.low, beside.high), []).push(index)
    }
  }
}

// The parcel is on the segment's right.
fn Stroke.segment(self, points: [Point]) -> Segment {
  (from, to) = if @is_on_right { (@low, @high) } else { (@high, @low) }
  Segment { from: points[from], to: points[to] }
}

// Orders the points near a side, with its own ends first and last.
fn place_along(side: Segment, point: Point) -> i128 {
  if point == side.from { return i128.min_value() }
  if point == side.to { return i128.max_value() }
  geometry.dot(side.from, side.to, point)
}

fn Pass.new(points: [Point], tree: PointTree, reach: Int) -> Pass {
  var groups = graph.UnionFind.new(), near = List<u32>()
  for index, point in points {
    tree.find_near(Segment { from: point, to: point }, reach, edit near)
    for other in near { _ = groups.union(index, other) }
  }

  Pass { reach, merged: List.filled_by(points.size, index => u32(groups.find(index))) }
}

fn check_drift(points: [Point], merged: [u32], tolerance: Distance) {
  for index, point in points {
    drift = geometry.length(point, points[merged[index]])
    if drift > max_drift * F64(tolerance.units) { fail TooCoarse { near: point } }
  }
}
