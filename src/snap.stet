// Makes outlines agree on their points, so that where two parcels meet, both have the same strokes.
//
// One lot's corner is often in the middle of another's side, and rounding leaves it a little off
// that side. Without snapping, that would be an overlap, or a gap that hides a neighbor.
import graph { Graph }
import ./geometry { Distance, Point, Segment }
import ./outline { Polygon }
import ./point_tree { PointTree }

// A straight piece of an outline, between two points given by their indexes.
pub data Stroke {
  low: u32,
  high: u32,
  parcel: u32,
  part: u32,          // Which of the parcel's polygons it's in.
  is_on_right: Bool,  // Where the parcel is, going from low to high.
}

pub data Drawing {
  points: List<Point>,    // In order, and each only once.
  strokes: List<Stroke>,  // In the order of their parcels, and then of their parts.
  first_lost: LostPart?,
}

// One of a parcel's polygons that has no area once it's snapped.
pub data LostPart { parcel: Size, part: Size }

// A long run of points, each within the tolerance of the next, would shrink to a single point, and
// take a border with it. So no point may move more than this many times the tolerance.
const max_drift = 10.0

pub data TooCoarse { near: Point }

// Two sides are copies of one border if they stay within the tolerance of each other for more than
// this many times the tolerance. Over a shorter run, any two that meet at a corner might.
const min_shared_run = 10.0

type Snapper {
  points: [Point],
  tree: PointTree,
  reach: Int,         // The tolerance, in steps.
  merged: List<u32>,  // For each point, the index of the one that stands in for it.
  linked: Graph,      // For each point, the other ends of the sides that were drawn from it.
}

// Points that a stroke has to go through although they're out of its reach. They're kept under the
// stroke's two ends, so that a neighbor's copy of it goes the same way.
type Detours = Map<(u32, u32), List<u32>>

// Merges points that are within the tolerance of each other, and bends each side through the points
// that are within the tolerance of it.
pub fn draw(outlines: [List<Polygon>], tolerance: Distance) -> Drawing {
  var points = List<Point>()
  for parts in outlines {
    for rings in parts {
      for ring in rings { points.extend(ring) }
    }
  }

  points.sort()
  points.dedup()
  tree = PointTree(points)
  sides = trace(outlines, points)
  merged = merge_points(points, tree, tolerance.units)
  check_drift(points, merged, tolerance)
  snapper = Snapper { points, tree, reach: tolerance.units, merged, linked: link(sides, points) }

  // A point at the edge of the tolerance could bend one lot's side and not the neighbor's copy of
  // it, which would open a gap. So such copies are first made the same strokes.
  var aligned = List<Stroke>(), detours = Detours(), near = List<u32>()
  for side in sides {
    snapper.tree.find_near(side.segment(points), snapper.reach, edit near)

    // Many sides have nothing near them but their own two ends.
    if near.size == 2 {
      snapper.route(side, edit near, edit aligned)
      continue
    }

    pieces = snapper.align(side, near)
    snapper.add_detours(side, pieces, near, edit detours)
    aligned.extend(pieces)
  }

  strokes = snapper.bend(aligned, snapper.reach, detours)
  first_lost = find_lost_part(outlines, strokes, points)
  Drawing { points, strokes, first_lost }
}

// A thin part may be left with no strokes, with strokes that double back, or turned inside out.
fn find_lost_part(outlines: [List<Polygon>], strokes: [Stroke], points: [Point]) -> LostPart? {
  var next = 0
  for parcel, parts in outlines {
    for part, rings in parts {
      var twice_area = i128(0)
      while strokes.get(next) is some(stroke) and stroke.parcel == parcel and stroke.part == part {
        Segment { from, to } = stroke.segment(points)
        twice_area += geometry.cross(rings[0][0], to, from)
        next += 1
      }

      if twice_area <= 0 { return LostPart { parcel, part } }
    }
  }

  none
}

// The parcel is on the right, going from `from` to `to`.
fn add_stroke(edit strokes: List<Stroke>, from: u32, to: u32, parcel: u32, part: u32) {
  if from == to { return }
  strokes.push(Stroke {
    low: min(from, to),
    high: max(from, to),
    parcel,
    part,
    is_on_right: from < to,
  })
}

fn trace(outlines: [List<Polygon>], points: [Point]) -> List<Stroke> {
  var strokes = List<Stroke>()
  for parcel, parts in outlines {
    for part, rings in parts {
      for ring in rings {
        indexes = ring.map(point => u32(points.partition_point(other => other < point)))
        for i, from in indexes {
          add_stroke(edit strokes, from, indexes[(i + 1) % ring.size], u32(parcel), u32(part))
        }
      }
    }
  }

  strokes
}

fn link(sides: [Stroke], points: [Point]) -> Graph {
  var pairs = List<(Int, Int)>()
  for side in sides { pairs.extend([(side.low, side.high), (side.high, side.low)]) }
  Graph.from_edges(points.size, pairs) else panic("a side's ends are among the points")
}

// Bends a side through the ends of its copies, which are among the points that are `near` it.
fn Snapper.align(self, side: Stroke, near: [u32]) -> List<Stroke> {
  drawn = side.segment(@points)
  var path =
    near.filter(index => index == side.low or index == side.high or @ends_copy(index, drawn))
  var pieces = List<Stroke>()
  @route(side, edit path, edit pieces)

  // Copies that are too short to be recognized are joined if they're well within the tolerance.
  @bend(pieces, @reach / 2, detours: Map())
}

// Whether a point that's near a side has a side of its own that runs along that one.
fn Snapper.ends_copy(self, index: u32, drawn: Segment) -> Bool {
  @linked.successors(index).any(next => {
    other = Segment { from: @points[index], to: @points[next] }
    [other.to, drawn.from, drawn.to].any(end => {
      geometry.length(other.from, end) > min_shared_run * F64(@reach)
        and max(drawn.distance_to(end), other.distance_to(end)) <= F64(@reach)
    })
  })
}

// Bending a side one way takes it further from the points on its other hand. Any that were `near`
// it as it was drawn, and are now out of reach, become detours for the piece that's beside them.
fn Snapper.add_detours(self, side: Stroke, pieces: [Stroke], near: [u32], edit detours: Detours) {
  if pieces.is_empty() { return }

  drawn = side.segment(@points)
  bends = pieces[1..].map(piece => place_along(drawn, piece.segment(@points).from))
  for index in near {
    beside = pieces[bends.partition_point(place => place < place_along(drawn, @points[index]))]
    if beside.segment(@points).distance_to(@points[index]) > F64(@reach) {
      detours.get_or_insert((beside.low, beside.high), []).push(index)
    }
  }
}

// Bends each stroke through the points that are within `reach` of it, and through its detours.
fn Snapper.bend(self, strokes: [Stroke], reach: Int, detours: Detours) -> List<Stroke> {
  var bent = List<Stroke>(), path = List<u32>()
  for stroke in strokes {
    @tree.find_near(stroke.segment(@points), reach, edit path)
    if detours.get((stroke.low, stroke.high)) is some(further) { path.extend(further) }
    @route(stroke, edit path, edit bent)
  }

  bent
}

// Adds the pieces of a stroke that goes through the points in `path`, which has both of its ends.
fn Snapper.route(self, stroke: Stroke, edit path: [u32], edit pieces: List<Stroke>) {
  // Going from low to high puts the points in the same order for the parcels on both hands.
  side = Segment { from: @points[stroke.low], to: @points[stroke.high] }
  path.sort_by(index => (place_along(side, @points[index]), index))
  if not stroke.is_on_right { path.reverse() }
  for step in 1..path.size {
    (from, to) = (@merged[path[step - 1]], @merged[path[step]])
    add_stroke(edit pieces, from, to, stroke.parcel, stroke.part)
  }
}

// The parcel is on the segment's right.
fn Stroke.segment(self, points: [Point]) -> Segment {
  (from, to) = if @is_on_right { (@low, @high) } else { (@high, @low) }
  Segment { from: points[from], to: points[to] }
}

// Orders the points near a side, with its own ends first and last.
fn place_along(side: Segment, point: Point) -> i128 {
  if point == side.from { return i128.min_value() }
  if point == side.to { return i128.max_value() }
  geometry.dot(side.from, side.to, point)
}

// Returns, for each point, the index of the one that stands in for it.
fn merge_points(points: [Point], tree: PointTree, reach: Int) -> List<u32> {
  var groups = graph.UnionFind.new(), near = List<u32>()
  for index, point in points {
    tree.find_near(Segment { from: point, to: point }, reach, edit near)
    for other in near { _ = groups.union(index, other) }
  }

  List.filled_by(points.size, index => u32(groups.find(index)))
}

fn check_drift(points: [Point], merged: [u32], tolerance: Distance) {
  for index, point in points {
    drift = geometry.length(point, points[merged[index]])
    if drift > max_drift * F64(tolerance.units) { fail TooCoarse { near: point } }
  }
}
