// Makes outlines agree on their points, so that where two parcels meet, both have the same strokes.
//
// One lot's corner is often in the middle of another's side, and rounding leaves it a little off
// that side. Without snapping, that would be an overlap, or a gap that hides a neighbor.
//
// Points that are within the *snap distance* of each other count as touching. Snapping's constants
// count snap distances, and its other lengths count steps of the grid.
import graph { Graph }
import ./geometry { Distance, Point, Segment }
import ./outline { Polygon }
import ./point_tree { PointTree }
import ./thinning { Thinner }
import ./vicinity { Vicinity }

part corners, merging, network, routes

// A straight side of an outline as it was drawn, between two points given by their indexes. The
// parcel is on its right.
type DrawnSide { from: u32, to: u32, parcel: u32, part: u32 }

// A straight piece of a side once it's snapped.
pub data Stroke {
  low: u32,
  high: u32,
  parcel: u32,
  part: u32,          // Which of the parcel's polygons it's in.
  is_on_right: Bool,  // Where the parcel is, going from low to high.
}

pub data Drawing {
  points: List<Point>,    // In order, and each only once.
  strokes: List<Stroke>,  // In the order of their parcels, and then of their parts.
  first_lost: LostPart?,
}

// One of a parcel's polygons that has no area once it's snapped.
pub data LostPart { parcel: Size, part: Size }

type Snapper {
  points: [Point],
  tree: PointTree,
  snap_distance: Int,      // In steps.
  far_ends: Graph,         // For each point, the other ends of the sides that were drawn from it.
  merged: List<u32> = [],  // For each point, the index of the one that stands in for it.
}

// Thins out finely drawn lines, merges points that are within the snap distance of each other,
// bends each side through the points that are within the snap distance of it, and mends broken
// corners.
pub fn draw(outlines: [List<Polygon>], snap_distance: Distance) -> Drawing {
  var points = List<Point>()
  for parts in outlines {
    for rings in parts {
      for ring in rings { points.extend(ring) }
    }
  }

  points.sort()
  points.dedup()
  tree = PointTree(points)
  crowds = find_crowds(points, tree, snap_distance.units)
  check_crowds(points, crowds, snap_distance.units)
  sides = trace(outlines, points, crowds, snap_distance.units)
  var snapper = Snapper {
    points,
    tree,
    snap_distance: snap_distance.units,
    far_ends: find_far_ends(sides, points),
  }

  snapper.merge_crowds(crowds)
  (bent, sources) = snapper.bend(sides)
  network = Network(snapper, bent, crowds)
  strokes = Mender { snapper, sides, sources, network }.mend_corners(outlines)
  first_lost = find_lost_part(outlines, strokes, points)
  Drawing { points, strokes, first_lost }
}

// A thin part may be left with no strokes, with strokes that double back, or turned inside out.
fn find_lost_part(outlines: [List<Polygon>], strokes: [Stroke], points: [Point]) -> LostPart? {
  var next = 0
  for parcel, parts in outlines {
    for part, rings in parts {
      var twice_area = i128(0)
      while strokes.get(next) is some(stroke) and stroke.parcel == parcel and stroke.part == part {
        Segment { from, to } = stroke.segment(points)
        twice_area += geometry.cross(rings[0][0], to, from)
        next += 1
      }

      if twice_area <= 0 { return LostPart { parcel, part } }
    }
  }

  none
}

// The parcel is on the right, going from `from` to `to`.
fn Stroke.new(from: u32, to: u32, parcel: u32, part: u32) -> Stroke {
  Stroke { low: min(from, to), high: max(from, to), parcel, part, is_on_right: from < to }
}

// A point that one ring needs is kept in all, so that exact copies of a line stay the same.
fn trace(
  outlines: [List<Polygon>],
  points: [Point],
  crowds: [u32],
  snap_distance: Int,
) -> List<DrawnSide> {
  var thinner = Thinner { points, crowds, snap_distance: F64(snap_distance) }
  var traced = List<(u32, u32, List<u32>)>(), at_stake = Set<u32>()
  for parcel, parts in outlines {
    for part, rings in parts {
      for ring in rings {
        indexes = ring.map(point => u32(points.partition_point(other => other < point)))
        at_stake.extend(thinner.points_at_stake(indexes))
        traced.push((u32(parcel), u32(part), indexes))
      }
    }
  }

  is_shared = vicinity.find_shared(outlines, at_stake.map(index => points[index]), snap_distance)
  for at, index in at_stake.keys() {
    if is_shared[at] { thinner.shared.add(index) }
  }

  var is_needed = List.filled(points.size, false)
  for (_, _, indexes) in traced { thinner.mark_needed(indexes, edit is_needed) }

  var sides = List<DrawnSide>()
  for (parcel, part, indexes) in traced {
    kept = indexes.filter(index => is_needed[index])
    for i, from in kept {
      to = kept[(i + 1) % kept.size]
      if from != to { sides.push(DrawnSide { from, to, parcel, part }) }
    }
  }

  sides
}

// Whether a point is still in an outline, after thinning.
fn Snapper.is_kept(self, index: u32) -> Bool { not @far_ends.successors(index).is_empty() }

fn Snapper.find_near(self, segment: Segment, edit near: List<u32>) {
  @tree.find_near(segment, @snap_distance, edit near)
  near.retain(index => @is_kept(index))
}

// The parcel is on the right, going from the first to the second.
fn Stroke.ends(self) -> (u32, u32) {
  if @is_on_right { (@low, @high) } else { (@high, @low) }
}

fn Stroke.segment(self, points: [Point]) -> Segment {
  (from, to) = @ends()
  Segment { from: points[from], to: points[to] }
}

// Returns the points that are within some snap distances of one, even those that were thinned out.
fn Snapper.around(self, index: u32, snap_distances: Int) -> List<u32> {
  var near = List<u32>()
  @tree.find_near(@segment(index, index), snap_distances * @snap_distance, edit near)
  near
}

fn Snapper.segment(self, from: u32, to: u32) -> Segment {
  Segment { from: @points[from], to: @points[to] }
}

fn Snapper.length(self, from: u32, to: u32) -> F64 { geometry.length(@points[from], @points[to]) }
