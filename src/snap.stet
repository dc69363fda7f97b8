// Makes outlines agree on their points, so that where two parcels meet, both have the same strokes.
//
// One lot's corner is often in the middle of another's side, and rounding leaves it a little off
// that side. Without snapping, that would be an overlap, or a gap that hides a neighbor.
import graph
import ./geometry { Distance, Point, Segment }
import ./outline { Ring }
import ./point_tree { PointTree }

// A straight piece of an outline, between two points given by their indexes.
pub data Stroke {
  low: u32,
  high: u32,
  parcel: u32,
  is_on_right: Bool,  // Where the parcel is, going from low to high.
}

pub data Drawing {
  points: List<Point>,  // In order, and each only once.
  strokes: List<Stroke>,
}

// A long run of points, each within the tolerance of the next, would shrink to a single point, and
// take a border with it. So no point may move more than this many times the tolerance.
const max_drift = 10.0

pub data TooCoarse { near: Point }

// Merges points that are within the tolerance of each other, and bends each side through the points
// that are within the tolerance of it.
pub fn draw(outlines: [List<Ring>], tolerance: Distance) -> Drawing {
  var points = List<Point>()
  for rings in outlines {
    for ring in rings { points.extend(ring) }
  }

  points.sort()
  points.dedup()
  tree = PointTree(points)
  merged = merge_points(points, tree, tolerance)

  var strokes = List<Stroke>(), path = List<u32>()
  for parcel, rings in outlines {
    for ring in rings {
      for i, from in ring {
        // The neighbor draws this side the other way, and has to get the same path.
        to = ring[(i + 1) % ring.size]
        side = if from < to { Segment { from, to } } else { Segment { from: to, to: from } }
        tree.find_near(side, tolerance.units, edit path)
        path.sort_by(index => (place_along(side, points[index]), index))
        for step in 1..path.size {
          (a, b) = (merged[path[step - 1]], merged[path[step]])
          if a == b { continue }

          is_on_right = (a < b) == (from < to)
          strokes.push(Stroke { low: min(a, b), high: max(a, b), parcel: u32(parcel), is_on_right })
        }
      }
    }
  }

  Drawing { points, strokes }
}

// Orders the points near a side, with its own ends first and last.
fn place_along(side: Segment, point: Point) -> i128 {
  if point == side.from { return i128.min_value() }
  if point == side.to { return i128.max_value() }
  geometry.dot(side.from, side.to, point)
}

// Returns, for each point, the index of the one that stands in for it.
fn merge_points(points: [Point], tree: PointTree, tolerance: Distance) -> List<u32> {
  var groups = graph.UnionFind.new(), near = List<u32>()
  for index, point in points {
    tree.find_near(Segment { from: point, to: point }, tolerance.units, edit near)
    for other in near { _ = groups.union(index, other) }
  }

  merged = List.filled_by(points.size, index => u32(groups.find(index)))
  for index, point in points {
    drift = geometry.length(point, points[merged[index]])
    if drift > max_drift * F64(tolerance.units) { fail TooCoarse { near: point } }
  }

  merged
}
