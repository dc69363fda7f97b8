// All of the outlines' points. Snapping never makes a new one, so its steps know them by index.
import ../geometry { Distance, Point, Segment }
import ../outline { Polygon }
import ../point_tree { PointTree }

pub type Sheet {
  pub readonly points: List<Point>,  // In order, and each only once.
  pub readonly snap_distance: Int,   // In steps of the grid.
  tree: PointTree,
}

pub fn Sheet.new(outlines: [List<Polygon>], snap_distance: Distance) -> Sheet {
  var points = List<Point>()
  for parts in outlines {
    for rings in parts {
      for ring in rings { points.extend(ring) }
    }
  }

  points.sort()
  points.dedup()
  Sheet { tree: PointTree(points), points, snap_distance: snap_distance.units }
}

pub fn Sheet.into_points(take self) -> List<Point> { @points }

pub fn Sheet.index_of(self, point: Point) -> u32 {
  u32(@points.partition_point(other => other < point))
}

pub fn Sheet.segment(self, from: u32, to: u32) -> Segment {
  Segment { from: @points[from], to: @points[to] }
}

pub fn Sheet.length(self, from: u32, to: u32) -> F64 { geometry.length(@points[from], @points[to]) }

// Turns a number of snap distances into steps of the grid.
pub fn Sheet.in_steps(self, snap_distances: Int) -> F64 {
  F64(snap_distances) * F64(@snap_distance)
}

pub fn Sheet.are_within(self, a: u32, b: u32, snap_distances: Int) -> Bool {
  @length(a, b) <= @in_steps(snap_distances)
}

// Whether a point is within the snap distance of a segment.
pub fn Sheet.touches(self, point: Point, segment: Segment) -> Bool {
  segment.distance_to(point) <= F64(@snap_distance)
}

// Fills `near` with the points that are within some snap distances of a segment.
pub fn Sheet.find_near(self, segment: Segment, snap_distances: Int, edit near: List<u32>) {
  @tree.find_near(segment, snap_distances * @snap_distance, edit near)
}

// Returns the points that are within some snap distances of one, even those that were thinned out.
pub fn Sheet.around(self, index: u32, snap_distances: Int) -> List<u32> {
  var near = List<u32>()
  @find_near(@segment(index, index), snap_distances, edit near)
  near
}
