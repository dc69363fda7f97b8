// A sheet whose points keep the order that they're given in, so that a test knows their indexes.
pub fn unsorted_sheet(take points: List<Point>, snap_distance: Int) -> Sheet {
  Sheet { tree: PointTree(points), points, snap_distance }
}
