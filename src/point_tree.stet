// A k-d tree, which finds the points that are near a segment.
import sorted
import ./geometry { Point, Segment }

const leaf_size = 8

type Entry { point: Point, index: u32 }

// Node 1 has all the entries. Node n gives its first half to node 2n, and the rest to 2n + 1.
pub type PointTree { entries: List<Entry>, bounds: List<Bounds> = [] }

type Bounds { low: Point, high: Point }

pub fn PointTree.new(points: [Point]) -> PointTree {
  entries = List.filled_by(points.size, i => Entry { point: points[i], index: u32(i) })
  var tree = PointTree { entries }
  if not points.is_empty() { tree.split(1, 0, points.size) }
  tree
}

fn PointTree.split(edit self, node: Size, start: Size, end: Size) {
  var low = @entries[start].point, high = low
  for entry in @entries[start..end] {
    low = Point { x: min(low.x, entry.point.x), y: min(low.y, entry.point.y) }
    high = Point { x: max(high.x, entry.point.x), y: max(high.y, entry.point.y) }
  }

  bounds = Bounds { low, high }
  @bounds.grow_to(node + 1, bounds)
  @bounds[node] = bounds
  if end - start <= leaf_size { return }

  middle = (start + end) / 2
  is_wide = high.x - low.x > high.y - low.y
  sorted.select_nth(edit @entries[start..end], middle - start, (a, b) => {
    if is_wide { a.point.x < b.point.x } else { a.point.y < b.point.y }
  })

  @split(2 * node, start, middle)
  @split(2 * node + 1, middle, end)
}

// Fills `found` with the index of each point that's at most `radius` steps from the segment.
pub fn PointTree.find_near(self, segment: Segment, radius: Int, edit found: List<u32>) {
  found.clear()
  if not @entries.is_empty() { @search(1, 0, @entries.size, segment, radius, edit found) }
}

fn PointTree.search(
  self,
  node: Size,
  start: Size,
  end: Size,
  segment: Segment,
  radius: Int,
  edit found: List<u32>,
) {
  if end - start <= leaf_size {
    for entry in @entries[start..end] {
      if is_far(Bounds { low: entry.point, high: entry.point }, segment, radius) { continue }
      if segment.distance_to(entry.point) <= F64(radius) { found.push(entry.index) }
    }

    return
  }

  middle = (start + end) / 2
  if not is_far(@bounds[2 * node], segment, radius) {
    @search(2 * node, start, middle, segment, radius, edit found)
  }

  if not is_far(@bounds[2 * node + 1], segment, radius) {
    @search(2 * node + 1, middle, end, segment, radius, edit found)
  }
}

// Whether a segment misses a box that has been widened by `radius` all around. It does if the two
// are apart along an axis, or the whole box is on one side of the segment's line.
inline fn is_far(bounds: Bounds, segment: Segment, radius: Int) -> Bool {
  Bounds { low, high } = bounds
  Segment { from, to } = segment
  if low.x - max(from.x, to.x) > radius or min(from.x, to.x) - high.x > radius { return true }
  if low.y - max(from.y, to.y) > radius or min(from.y, to.y) - high.y > radius { return true }

  width = 2 * i128(radius) + (high.x - low.x)
  height = 2 * i128(radius) + (high.y - low.y)
  center = geometry.cross(from, to, low) + geometry.cross(from, to, high)
  center.abs() > height * (to.x - from.x).abs() + width * (to.y - from.y).abs()
}
