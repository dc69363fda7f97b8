// Merges points that are within the snap distance of each other.
//
// A *crowd* is all the points that can be reached from one by such steps. Usually they're copies of
// one corner. But a finely drawn line is a crowd too, and mustn't shrink to a point.
part of snap

// A crowd that spreads further than this many times the snap distance shows that the outlines have
// more detail than the snap distance can keep.
const max_crowd_radius = 10.0

pub data TooCoarse { near: Point }

// Two sides are copies of one border if they stay within the snap distance of each other for more
// than this many times the snap distance. Over a shorter run, they may be two steps of a finely
// drawn line.
const min_shared_run = 2.0

// How many snap distances the end of such a copy may move. With no limit, one such merge could lead
// to the next, from one end of a short border to the other.
const max_copy_move = 2.0

// Returns, for each point, the index of the first in its crowd.
fn find_crowds(points: [Point], tree: PointTree, snap_distance: Int) -> List<u32> {
  var groups = graph.UnionFind.new(), near = List<u32>()
  for index, point in points {
    tree.find_near(Segment { from: point, to: point }, snap_distance, edit near)
    for other in near { _ = groups.union(index, other) }
  }

  List.filled_by(points.size, index => u32(groups.find(index)))
}

fn check_crowds(points: [Point], crowds: [u32], snap_distance: Int) {
  for index, point in points {
    if geometry.length(point, points[crowds[index]]) > max_crowd_radius * F64(snap_distance) {
      fail TooCoarse { near: point }
    }
  }
}

fn Snapper.merge_crowds(edit self, crowds: [u32]) {
  @merged = List.filled_by(@points.size, index => u32(index))
  var indexes = @merged.filter(index => @is_kept(index))
  indexes.sort_by_int(index => crowds[index])
  for crowd in indexes.chunks_by(index => crowds[index]) {
    if @is_compact(crowd) { @merge(crowd) } else { @merge_in_groups(crowd) }
  }
}

// Joins the nearest points first, as long as none has to move further than the snap distance. The
// ends of a border's copies may go a little further, or there would be a sliver between them.
fn Snapper.merge_in_groups(edit self, crowd: [u32]) {
  var pairs = List<(u32, u32)>()
  for at, a in crowd {
    for b in crowd[..at] {
      if @length(a, b) <= F64(@snap_distance) { pairs.push((a, b)) }
    }
  }

  pairs.sort_by(((a, b)) => @length(a, b))
  var too_wide = Set<(u32, u32)>()
  for (a, b) in pairs {
    if @merged[a] == @merged[b] or too_wide.has((@merged[a], @merged[b])) { continue }

    both = crowd.filter(index => @merged[index] == @merged[a] or @merged[index] == @merged[b])
    if not @is_compact(both, max_copy_move) {
      too_wide.add((@merged[a], @merged[b]))
    } else if @is_compact(both) or @copies_side_from(a, b) or @copies_side_from(b, a) {
      @merge(both)
    }
  }
}

fn Snapper.merge(edit self, group: [u32]) {
  middle = @middle(group)
  for index in group { @merged[index] = middle }
}

fn Snapper.is_compact(self, group: [u32], snap_distances: F64 = 1.0) -> Bool {
  middle = @middle(group)
  group.all(index => @length(middle, index) <= snap_distances * F64(@snap_distance))
}

// Returns the point that's nearest to the group's average.
fn Snapper.middle(self, group: [u32]) -> u32 {
  (x, y) = (group.sum(it => i128(@points[it].x)), group.sum(it => i128(@points[it].y)))
  group.min_by(index => {
    point = @points[index]
    F64(i128(point.x) * group.size - x).hypot(F64(i128(point.y) * group.size - y))
  }) else panic("a group has a point")
}

// Whether a point ends a copy of one of the sides that were drawn from another.
fn Snapper.copies_side_from(self, index: u32, other: u32) -> Bool {
  @far_ends.successors(other).any(next => {
    @ends_copy(index, Segment { from: @points[other], to: @points[next] })
  })
}

// Whether a point that's near a side has a side of its own that runs along that one.
fn Snapper.ends_copy(self, index: u32, drawn: Segment) -> Bool {
  @far_ends.successors(index).any(next => {
    other = Segment { from: @points[index], to: @points[next] }
    [other.to, drawn.from, drawn.to].any(end => {
      geometry.length(other.from, end) > min_shared_run * F64(@snap_distance)
        and max(drawn.distance_to(end), other.distance_to(end)) <= F64(@snap_distance)
    })
  })
}

fn find_far_ends(sides: [DrawnSide], points: [Point]) -> Graph {
  var pairs = List<(Int, Int)>()
  for side in sides { pairs.extend([(side.from, side.to), (side.to, side.from)]) }
  Graph.from_edges(points.size, pairs) else panic("a side's ends are among the points")
}
