// A *crowd* is all the points that can be reached from one by hops of at most the snap distance.
// Usually they're copies of one corner, but a finely drawn line is a crowd too.
import graph { UnionFind }
import ../geometry { Point }
import ./sheet { Sheet }

// A crowd that spreads further than this many snap distances shows that the outlines have more
// detail than snapping can keep.
const max_crowd_radius = 10

pub data TooCoarse { near: Point }

// Returns, for each point, the index of the first in its crowd.
pub fn find_crowds(sheet: Sheet) -> List<u32> {
  var groups = UnionFind(), near = List<u32>()
  for index in 0..u32(sheet.points.size) {
    sheet.find_near(sheet.segment(index, index), 1, edit near)
    for other in near { _ = groups.union(index, other) }
  }

  crowds = List.filled_by(sheet.points.size, index => u32(groups.find(index)))
  for index, first in crowds {
    if not sheet.are_within(u32(index), first, max_crowd_radius) {
      fail TooCoarse { near: sheet.points[index] }
    }
  }

  crowds
}
