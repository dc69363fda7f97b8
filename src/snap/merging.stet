// Merges points that are within the snap distance of each other. A wide crowd is merged in several
// groups, since a finely drawn line mustn't shrink to a point.
import ./sheet { Sheet }
import ./tracing { Tracing }

// How many snap distances the end of a border's copy may move. With no limit, one such merge could
// lead to the next, from one end of a short border to the other.
const max_copy_move = 2

pub data Merged {
  stand_ins: List<u32>,      // For each point, the index of the one that stands in for it.
  is_scattered: List<Bool>,  // For each point, whether its crowd wasn't merged as a whole.
}

pub fn merge(sheet: Sheet, tracing: Tracing, crowds: [u32]) -> Merged {
  // At first, each point stands for itself.
  var merger = Merger {
    sheet,
    tracing,
    stand_ins: List.filled_by(crowds.size, index => u32(index)),
  }

  var kept = merger.stand_ins.filter(index => tracing.is_kept(index))
  kept.sort_by_int(index => crowds[index])
  for crowd in kept.chunks_by(index => crowds[index]) {
    if merger.is_compact(crowd) { merger.merge(crowd) } else { merger.merge_in_groups(crowd) }
  }

  stand_ins = take merger.stand_ins
  Merged { is_scattered: find_scattered(stand_ins, crowds), stand_ins }
}

fn find_scattered(stand_ins: [u32], crowds: [u32]) -> List<Bool> {
  var is_split = List.filled(crowds.size, false)
  for index, crowd in crowds {
    if stand_ins[index] != stand_ins[crowd] { is_split[crowd] = true }
  }

  crowds.map(crowd => is_split[crowd])
}

type Merger { sheet: read Sheet, tracing: read Tracing, stand_ins: List<u32> }

// Joins the nearest points first, as long as none has to move further than the snap distance. The
// ends of a border's copies may go a little further, or there would be a sliver between them.
fn Merger.merge_in_groups(edit self, crowd: [u32]) {
  var pairs = List<(u32, u32)>()
  for at, a in crowd {
    for b in crowd[..at] {
      if @sheet.are_within(a, b, 1) { pairs.push((a, b)) }
    }
  }

  pairs.sort_by(((a, b)) => @sheet.length(a, b))
  var too_wide = Set<(u32, u32)>()
  for (a, b) in pairs {
    (first, second) = (@stand_ins[a], @stand_ins[b])
    if first == second or too_wide.has((first, second)) { continue }

    both = crowd.filter(index => @stand_ins[index] == first or @stand_ins[index] == second)
    if not @is_compact(both, max_copy_move) {
      too_wide.add((first, second))
    } else if @is_compact(both)
        or @tracing.copies_side_from(a, b)
        or @tracing.copies_side_from(b, a) {
      @merge(both)
    }
  }
}

fn Merger.merge(edit self, group: [u32]) {
  middle = @middle(group)
  for index in group { @stand_ins[index] = middle }
}

fn Merger.is_compact(self, group: [u32], snap_distances: Int = 1) -> Bool {
  middle = @middle(group)
  group.all(index => @sheet.are_within(middle, index, snap_distances))
}

// Returns the point that's nearest to the group's average.
fn Merger.middle(self, group: [u32]) -> u32 {
  (x, y) = (group.sum(it => i128(@sheet.points[it].x)), group.sum(it => i128(@sheet.points[it].y)))
  group.min_by(index => {
    point = @sheet.points[index]
    F64(i128(point.x) * group.size - x).hypot(F64(i128(point.y) * group.size - y))
  }) else panic("a group has a point")
}
