// Merges points that are within the snap distance of each other.
// A whole crowd may be too wide for that, since a finely drawn line mustn't shrink to a point.
part of snap

// How many snap distances the end of a border's copy may move. With no limit, one such merge could
// lead to the next, from one end of a short border to the other.
const max_copy_move = 2

fn Snapper.merge_crowds(edit self, crowds: [u32]) {
  @merged = List.filled_by(@sheet.points.size, index => u32(index))
  var indexes = @merged.filter(index => @tracing.is_kept(index))
  indexes.sort_by_int(index => crowds[index])
  for crowd in indexes.chunks_by(index => crowds[index]) {
    if @is_compact(crowd) { @merge(crowd) } else { @merge_in_groups(crowd) }
  }
}

// Joins the nearest points first, as long as none has to move further than the snap distance. The
// ends of a border's copies may go a little further, or there would be a sliver between them.
fn Snapper.merge_in_groups(edit self, crowd: [u32]) {
  var pairs = List<(u32, u32)>()
  for at, a in crowd {
    for b in crowd[..at] {
      if @sheet.are_within(a, b, 1) { pairs.push((a, b)) }
    }
  }

  pairs.sort_by(((a, b)) => @sheet.length(a, b))
  var too_wide = Set<(u32, u32)>()
  for (a, b) in pairs {
    if @merged[a] == @merged[b] or too_wide.has((@merged[a], @merged[b])) { continue }

    both = crowd.filter(index => @merged[index] == @merged[a] or @merged[index] == @merged[b])
    if not @is_compact(both, max_copy_move) {
      too_wide.add((@merged[a], @merged[b]))
    } else if @is_compact(both)
        or @tracing.copies_side_from(a, b)
        or @tracing.copies_side_from(b, a) {
      @merge(both)
    }
  }
}

fn Snapper.merge(edit self, group: [u32]) {
  middle = @middle(group)
  for index in group { @merged[index] = middle }
}

fn Snapper.is_compact(self, group: [u32], snap_distances: Int = 1) -> Bool {
  middle = @middle(group)
  group.all(index => @sheet.are_within(middle, index, snap_distances))
}

// Returns the point that's nearest to the group's average.
fn Snapper.middle(self, group: [u32]) -> u32 {
  (x, y) = (group.sum(it => i128(@sheet.points[it].x)), group.sum(it => i128(@sheet.points[it].y)))
  group.min_by(index => {
    point = @sheet.points[index]
    F64(i128(point.x) * group.size - x).hypot(F64(i128(point.y) * group.size - y))
  }) else panic("a group has a point")
}
