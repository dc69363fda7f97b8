// Decides which of the lots that a walk met are affected, and who gets a notice for them.

// How a lot was met. If it's met in several ways, the one with the lowest rank is reported.
pub table Reason | rank: Int | text: Str {
  border         | 0         | "shares a border"
  corner         | 1         | "touches at a corner"
  lane           | 2         | "is across or along a lane"
}

pub data Neighbor { lot: u32, owner: u32, reason: Reason }

pub data NoticeList {
  affected: List<Neighbor>,
  by_owner: Map<u32, List<Neighbor>>,  // A notice for each owner, in the order of their first lots.
}

spec fn is_covered(neighbor: Neighbor, counts_corners: Bool) -> Bool {
  counts_corners or neighbor.reason is not :corner
}

// `met` is in clockwise order, and may have a lot more than once.
pub fn list(met: [Neighbor], counts_corners: Bool) -> NoticeList {
  // Nobody is left out: each lot that the rule covers is named in its owner's notice.
  claim every neighbor in met {
    if is_covered(neighbor, counts_corners) {
      any listed in result.affected {
        listed.lot == neighbor.lot and listed.reason.rank <= neighbor.reason.rank
      }
    }
  }

  claim every listed in result.affected { result.by_owner.has(listed.owner) }

  // Nobody else is listed, so a corner counts only if the rule says so.
  claim every listed in result.affected { met.has(listed) and is_covered(listed, counts_corners) }

  // Each lot is listed once, and they stay in the order in which they were met.
  claim every j in 0..result.affected.size {
    every i in 0..j {
      result.affected[i].lot != result.affected[j].lot
        and comes_before(met, result.affected[i], result.affected[j])
    }
  }

  // An owner's one notice names all their affected lots, and no others.
  claim every owner, lots in result.by_owner {
    lots.size > 0 and lots == result.affected.filter(listed => listed.owner == owner)
  }

  best = best_meetings(met, counts_corners)
  var affected = List<Neighbor>()
  for index, neighbor in met {
    invariant every i in 0..index {
      if best.get(met[i].lot) == i { affected.has(met[i]) }
    }

    invariant every listed in affected {
      best.get(listed.lot) is some(i) and i < index and met[i] == listed
    }

    if best.get(neighbor.lot) == index { affected.push(neighbor) }
  }

  NoticeList { by_owner: affected.group_by(listed => listed.owner), affected }
}

spec fn comes_before(met: [Neighbor], first: Neighbor, second: Neighbor) -> Bool {
  any j in 0..met.size {
    any i in 0..j { met[i] == first and met[j] == second }
  }
}

// For each lot that the rule covers, finds the index of its first meeting of the best rank.
fn best_meetings(met: [Neighbor], counts_corners: Bool) -> Map<u32, Size> {
  claim every lot, i in result {
    i < met.size and met[i].lot == lot and is_covered(met[i], counts_corners)
  }

  claim every neighbor in met {
    if is_covered(neighbor, counts_corners) {
      result.get(neighbor.lot) is some(i) and met[i].reason.rank <= neighbor.reason.rank
    }
  }

  var best = Map<u32, Size>()
  for index, neighbor in met {
    if neighbor.reason is :corner and not counts_corners { continue }
    if best.get(neighbor.lot) is some(i) and met[i].reason.rank <= neighbor.reason.rank { continue }
    best[neighbor.lot] = index
  }

  best
}
