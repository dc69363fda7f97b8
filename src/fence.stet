// Walks around a fence's lots, and applies the clerk's rule to what's there.
import ./application { Application }
import ./lanes { LaneRule }
import ./notices { Neighbor, NoticeList, Reason }
import ./planar { Side }
import ./village { Village }
import ./walks { Boundary, Contact }

pub data Rule { counts_corners: Bool = false, lanes: LaneRule = :stop }

// A list, and what the clerk has to check by hand. Where the rule reaches unmapped land, there may
// be a neighbor whom the map doesn't know.
pub data Findings {
  list: NoticeList,
  borders_unmapped_land: Bool,
  has_unmapped_corner: Bool,  // Only if corners count, and no such land is on a border.
  lanes_by_unmapped_land: List<u32>,
  doubtful_notices: Map<u32, List<Neighbor>>,  // Those whose lots have only a name in common.
}

spec fn is_lot(village: Village, parcel: u32) -> Bool {
  village.parcels.get(parcel)?.kind is some(:lot(_))
}

spec fn Findings.lists_border(self, lot: u32) -> Bool {
  any listed in @list.affected { listed.lot == lot and listed.reason is :border }
}

// If my list says that we share a border, so does the list for your fence along my lot, whichever
// rules the clerk chose.
pub proof fn lists_agree_on_borders(
  village: Village,
  mine: Application,
  yours: Application,
  my_lot: u32,
  your_lot: u32,
  my_rule: Rule,
  your_rule: Rule,
) {
  require is_lot(village, my_lot), is_only_on(mine, my_lot), mine.runs_along(your_lot)
  require is_lot(village, your_lot), is_only_on(yours, your_lot), yours.runs_along(my_lot)
  claim if find_neighbors(village, mine, my_rule) returns my
      and find_neighbors(village, yours, your_rule) returns your {
    my.lists_border(your_lot) == your.lists_border(my_lot)
  }

  village.bordering_is_mutual(my_lot, your_lot)
  prove mine.fences(village, your_lot)
    == (my_lot != your_lot and village.has_border(my_lot, your_lot))
  prove yours.fences(village, my_lot)
    == (my_lot != your_lot and village.has_border(your_lot, my_lot))
}

spec fn is_only_on(application: Application, lot: u32) -> Bool {
  every other: u32 { application.lots.has(other) == (other == lot) }
}

// Whether something on a walk is a way to meet a lot, for the given reason.
spec fn leads_to(
  contact: Contact,
  reached: Map<Side, List<u32>>,
  lot: u32,
  reason: Reason,
) -> Bool {
  match reason {
    :border => contact is :border(some(parcel), _) and parcel == lot
    :corner => contact is :corner(some(parcel)) and parcel == lot
    :lane => contact is :border(some(_), side) and reached.get(side) is some(lots) and lots.has(lot)
  }
}

spec fn is_met(walk: [Boundary], reached: Map<Side, List<u32>>, lot: u32, reason: Reason) -> Bool {
  any boundary in walk {
    any contact in boundary.contacts { leads_to(contact, reached, lot, reason) }
  }
}

pub fn find_neighbors(village: Village, application: Application, rule: Rule) -> Findings {
  spec own = application.lots
  spec walk = application.walk(village)
  spec reached = lanes.search(village, application, rule.lanes).lots

  // Another lot is listed for a border exactly if the map has a fenced border with it.
  claim every lot: u32 {
    if not own.has(lot) and is_lot(village, lot) {
      result.lists_border(lot) == application.fences(village, lot)
    }
  }

  claim result.borders_unmapped_land == application.fences(village, none)
  claim result.has_unmapped_corner
    == (rule.counts_corners
      and not application.fences(village, none)
      and any boundary in walk { boundary.contacts.has(:corner(none)) })

  claim if rule.lanes is :stop { result.lanes_by_unmapped_land.is_empty() }

  // No neighbor is left off: every other lot that's met in a way that the rule covers is listed.
  claim every lot: u32 {
    every reason: Reason {
      if is_met(walk, reached, lot, reason)
          and not own.has(lot)
          and is_lot(village, lot)
          and (rule.counts_corners or reason is not :corner) {
        any listed in result.list.affected {
          listed.lot == lot and listed.reason.rank <= reason.rank
        }
      }
    }
  }

  // Nobody else is listed, and nobody twice.
  claim every listed in result.list.affected { is_met(walk, reached, listed.lot, listed.reason) }
  claim every j, listed in result.list.affected {
    every i in 0..j { result.list.affected[i].lot != listed.lot }
  }

  claim every listed in result.list.affected { rule.counts_corners or listed.reason is not :corner }
  claim every listed in result.list.affected {
    rule.lanes is not :stop or listed.reason is not :lane
  }

  // Each listed lot's owner has a notice, which names all of their listed lots.
  claim every listed in result.list.affected { result.list.by_owner.has(listed.owner) }
  claim every owner, lots in result.list.by_owner {
    lots.size > 0 and lots == result.list.affected.filter(listed => listed.owner == owner)
  }

  // Every notice goes to the owner of the lots that it names, and isn't about the fence's own lots.
  claim every owner, lots in result.list.by_owner {
    every listed in lots {
      not own.has(listed.lot) and village.parcels[listed.lot].kind == :lot(owner)
    }
  }

  // A notice is doubted exactly if it has no address and names several lots.
  claim every owner, lots in result.doubtful_notices { result.list.by_owner.get(owner) == lots }
  claim every owner, lots in result.list.by_owner {
    result.doubtful_notices.has(owner)
      == (lots.size >= 2 and village.owners.get(owner)?.address == "")
  }

  boundaries = application.walk(village)
  over_lanes = lanes.search(village, application, rule.lanes)
  met = parcels_met(boundaries, over_lanes.lots)
  borders_unmapped_land =
    boundaries.any(it => it.contacts.any(contact => contact is :border(none, _)))
  touches_unmapped_land = boundaries.any(it => it.contacts.has(:corner(none)))
  list = notices.list(other_lots(village, application.lots, met), rule.counts_corners)
  doubtful_notices = list.by_owner.filter(
    (owner, lots) => lots.size > 1 and village.owners[owner].address.is_empty()
  )
  Findings {
    list,
    borders_unmapped_land,
    has_unmapped_corner: rule.counts_corners
      and touches_unmapped_land
      and not borders_unmapped_land,
    lanes_by_unmapped_land: over_lanes.lanes_by_unmapped_land,
    doubtful_notices,
  }
}

// Lists what a walk met, with the lots that are reached by a lane in that lane's place.
fn parcels_met(boundaries: [Boundary], reached: Map<Side, List<u32>>) -> List<(u32, Reason)> {
  claim every lot: u32 {
    every reason: Reason {
      result.has((lot, reason)) == is_met(boundaries, reached, lot, reason)
    }
  }

  var met = List<(u32, Reason)>()
  for boundary in boundaries {
    spec earlier = met
    for at, contact in boundary.contacts {
      invariant every lot: u32 {
        every reason: Reason {
          met.has((lot, reason))
            == (earlier.has((lot, reason))
              or any passed in boundary.contacts[..at] { leads_to(passed, reached, lot, reason) })
        }
      }

      match contact {
        :border(some(parcel), side) => {
          met.push((parcel, :border))
          lots = reached.get(side) else continue

          // For someone who looks into a hole, clockwise is from right to left.
          clockwise = if boundary.is_hole { lots.reversed() } else { lots }
          met.extend(clockwise.map(lot => (lot, Reason.lane)))
        }
        :corner(some(parcel)) => met.push((parcel, :corner))
        :border(none, _) | :corner(none) => {}
      }
    }
  }

  met
}

// Leaves out lanes and the fence's own lots, and looks up the owners of the rest.
fn other_lots(village: Village, own: Set<u32>, met: [(u32, Reason)]) -> List<Neighbor> {
  claim every neighbor in result {
    not own.has(neighbor.lot) and village.parcels.get(neighbor.lot)?.kind == :lot(neighbor.owner)
  }

  claim every neighbor in result { met.has((neighbor.lot, neighbor.reason)) }
  claim every (lot, reason) in met {
    if not own.has(lot) and village.parcels.get(lot)?.kind is some(:lot(owner)) {
      result.has(Neighbor { lot, owner, reason })
    }
  }

  var neighbors = List<Neighbor>()
  for (lot, reason) in met {
    if not own.has(lot) and village.parcels[lot].kind is :lot(owner) {
      neighbors.push(Neighbor { lot, owner, reason })
    }
  }

  neighbors
}
