// Walks around a fence's lot, and applies the clerk's rule to what's there.
import ./lanes { LaneRule }
import ./notices { Neighbor, NoticeList, Reason }
import ./planar { Side }
import ./village { Boundary, Village }

pub data Rule { counts_corners: Bool = false, lanes: LaneRule = :stop }

pub data Findings {
  list: NoticeList,
  borders_unmapped_land: Bool,  // If so, there may be a neighbor whom the map doesn't know.
}

pub fn find_neighbors(village: Village, fence_lot: u32, rule: Rule) -> Findings {
  claim every listed in result.list.affected { rule.counts_corners or listed.reason is not :corner }

  // Every notice goes to the owner of the lots that it names, and isn't about the fence's own lot.
  claim every owner, lots in result.list.by_owner {
    every listed in lots {
      listed.lot != fence_lot and village.parcels[listed.lot].kind == :lot(owner)
    }
  }

  boundaries = village.walk(fence_lot)
  met = parcels_met(boundaries, lanes.lots_reached(village, fence_lot, rule.lanes))
  Findings {
    list: notices.list(other_lots(village, fence_lot, met), rule.counts_corners),
    borders_unmapped_land: boundaries.any(
      it => it.contacts.any(contact => contact is :border(none, _))
    ),
  }
}

// Lists what a walk met, with the lots that are reached by a lane in that lane's place.
fn parcels_met(boundaries: [Boundary], reached: Map<Side, List<u32>>) -> List<(u32, Reason)> {
  var met = List<(u32, Reason)>()
  for boundary in boundaries {
    for contact in boundary.contacts {
      match contact {
        :border(some(parcel), side) => {
          met.push((parcel, :border))
          lots = reached.get(side) else continue

          // For someone who looks into a hole, clockwise is from right to left.
          clockwise = if boundary.is_hole { lots.reversed() } else { lots }
          for lot in clockwise { met.push((lot, :lane)) }
        }
        :border(none, _) => {}
        :corner(parcel) => met.push((parcel, :corner))
      }
    }
  }

  met
}

// Leaves out lanes and the fence's own lot, and looks up the owners of the rest.
fn other_lots(village: Village, fence_lot: u32, met: [(u32, Reason)]) -> List<Neighbor> {
  claim every neighbor in result {
    neighbor.lot != fence_lot and village.parcels.get(neighbor.lot)?.kind == :lot(neighbor.owner)
  }

  var neighbors = List<Neighbor>()
  for (lot, reason) in met {
    if lot != fence_lot and village.parcels[lot].kind is :lot(owner) {
      neighbors.push(Neighbor { lot, owner, reason })
    }
  }

  neighbors
}
