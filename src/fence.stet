// Walks around a fence's lot, and applies the clerk's rule to what's there.
import ./notices { Neighbor, NoticeList, Reason }
import ./village { Village }

pub data Rule { counts_corners: Bool = false }

pub data Findings {
  list: NoticeList,
  borders_unmapped_land: Bool,  // If so, there may be a neighbor whom the map doesn't know.
}

pub fn find_neighbors(village: Village, fence_lot: u32, rule: Rule) -> Findings {
  claim every listed in result.list.affected { rule.counts_corners or listed.reason is not :corner }

  // Every notice goes to the owner of the lots that it names, and isn't about the fence's own lot.
  claim every owner, lots in result.list.by_owner {
    every listed in lots {
      listed.lot != fence_lot and village.parcels[listed.lot].kind == :lot(owner)
    }
  }

  contacts = village.walk(fence_lot).flat_map(boundary => boundary.contacts)
  var met = List<(u32, Reason)>()
  for contact in contacts {
    match contact {
      :border(some(parcel), _) => met.push((parcel, :border))
      :border(none, _) => {}
      :corner(parcel) => met.push((parcel, :corner))
    }
  }

  Findings {
    list: notices.list(other_lots(village, fence_lot, met), rule.counts_corners),
    borders_unmapped_land: contacts.any(contact => contact is :border(none, _)),
  }
}

// Leaves out lanes and the fence's own lot, and looks up the owners of the rest.
fn other_lots(village: Village, fence_lot: u32, met: [(u32, Reason)]) -> List<Neighbor> {
  claim every neighbor in result {
    neighbor.lot != fence_lot and village.parcels.get(neighbor.lot)?.kind == :lot(neighbor.owner)
  }

  var neighbors = List<Neighbor>()
  for (lot, reason) in met {
    if lot != fence_lot and village.parcels[lot].kind is :lot(owner) {
      neighbors.push(Neighbor { lot, owner, reason })
    }
  }

  neighbors
}
