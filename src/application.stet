// An application for a fence: the lots that it's on, which count as one, and where the fence runs.
import ./groups
import ./village { Village }
import ./walks { Boundary, Contact, names_border }

// Both are in the table's order. `along` has none for unmapped land, which is last, and is empty if
// the fence runs along every border.
pub type Application { pub readonly lots: Set<u32>, pub readonly along: Set<u32?> }

pub fn Application.new(lots: [u32], along: [u32?] = []) -> Application {
  claim every lot: u32 { result.lots.has(lot) == lots.has(lot) }
  claim every land: u32? { result.along.has(land) == along.has(land) }

  in_order = along.sorted_by(land => (land is none, land else 0))
  Application { lots: Set.of(lots.sorted()), along: Set.of(in_order) }
}

// Returns each owner's share of the lots, in the table's order.
pub fn Application.lots_by_owner(self, village: Village) -> Map<u32, List<u32>> {
  claim every owner: u32 {
    every lot: u32 {
      (result.get(owner) is some(own) and own.has(lot))
        == (@lots.has(lot) and village.parcels.get(lot)?.kind == :lot(owner))
    }
  }

  @lots.keys().group_by(lot => village.owner_of(lot))
}

// Whether the lots' borders with this land are fenced.
pub fn Application.runs_along(self, land: u32?) -> Bool { @along.is_empty() or @along.has(land) }

// Whether the strings have a border between the lots and this land, and it's fenced.
pub spec fn Application.fences(self, village: Village, land: u32?) -> Bool {
  (@along.is_empty() or @along.has(land)) and village.has_outer_border(@lots, land)
}

// Returns the sides that were named but can't be fenced, since the lots have no border with them.
pub fn Application.impossible_sides(self, village: Village) -> List<u32?> {
  claim every land: u32? {
    result.has(land) == (@along.has(land) and not village.has_outer_border(@lots, land))
  }

  bordering = Set.of(groups.outer_sides(village, @lots).map(pair => village.parcel_at(pair.1)))
  @along.keys().filter(land => not bordering.has(land))
}

// Walks around the lots, and keeps what the fence meets.
pub fn Application.walk(self, village: Village) -> List<Boundary> {
  claim every land: u32? {
    (any boundary in result { names_border(boundary.contacts, land) }) == @fences(village, land)
  }

  walks.around_lots(village, @lots)
    .map(it => Boundary { ..it, contacts: @met_by_fence(it.contacts) })
}

// Keeps the fenced borders, and the corners at their ends. A border that begins where the fence
// ends becomes a corner, in its own place.
fn Application.met_by_fence(self, contacts: [Contact]) -> List<Contact> {
  claim every land: u32? {
    names_border(result, land) == (@runs_along(land) and names_border(contacts, land))
  }

  is_fenced = contacts.filter_map(contact => {
    if contact is :border(land, _) { @runs_along(land) } else { none }
  })

  var met = List<Contact>(), borders_passed = 0
  for contact in contacts {
    follows_fence = is_fenced[(borders_passed - 1).floor_mod(is_fenced.size)]
    if contact is :border(_, _) { borders_passed += 1 }
    precedes_fence = is_fenced[borders_passed % is_fenced.size]
    match contact {
      :border(land, _) if @runs_along(land) => met.push(contact)
      :border(land, _) | :corner(land) => if follows_fence or precedes_fence {
        met.push(:corner(land))
      }
    }
  }

  met
}
