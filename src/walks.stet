// Walks clockwise around a parcel, or around several lots, and notes what's met on the way.
import ./groups { is_among }
import ./planar { Outline, Side }
import ./village { Village }

// Something that's met on a walk, with the parcel there, if that land is mapped. A border also has
// that land's side of it.
pub type Contact = border(u32?, Side) | corner(u32?)

// A parcel has a boundary around each of its parts, and one around each of its holes.
pub data Boundary { is_hole: Bool, contacts: List<Contact> }

pub spec fn names_border(contacts: [Contact], land: u32?) -> Bool {
  any contact in contacts { contact is :border(beyond, _) and beyond == land }
}

// Walks each of a parcel's boundaries clockwise, with the holes last.
pub fn around(village: Village, parcel: u32) -> List<Boundary> {
  // It names everything that the parcel borders, and nothing else as a border.
  claim every land: u32? {
    (any boundary in result { names_border(boundary.contacts, land) })
      == village.has_border(parcel, land)
  }

  var boundaries =
    village.parcel_rings.successors(parcel).map(ring => walk_ring(village, ring, parcel))
  boundaries.sort_by(boundary => boundary.is_hole)
  boundaries
}

fn walk_ring(village: Village, ring: Size, parcel: u32) -> Boundary {
  claim every land: u32? {
    names_border(result.contacts, land) == village.ring_borders(ring, land)
  }

  // A root is the outside of its island, so it's a hole in this parcel.
  outline = Outline { is_hole: village.map.is_root(ring), sides: village.map.sides(ring) }
  walk_outline(village, outline, land => land == parcel)
}

// Walks around several lots as if they were one parcel. Separate groups go in the table's order,
// with all holes last.
pub fn around_lots(village: Village, lots: Set<u32>) -> List<Boundary> {
  claim every land: u32? {
    (any boundary in result { names_border(boundary.contacts, land) })
      == village.has_outer_border(lots, land)
  }

  numbers = groups.number_rings(village, lots)
  outlines = groups.outlines(village, lots).sorted_by(outline => {
    group = numbers.get(village.map.ring_of(outline.sides[0].0))
      else panic("the ring is one of the lots'")
    (outline.is_hole, group)
  })

  outlines.map(outline => walk_outline(village, outline, land => is_among(land, lots)))
}

fn walk_outline(village: Village, outline: Outline, is_own: fn(u32?) -> Bool) -> Boundary {
  claim if every (_, far) in outline.sides { village.map.has(far) } {
    every land: u32? {
      names_border(result.contacts, land) == village.lies_beyond(outline.sides, land)
    }
  }

  Outline { is_hole, sides } = outline
  var contacts = List<Contact>()
  for done, (side, opposite) in sides {
    invariant if every (_, far) in sides { village.map.has(far) } {
      every land: u32? {
        names_border(contacts, land) == village.lies_beyond(sides[..done], land)
      }
    }

    contacts.push(:border(village.parcel_at(opposite), opposite))
    add_corners(village, side, sides[(done + 1) % sides.size].1, edit contacts, is_own)
  }

  if is_hole { contacts.reverse() }
  begin_at_first_listed(edit contacts)
  Boundary { is_hole, contacts }
}

// Adds the other land that touches the corner where a side ends, clockwise.
fn add_corners(
  village: Village,
  side: Side,
  next_opposite: Side,
  edit contacts: List<Contact>,
  is_own: fn(u32?) -> Bool,
) {
  claim every land: u32? {
    names_border(contacts, land) == names_border(old contacts, land)
  }

  start = contacts.size
  village.map.each_ring_at_corner(side, next_opposite, met => {
    invariant every contact in contacts[start..] { contact is :corner(_) }

    other = village.ring_parcels[met]
    if not is_own(other) { contacts.push(:corner(other)) }
  })

  contacts[start..].reverse()
}

// Where the bits begin a ring depends on the spanning tree, which a change to any lot can move. So
// a walk begins at the bordering parcel that's first in the village's table.
fn begin_at_first_listed(edit contacts: [Contact]) {
  claim is_permutation(contacts, old contacts)

  first = contacts.find_min_by(contact => {
    if contact is :border(some(parcel), _) { Int(parcel) } else { Int.max_value() }
  }) else panic("a ring has a side")

  contacts[..first].reverse()
  contacts[first..].reverse()
  contacts.reverse()
}
