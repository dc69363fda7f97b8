// A village: its parcels and their owners, and the planar map of which borders which.
import graph { Graph, UnionFind }
import ./geometry { Distance, Point }
import ./planar { Outline, PlanarMap, Side }
import ./survey { Owner, Parcel }

pub type Village {
  pub readonly parcels: List<Parcel>,
  pub readonly owners: List<Owner>,
  pub readonly map: PlanarMap,
  ring_parcels: List<u32?>,  // Each ring's parcel, or none for land that isn't mapped.
  parcel_rings: Graph,       // The inverse of that.
  pub readonly snap_distance: Distance,

  // The bits can't say how far apart two lots are, so the shape of each border between a lane and a
  // lot or unmapped land is kept, under the position of the lane's side. No other coordinates are.
  pub readonly frontages: Map<Int, List<Point>>,
}
  claim is_inverse(@parcel_rings, @ring_parcels)

spec fn is_inverse(parcel_rings: Graph, ring_parcels: [u32?]) -> Bool {
  opaque
  every parcel in 0..parcel_rings.node_count {
    rings = parcel_rings.successors(parcel)
    (every ring in rings {
      ring < ring_parcels.size and ring_parcels[ring] is some(land) and land == parcel
    })
      and every ring, land in ring_parcels {
        if land is some(own) and own == parcel {
          any listed in rings { listed == ring }
        }
      }
  }
}

// Whether the symbol at a position is in a ring of this parcel, or for none, of unmapped land.
spec fn Village.belongs_to(self, at: Int, land: u32?) -> Bool {
  @map.ring_at(at) is some(ring) and 0 <= ring < @ring_parcels.size and @ring_parcels[ring] == land
}

// Whether the strings have a border with one of these on each side.
pub spec fn Village.has_border(self, near: u32?, far: u32?) -> Bool {
  any at in 0..@map.symbol_count() {
    @belongs_to(at, near) and @belongs_to(@map.opposite_at(at), far)
  }
}

pub proof fn Village.bordering_is_mutual(self, a: u32?, b: u32?) {
  claim @has_border(a, b) == @has_border(b, a)

  prove every at in 0..@map.symbol_count() {
    if @belongs_to(at, a) and @belongs_to(@map.opposite_at(at), b) { @has_border(b, a) }
  } by {
    @map.opposites_are_mutual(at)
  }
}

// All that a village is made of. It works out the rest.
pub data Parts {
  parcels: List<Parcel>,
  owners: List<Owner>,
  map: PlanarMap,
  ring_parcels: List<u32?>,
  snap_distance: Distance,
  frontages: Map<Int, List<Point>>,
}

pub fn Village.new(take parts: Parts) -> Village {
  Parts { parcels, owners, map, ring_parcels, snap_distance, frontages } = take parts
  parcel_rings = invert(ring_parcels)
  Village { parcels, owners, map, ring_parcels, parcel_rings, snap_distance, frontages }
}

pub fn Village.into_parts(take self) -> Parts {
  Parts {
    parcels: @parcels,
    owners: @owners,
    map: @map,
    ring_parcels: @ring_parcels,
    snap_distance: @snap_distance,
    frontages: @frontages,
  }
}

fn invert(ring_parcels: [u32?]) -> Graph {
  claim is_inverse(result, ring_parcels)

  var pairs = List<(Int, Int)>()
  for ring, land in ring_parcels {
    invariant every (parcel, listed) in pairs {
      0 <= listed < ring and ring_parcels[listed] is some(own) and own == parcel
    }

    invariant every done in 0..ring {
      if ring_parcels[done] is some(parcel) { pairs.has((Int(parcel), done)) }
    }

    if land is some(parcel) { pairs.push((parcel, ring)) }
  }

  Graph.from_edges(ring_parcels.size, pairs) else panic("there are no more parcels than rings")
}

// Looks up many ids in one pass over the table, and leaves out those that are unknown.
pub fn Village.find_all(self, ids: [Text]) -> Map<Text, u32> {
  wanted = Set.of(ids)
  var found = Map<Text, u32>()
  for index, parcel in @parcels {
    if found.size == wanted.size { break }
    if wanted.has(parcel.id) { found[parcel.id] = u32(index) }
  }

  found
}

pub fn Village.owner_of(self, lot: u32) -> u32 {
  :lot(owner) = @parcels[lot].kind else panic("only a lot has an owner")
  owner
}

pub fn Village.is_lane(self, parcel: u32) -> Bool { @parcels[parcel].kind is :lane }

// Whether a lane's border with this land is a frontage.
pub fn can_front(parcels: [Parcel], land: u32?) -> Bool {
  not (land is some(parcel) and parcels[parcel].kind is :lane)
}

// Calls `visit` with each of a parcel's sides, and the parcel beyond it, if that land is mapped.
pub fn Village.each_border(self, parcel: u32, visit: fn(Side, u32?)) {
  for ring in @parcel_rings.successors(parcel) {
    for (side, opposite) in @map.sides(ring) { visit(side, @parcel_at(opposite)) }
  }
}

// Returns the points along a lane's side of a frontage. The lane is on their right.
pub fn Village.frontage(self, lane_side: Side) -> [Point] {
  @frontages.get(lane_side.position()) else panic("a village has every frontage")
}

// Something that's met on a walk, with the parcel there, if that land is mapped. A border also has
// that land's side of it.
pub type Contact = border(u32?, Side) | corner(u32?)

// A parcel has a boundary around each of its parts, and one around each of its holes.
pub data Boundary { is_hole: Bool, contacts: List<Contact> }

pub spec fn names_border(contacts: [Contact], land: u32?) -> Bool {
  any contact in contacts { contact is :border(beyond, _) and beyond == land }
}

// Walks each of a parcel's boundaries clockwise, with the holes last.
pub fn Village.walk(self, parcel: u32) -> List<Boundary> {
  // It names everything that the parcel borders, and nothing else as a border.
  claim every land: u32? {
    (any boundary in result { names_border(boundary.contacts, land) }) == @has_border(parcel, land)
  }

  var boundaries = @parcel_rings.successors(parcel).map(ring => @walk_ring(ring, parcel))
  boundaries.sort_by(boundary => boundary.is_hole)
  boundaries
}

spec fn Village.ring_borders(self, ring: Int, land: u32?) -> Bool {
  any at in 0..@map.symbol_count() {
    @map.ring_at(at) == ring and @belongs_to(@map.opposite_at(at), land)
  }
}

fn Village.walk_ring(self, ring: Size, parcel: u32) -> Boundary {
  claim every land: u32? {
    names_border(result.contacts, land) == @ring_borders(ring, land)
  }

  // A root is the outside of its island, so it's a hole in this parcel.
  outline = Outline { is_hole: @map.is_root(ring), sides: @map.sides(ring) }
  @walk_outline(outline, land => land == parcel)
}

fn is_among(land: u32?, lots: Set<u32>) -> Bool { land is some(parcel) and lots.has(parcel) }

// Whether the strings have a border between one of these lots and land that isn't one of them.
pub spec fn Village.has_outer_border(self, lots: Set<u32>, land: u32?) -> Bool {
  not (land is some(parcel) and lots.has(parcel)) and any lot in lots { @has_border(lot, land) }
}

// Walks around several lots as if they were one parcel. Separate groups go in the table's order,
// with all holes last.
pub fn Village.walk_together(self, lots: Set<u32>) -> List<Boundary> {
  claim every land: u32? {
    (any boundary in result { names_border(boundary.contacts, land) })
      == @has_outer_border(lots, land)
  }

  groups = @groups(lots)
  outlines = @outlines(lots).sorted_by(outline => {
    group = groups.get(@map.ring_of(outline.sides[0].0)) else panic("the ring is one of the lots'")
    (outline.is_hole, group)
  })

  outlines.map(outline => @walk_outline(outline, land => is_among(land, lots)))
}

// Returns the outlines of several lots' joint shape, in the order of the strings.
pub fn Village.outlines(self, lots: Set<u32>) -> List<Outline> {
  claim every outline in result {
    every (_, far) in outline.sides { @map.has(far) }
  }

  claim every land: u32? {
    (any outline in result { @lies_beyond(outline.sides, land) }) == @has_outer_border(lots, land)
  }

  @map.outlines(@outer_sides(lots).sorted_by(((side, _)) => side.position()))
}

// Returns the lots' sides, each with its opposite, apart from those of the borders between them.
pub fn Village.outer_sides(self, lots: Set<u32>) -> List<(Side, Side)> {
  claim every (_, far) in result { @map.has(far) }
  claim every land: u32? { @lies_beyond(result, land) == @has_outer_border(lots, land) }

  rings = @rings_of(lots)
  var outer = List<(Side, Side)>()
  for done, ring in rings {
    invariant every (_, far) in outer { @map.has(far) }
    invariant every land: u32? {
      @lies_beyond(outer, land)
        == (not is_among(land, lots)
          and any passed in rings[..done] { @ring_borders(passed, land) })
    }

    sides = @map.sides(ring).filter(((_, far)) => not is_among(@parcel_at(far), lots))
    prove every land: u32? {
      @lies_beyond(sides, land) == (not is_among(land, lots) and @ring_borders(ring, land))
    }

    outer.extend(sides)
  }

  outer
}

// The rings come in the table's order of their lots.
fn Village.rings_of(self, lots: Set<u32>) -> List<u32> {
  claim every ring in result {
    ring < @ring_parcels.size and is_among(@ring_parcels[ring], lots)
  }

  claim every ring, land in @ring_parcels {
    if is_among(land, lots) {
      any listed in result { listed == ring }
    }
  }

  in_order = lots.keys().sorted()
  var rings = List<u32>()
  for done, lot in in_order {
    invariant every ring, land in @ring_parcels {
      if land is some(own) and in_order[..done].has(own) {
        any listed in rings { listed == ring }
      }
    }

    rings.extend(@parcel_rings.successors(lot))
  }

  rings
}

// Gives each of the lots' rings the number of its group, which is the land that borders join it to.
// The numbers are in the table's order of each group's first lot.
fn Village.groups(self, lots: Set<u32>) -> Map<Size, Size> {
  rings = Set.of(@rings_of(lots).map(ring => Size(ring)))
  var joined = UnionFind()
  for index, ring in rings.keys() {
    for (_, opposite) in @map.sides(ring) {
      if rings.position(@map.ring_of(opposite)) is some(beyond) { _ = joined.union(index, beyond) }
    }
  }

  // The map doesn't say which part a hole is in, so that's only known for a lot in one part.
  var first = 0
  for lot in lots.keys().sorted() {
    own = @parcel_rings.successors(lot)
    if own.count(ring => not @map.is_root(ring)) == 1 {
      for index in first..first + own.size { _ = joined.union(first, index) }
    }

    first += own.size
  }

  Map.of_pairs(List.filled_by(rings.size, index => (rings.key_at(index), joined.find(index))))
}

// Whether the land beyond one of an outline's sides is this.
pub spec fn Village.lies_beyond(self, sides: [(Side, Side)], land: u32?) -> Bool {
  any (_, far) in sides { @belongs_to(far.at(), land) }
}

fn Village.walk_outline(self, outline: Outline, is_own: fn(u32?) -> Bool) -> Boundary {
  claim if every (_, far) in outline.sides { @map.has(far) } {
    every land: u32? {
      names_border(result.contacts, land) == @lies_beyond(outline.sides, land)
    }
  }

  Outline { is_hole, sides } = outline
  var contacts = List<Contact>()
  for done, (side, opposite) in sides {
    invariant if every (_, far) in sides { @map.has(far) } {
      every land: u32? {
        names_border(contacts, land) == @lies_beyond(sides[..done], land)
      }
    }

    contacts.push(:border(@parcel_at(opposite), opposite))
    @add_corners(side, sides[(done + 1) % sides.size].1, edit contacts, is_own)
  }

  if is_hole { contacts.reverse() }
  begin_at_first_listed(edit contacts)
  Boundary { is_hole, contacts }
}

// Adds the other land that touches the corner where a side ends, clockwise.
fn Village.add_corners(
  self,
  side: Side,
  next_opposite: Side,
  edit contacts: List<Contact>,
  is_own: fn(u32?) -> Bool,
) {
  claim every land: u32? {
    names_border(contacts, land) == names_border(old contacts, land)
  }

  start = contacts.size
  @map.each_ring_at_corner(side, next_opposite, met => {
    invariant every contact in contacts[start..] { contact is :corner(_) }

    other = @ring_parcels[met]
    if not is_own(other) { contacts.push(:corner(other)) }
  })

  contacts[start..].reverse()
}

// Where the bits begin a ring depends on the spanning tree, which a change to any lot can move. So
// a walk begins at the bordering parcel that's first in the village's table.
fn begin_at_first_listed(edit contacts: [Contact]) {
  claim is_permutation(contacts, old contacts)

  first = contacts.find_min_by(contact => {
    if contact is :border(some(parcel), _) { Int(parcel) } else { Int.max_value() }
  }) else panic("a ring has a side")

  contacts[..first].reverse()
  contacts[first..].reverse()
  contacts.reverse()
}

pub fn Village.parcel_at(self, side: Side) -> u32? {
  claim if @map.has(side) { @belongs_to(side.at(), result) }

  @ring_parcels[@map.ring_of(side)]
}
