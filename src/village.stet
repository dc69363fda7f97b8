// A village: its parcels and their owners, and the planar map of which borders which. mapping.stet
// builds one, map_file.stet saves it, and walks.stet goes around its parcels.
import graph { Graph }
import ./geometry { Distance, Point }
import ./planar { PlanarMap, Side }
import ./survey { Owner, Parcel }

pub type Village {
  pub readonly parcels: List<Parcel>,
  pub readonly owners: List<Owner>,
  pub readonly map: PlanarMap,
  pub readonly ring_parcels: List<u32?>,  // Each ring's parcel, or none for land that isn't mapped.
  pub readonly parcel_rings: Graph,       // The inverse of that.
  pub readonly snap_distance: Distance,

  // The bits can't say how far apart two lots are, so the shape of each border between a lane and a
  // lot or unmapped land is kept, under the position of the lane's side. No other coordinates are.
  pub readonly frontages: Map<Int, List<Point>>,
}
  claim is_inverse(@parcel_rings, @ring_parcels)

spec fn is_inverse(parcel_rings: Graph, ring_parcels: [u32?]) -> Bool {
  opaque
  every parcel in 0..parcel_rings.node_count {
    rings = parcel_rings.successors(parcel)
    (every ring in rings {
      ring < ring_parcels.size and ring_parcels[ring] is some(land) and land == parcel
    })
      and every ring, land in ring_parcels {
        if land is some(own) and own == parcel {
          any listed in rings { listed == ring }
        }
      }
  }
}

// Whether the symbol at a position is in a ring of this parcel, or for none, of unmapped land.
pub spec fn Village.belongs_to(self, at: Int, land: u32?) -> Bool {
  @map.ring_at(at) is some(ring) and 0 <= ring < @ring_parcels.size and @ring_parcels[ring] == land
}

// Whether the strings have a border with one of these on each side.
pub spec fn Village.has_border(self, near: u32?, far: u32?) -> Bool {
  any at in 0..@map.symbol_count() {
    @belongs_to(at, near) and @belongs_to(@map.opposite_at(at), far)
  }
}

// Whether the strings have a border between one of these lots and land that isn't one of them.
pub spec fn Village.has_outer_border(self, lots: Set<u32>, land: u32?) -> Bool {
  not (land is some(parcel) and lots.has(parcel)) and any lot in lots { @has_border(lot, land) }
}

// Whether the strings have a border between a ring and this land.
pub spec fn Village.ring_borders(self, ring: Int, land: u32?) -> Bool {
  any at in 0..@map.symbol_count() {
    @map.ring_at(at) == ring and @belongs_to(@map.opposite_at(at), land)
  }
}

// Whether the land beyond one of an outline's sides is this.
pub spec fn Village.lies_beyond(self, sides: [(Side, Side)], land: u32?) -> Bool {
  any (_, far) in sides { @belongs_to(far.at(), land) }
}

pub proof fn Village.bordering_is_mutual(self, a: u32?, b: u32?) {
  claim @has_border(a, b) == @has_border(b, a)

  prove every at in 0..@map.symbol_count() {
    if @belongs_to(at, a) and @belongs_to(@map.opposite_at(at), b) { @has_border(b, a) }
  } by {
    @map.opposites_are_mutual(at)
  }
}

// All that a village is made of. It works out the rest.
pub data Parts {
  parcels: List<Parcel>,
  owners: List<Owner>,
  map: PlanarMap,
  ring_parcels: List<u32?>,
  snap_distance: Distance,
  frontages: Map<Int, List<Point>>,
}

pub fn Village.new(take parts: Parts) -> Village {
  Parts { parcels, owners, map, ring_parcels, snap_distance, frontages } = take parts
  parcel_rings = invert(ring_parcels)
  Village { parcels, owners, map, ring_parcels, parcel_rings, snap_distance, frontages }
}

pub fn Village.into_parts(take self) -> Parts {
  Parts {
    parcels: @parcels,
    owners: @owners,
    map: @map,
    ring_parcels: @ring_parcels,
    snap_distance: @snap_distance,
    frontages: @frontages,
  }
}

fn invert(ring_parcels: [u32?]) -> Graph {
  claim is_inverse(result, ring_parcels)

  var pairs = List<(Int, Int)>()
  for ring, land in ring_parcels {
    invariant every (parcel, listed) in pairs {
      0 <= listed < ring and ring_parcels[listed] is some(own) and own == parcel
    }

    invariant every done in 0..ring {
      if ring_parcels[done] is some(parcel) { pairs.has((Int(parcel), done)) }
    }

    if land is some(parcel) { pairs.push((parcel, ring)) }
  }

  Graph.from_edges(ring_parcels.size, pairs) else panic("there are no more parcels than rings")
}

// Looks up many ids in one pass over the table, and leaves out those that are unknown.
pub fn Village.find_all(self, ids: [Text]) -> Map<Text, u32> {
  wanted = Set.of(ids)
  var found = Map<Text, u32>()
  for index, parcel in @parcels {
    if found.size == wanted.size { break }
    if wanted.has(parcel.id) { found[parcel.id] = u32(index) }
  }

  found
}

pub fn Village.owner_of(self, lot: u32) -> u32 {
  :lot(owner) = @parcels[lot].kind else panic("only a lot has an owner")
  owner
}

pub fn Village.is_lane(self, parcel: u32) -> Bool { @parcels[parcel].kind is :lane }

// Whether a lane's border with this land is a frontage.
pub fn can_front(parcels: [Parcel], land: u32?) -> Bool {
  not (land is some(parcel) and parcels[parcel].kind is :lane)
}

// Calls `visit` with each of a parcel's sides, and the parcel beyond it, if that land is mapped.
pub fn Village.each_border(self, parcel: u32, visit: fn(Side, u32?)) {
  for ring in @parcel_rings.successors(parcel) {
    for (side, opposite) in @map.sides(ring) { visit(side, @parcel_at(opposite)) }
  }
}

// Returns the points along a lane's side of a frontage. The lane is on their right.
pub fn Village.frontage(self, lane_side: Side) -> [Point] {
  @frontages.get(lane_side.position()) else panic("a village has every frontage")
}

pub fn Village.parcel_at(self, side: Side) -> u32? {
  claim if @map.has(side) { @belongs_to(side.at(), result) }

  @ring_parcels[@map.ring_of(side)]
}
