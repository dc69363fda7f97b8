// Takes several lots as one piece of land. A *group* is as much of them as borders join together.
import graph { UnionFind }
import ./planar { Outline, Side }
import ./village { Village }

pub fn is_among(land: u32?, lots: Set<u32>) -> Bool { land is some(parcel) and lots.has(parcel) }

// Returns the outlines of several lots' joint shape, in the order of the strings.
pub fn outlines(village: Village, lots: Set<u32>) -> List<Outline> {
  claim every outline in result {
    every (_, far) in outline.sides { village.map.has(far) }
  }

  claim every land: u32? {
    (any outline in result { village.lies_beyond(outline.sides, land) })
      == village.has_outer_border(lots, land)
  }

  village.map.outlines(outer_sides(village, lots).sorted_by(((side, _)) => side.position()))
}

// Returns the lots' sides, each with its opposite, apart from those of the borders between them.
pub fn outer_sides(village: Village, lots: Set<u32>) -> List<(Side, Side)> {
  claim every (_, far) in result { village.map.has(far) }
  claim every land: u32? {
    village.lies_beyond(result, land) == village.has_outer_border(lots, land)
  }

  rings = rings_of(village, lots)
  var outer = List<(Side, Side)>()
  for done, ring in rings {
    invariant every (_, far) in outer { village.map.has(far) }
    invariant every land: u32? {
      village.lies_beyond(outer, land)
        == (not is_among(land, lots)
          and any passed in rings[..done] { village.ring_borders(passed, land) })
    }

    sides = village.map.sides(ring).filter(((_, far)) => not is_among(village.parcel_at(far), lots))
    prove every land: u32? {
      village.lies_beyond(sides, land)
        == (not is_among(land, lots) and village.ring_borders(ring, land))
    }

    outer.extend(sides)
  }

  outer
}

// The rings come in the table's order of their lots.
fn rings_of(village: Village, lots: Set<u32>) -> List<u32> {
  claim every ring in result {
    ring < village.ring_parcels.size and is_among(village.ring_parcels[ring], lots)
  }

  claim every ring, land in village.ring_parcels {
    if is_among(land, lots) {
      any listed in result { listed == ring }
    }
  }

  in_order = lots.keys().sorted()
  var rings = List<u32>()
  for done, lot in in_order {
    invariant every ring, land in village.ring_parcels {
      if land is some(own) and in_order[..done].has(own) {
        any listed in rings { listed == ring }
      }
    }

    rings.extend(village.parcel_rings.successors(lot))
  }

  rings
}

// Gives each of the lots' rings the number of its group, which is the land that borders join it to.
// The numbers are in the table's order of each group's first lot.
pub fn number_rings(village: Village, lots: Set<u32>) -> Map<Size, Size> {
  rings = Set.of(rings_of(village, lots).map(ring => Size(ring)))
  var joined = UnionFind()
  for index, ring in rings.keys() {
    for (_, opposite) in village.map.sides(ring) {
      if rings.position(village.map.ring_of(opposite)) is some(beyond) {
        _ = joined.union(index, beyond)
      }
    }
  }

  // The map doesn't say which part a hole is in, so that's only known for a lot in one part.
  var first = 0
  for lot in lots.keys().sorted() {
    own = village.parcel_rings.successors(lot)
    if own.count(ring => not village.map.is_root(ring)) == 1 {
      for index in first..first + own.size { _ = joined.union(first, index) }
    }

    first += own.size
  }

  Map.of_pairs(List.filled_by(rings.size, index => (rings.key_at(index), joined.find(index))))
}
