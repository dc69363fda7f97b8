// Makes a village from a survey. The outlines are snapped together, joined into a mesh, strung into
// borders and encoded as bits.
import ./borders { Borders }
import ./geometry { Distance, Point }
import ./mesh { Mesh }
import ./planar { PlanarMap }
import ./snap
import ./survey { Parcel, Survey }
import ./village { Parts, Village, can_front }

pub fn build(survey: Survey, snap_distance: Distance) -> Village {
  Survey { parcels, outlines, owners } = survey
  borders = Borders(Mesh(snap.draw(outlines, snap_distance)))
  planar.Encoding { strings, first_sides } = planar.encode(borders.links)
  map = PlanarMap.of(strings) else panic("a mesh is planar")
  ring_parcels = first_sides.map(side => borders.parcel(side))
  frontages = trace_frontages(parcels, map, borders, first_sides)
  Village(Parts { parcels, owners, map, ring_parcels, snap_distance, frontages })
}

// Goes around each lane on the bits and on the links together, to pair positions with shapes.
fn trace_frontages(
  parcels: [Parcel],
  map: PlanarMap,
  borders: Borders,
  first_sides: [u32],
) -> Map<Int, List<Point>> {
  var frontages = Map<Int, List<Point>>()
  for ring, first in first_sides {
    if not (borders.parcel(first) is some(parcel) and parcels[parcel].kind is :lane) { continue }

    var link = first
    for (side, _) in map.sides(ring) {
      if can_front(parcels, borders.parcel(link ^ 1)) {
        frontages[side.position()] = borders.path(link)
      }

      link = borders.links.next[link]
    }
  }

  frontages
}
