// A map file is a signature, a CRC-32C of the rest, and then a `Saved`.
import bytes { Bytes }
import crc
import ./geometry { Distance, Point }
import ./planar { PlanarMap }
import ./survey { Owner, Parcel }
import ./village { Parts, Village, can_front }

const signature = "LOTMAP2\n"

// Such a map doesn't say where its lanes meet unmapped land, and may have lost part of a lot.
const outdated_signature = "LOTMAP1\n"

// What a map file holds. The directories are quick to work out again, so it leaves them out.
data Saved {
  parcels: List<Parcel>,
  owners: List<Owner>,
  strings: planar.Strings,
  ring_parcels: List<u32?>,
  snap_distance: Distance,
  frontages: Map<Int, List<Point>>,
}

Saved is Bytes {
  is_saved = true
  snap_distance as "tolerance"  // This is its name in the maps that are already saved.
}

pub table Unreadable | message: Str {
  not_a_map          | "this isn't a map. Make one with `lotmap build`"
  damaged            | "the map is damaged. Build it again"
  outdated           | "the map is from an older version of lotmap. Build it again"
}

pub fn encode(take village: Village) -> List<u8> { seal(bytes.encode(into_saved(village))) }

fn into_saved(take village: Village) -> Saved {
  Parts { parcels, owners, map, ring_parcels, snap_distance, frontages } = village.into_parts()
  Saved { parcels, owners, strings: map.strings(), ring_parcels, snap_distance, frontages }
}

fn seal(body: [u8]) -> List<u8> {
  var file = copy signature.bytes
  file.put_le32(crc.crc32c(0, body))
  file.extend(body)
  file
}

pub fn decode(file: [u8]) -> Village {
  if file.starts_with(outdated_signature) { fail Unreadable.outdated }

  rest = file.strip_prefix(signature) else fail Unreadable.not_a_map
  checksum = rest.le32(0) else fail Unreadable.damaged
  if checksum != crc.crc32c(0, rest[4..]) { fail Unreadable.damaged }

  saved = bytes.try_decode<Saved>(rest[4..]) else fail Unreadable.damaged
  from_saved(saved) else fail Unreadable.damaged
}

// Returns none unless the parts fit together.
fn from_saved(take saved: Saved) -> Village? {
  Saved { parcels, owners, strings, ring_parcels, snap_distance, frontages } = take saved
  map = try PlanarMap.of(strings)
  if ring_parcels.size != map.ring_count() or parcels.size > ring_parcels.size { return none }
  if ring_parcels.any(land => land is some(parcel) and parcel >= parcels.size) { return none }
  if parcels.any(parcel => parcel.kind is :lot(owner) and owner >= owners.size) { return none }

  village = Village(Parts { parcels, owners, map, ring_parcels, snap_distance, frontages })
  if has_every_frontage(village) { village } else { none }
}

fn has_every_frontage(village: Village) -> Bool {
  var has_all = true
  for lane, parcel in village.parcels {
    if parcel.kind is not :lane { continue }
    village.each_border(u32(lane), (side, other) => {
      if can_front(village.parcels, other) and not village.frontages.has(side.position()) {
        has_all = false
      }
    })
  }

  has_all
}
