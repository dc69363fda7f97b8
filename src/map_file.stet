// A map file is a signature, a CRC-32C of the rest, and then a `village.Saved`.
import bytes
import crc
import ./village { Saved, Village }

const signature = "LOTMAP2\n"

// Such a map doesn't say where its lanes meet unmapped land, and may have lost part of a lot.
const outdated_signature = "LOTMAP1\n"

pub table Unreadable | message: Str {
  not_a_map          | "this isn't a map. Make one with `lotmap build`"
  damaged            | "the map is damaged. Build it again"
  outdated           | "the map is from an older version of lotmap. Build it again"
}

pub fn encode(take village: Village) -> List<u8> { seal(bytes.encode(village.into_saved())) }

fn seal(body: [u8]) -> List<u8> {
  var file = copy signature.bytes
  file.put_le32(crc.crc32c(0, body))
  file.extend(body)
  file
}

pub fn decode(file: [u8]) -> Village {
  if file.starts_with(outdated_signature) { fail Unreadable.outdated }

  rest = file.strip_prefix(signature) else fail Unreadable.not_a_map
  checksum = rest.le32(0) else fail Unreadable.damaged
  if checksum != crc.crc32c(0, rest[4..]) { fail Unreadable.damaged }

  saved = bytes.try_decode<Saved>(rest[4..]) else fail Unreadable.damaged
  Village.from_saved(saved) else fail Unreadable.damaged
}
