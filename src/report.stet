// Words the commands' answers, as lines for the clerk to read.
import ./survey { Parcel }
import ./village { Contact, Village }

pub fn parcel_name(parcel: Parcel) -> Text {
  match parcel.kind {
    :lot(_) => "lot {parcel.id}"
    :lane => "{parcel.id} (lane)"
  }
}

pub fn summary(village: Village) -> List<Text> {
  lanes = village.parcels.count(parcel => parcel.kind is :lane)
  borders = village.map.border_count()
  counts = [
    (village.parcels.size - lanes).with_noun("lot", "lots"),
    lanes.with_noun("lane", "lanes"),
    village.owners.size.with_noun("owner", "owners"),
    borders.with_noun("border", "borders"),
  ]

  [
    counts.join(", "),
    "parentheses: {size_text(village.map.string_bits(), borders)}",
    "directories: {size_text(village.map.directory_bits(), borders)}",
  ]
}

fn size_text(bits: Int, borders: Int) -> Text {
  total = "{bits.with_commas()} bits"
  if borders == 0 {
    total
  } else {
    "{total}, {(F64(bits) / F64(borders)).to_fixed(2)} per border"
  }
}

pub fn walk(village: Village, parcel: u32) -> List<Text> {
  name = parcel_name(village.parcels[parcel])
  var lines = List<Text>()
  for boundary in village.walk(parcel) {
    lines.push(if boundary.is_hole { "Around a hole in {name}:" } else { "Around {name}:" })
    for contact in boundary.contacts { lines.push(contact_line(village, contact)) }
  }

  lines
}

fn contact_line(village: Village, contact: Contact) -> Text {
  match contact {
    :border(some(parcel), _) => "  border  {parcel_name(village.parcels[parcel])}"
    :border(none, _) => "  border  unmapped land"
    :corner(parcel) => "  corner  {parcel_name(village.parcels[parcel])}"
  }
}
