// Words the commands' answers, as lines for the clerk to read.
import ./survey { Parcel }
import ./village { Village }

pub fn parcel_name(parcel: Parcel) -> Text {
  match parcel.kind {
    :lot(_) => "lot {parcel.id}"
    :lane => "{parcel.id} (lane)"
  }
}

pub fn summary(village: Village) -> List<Text> {
  lanes = village.parcels.count(parcel => parcel.kind is :lane)
  borders = village.map.border_count()
  counts = [
    (village.parcels.size - lanes).with_noun("lot", "lots"),
    lanes.with_noun("lane", "lanes"),
    village.owners.size.with_noun("owner", "owners"),
    borders.with_noun("border", "borders"),
  ]

  [
    counts.join(", "),
    "parentheses: {size_text(village.map.string_bits(), borders)}",
    "directories: {size_text(village.map.directory_bits(), borders)}",
  ]
}

fn size_text(bits: Int, borders: Int) -> Text {
  total = "{bits.with_commas()} bits"
  if borders == 0 {
    total
  } else {
    "{total}, {(F64(bits) / F64(borders)).to_fixed(2)} per border"
  }
}
