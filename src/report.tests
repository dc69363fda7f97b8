import random
import ./grids { random_grid }
import ./tables { Row, parcel_with_id, polygon, village_of }

// In a grid, a lot's owner is named by its id in lower case, and has no address.
test "each affected lot is printed in order, and again in its owner's one notice" (seed: Int) {
  village = random_grid(seed, 5).village()
  rule = Rule { counts_corners: true, lanes: :whole }
  for parcel in village.parcels {
    if parcel.kind is :lane { continue }

    lot = parcel_with_id(village, parcel.id) else panic("it's on the map")
    findings = fence.find_neighbors(village, Application([lot]), rule)
    affected = findings.list.affected
    ids = affected.map(listed => copy village.parcels[listed.lot].id)
    lines = notice_list(village, Application([lot]), rule, findings)
    sections = lines.split_where(line => line.is_empty())
    expect sections[0] == [
      "Fence on lot {parcel.id}, owned by {parcel.id.lower_ascii()}",
      "Corners: counted",
      "Lanes: every lot on the same lane",
    ]

    expect sections[1][0] == "Affected lots, clockwise: {ids.size}"
    expect sections[1][1..]
      == List.filled_by(ids.size, i => "  lot {ids[i]}  {affected[i].reason.text}")

    by_owner = ids.group_by(id => id.lower_ascii())
    expect sections[2][0] == "Notices: {by_owner.size}"
    expect sections[2][1..] == by_owner.map((owner, lots) => {
      noun = if lots.size == 1 { "lot" } else { "lots" }
      remark = if owner == parcel.id.lower_ascii() { " (also owns lot {parcel.id})" } else { "" }
      "  {owner}: {noun} {lots.join(", ")}{remark}"
    })
  }
}

// Lot 0 has a row of lots along its north side, which are numbered clockwise from 1.
fn terrace(owners: [(Text, Text)]) -> Village {
  var rows: List<Row> = [Row { id: "0", outline: polygon([(0.0, 0.0), (99.0, 0.0), (0.0, -9.0)]) }]
  for at, (owner, address) in owners {
    x = F64(at)
    outline = polygon([(x, 0.0), (x + 1.0, 0.0), (x, 9.0)])
    rows.push(Row { id: "{at + 1}", owner, address, outline })
  }

  village_of(rows)
}

test "lots share a notice on a name alone exactly where the list says so" (seed: Int) {
  var rng = random.new(seed)
  names: List<Text> = ["Al", "Bo", "Cy"]
  addresses: List<Text> = ["", " ", "1 Elm"]
  owners = List.filled_by(rng.below(12), _ => (names[rng.below(3)], addresses[rng.below(3)]))

  var unaddressed = Map<Text, List<Text>>()
  for index, (name, address) in owners {
    if address.is_blank() { unaddressed.get_or_insert(name, []).push("{index + 1}") }
  }

  var expected: List<Text> = ["lot 0 also borders land that isn't on the map."]
  for name, lots in unaddressed {
    if lots.size == 1 { continue }
    expected.push("{name} has no address, so lots {lots.join(", ")} may have different owners.")
  }

  (village, application) = (terrace(owners), Application([0]))
  findings = fence.find_neighbors(village, application, Rule {})
  lines = notice_list(village, application, Rule {}, findings)
  sections = lines.split_where(line => line.is_empty())
  expect sections.size == 4
  expect sections[3] == expected.map(warning => "Check by hand: {warning}")
}
