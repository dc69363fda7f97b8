// Words the commands' answers, and why a table can't be mapped, for the clerk to read.
import unicode
import ./application { Application }
import ./fence { Findings, Rule }
import ./geometry { Distance }
import ./lanes { LaneRule }
import ./mesh { Overlap }
import ./notices { Neighbor }
import ./snap/crowding { TooCoarse }
import ./snap/vanishing { Vanished }
import ./survey { Parcel }
import ./village { Village }
import ./walks { Contact }

fn parcel_name(parcel: Parcel) -> Text {
  match parcel.kind {
    :lot(_) => "lot {parcel.id}"
    :lane => "{parcel.id} (lane)"
  }
}

pub fn land_name(village: Village, land: u32?) -> Text {
  if land is some(parcel) { parcel_name(village.parcels[parcel]) } else { "unmapped land" }
}

pub fn overlap(parcels: [Parcel], found: Overlap) -> Text {
  Overlap { first, second, near } = found
  names = [first, second].sorted().map(parcel => parcel_name(parcels[parcel]))
  if first == second {
    "the outline of {names[0]} crosses itself near {near}"
  } else {
    "{names[0]} and {names[1]} overlap near {near}"
  }
}

pub fn vanished(parcels: [Parcel], land: Vanished, snap_distance: Distance) -> Text {
  name = parcel_name(parcels[land.parcel])
  subject = if land.part is some(part) { "part {part + 1} of {name}" } else { name }
  "{subject} has no area left with --snap {snap_distance}"
}

pub fn too_coarse(crowd: TooCoarse, snap_distance: Distance) -> Text {
  "--snap {snap_distance} is too coarse for the outlines near {crowd.near}"
}

pub fn summary(village: Village) -> List<Text> {
  lanes = village.parcels.count(parcel => parcel.kind is :lane)
  borders = village.map.border_count()
  counts = [
    (village.parcels.size - lanes).with_noun("lot", "lots"),
    lanes.with_noun("lane", "lanes"),
    village.owners.size.with_noun("owner", "owners"),
    borders.with_noun("border", "borders"),
  ]

  [
    counts.join(", "),
    "parentheses: {size_text(village.map.string_bits(), borders)}",
    "directories: {size_text(village.map.directory_bits(), borders)}",
  ]
}

fn size_text(bits: Int, borders: Int) -> Text {
  total = "{bits.with_commas()} bits"
  if borders == 0 {
    total
  } else {
    "{total}, {(F64(bits) / F64(borders)).to_fixed(2)} per border"
  }
}

pub fn walk(village: Village, parcel: u32) -> List<Text> {
  name = parcel_name(village.parcels[parcel])
  var lines = List<Text>()
  for boundary in walks.around(village, parcel) {
    lines.push(if boundary.is_hole { "Around a hole in {name}:" } else { "Around {name}:" })
    for contact in boundary.contacts {
      if contact_line(village, contact) is some(line) { lines.push(line) }
    }
  }

  lines
}

fn contact_line(village: Village, contact: Contact) -> Text? {
  match contact {
    :border(some(parcel), _) => "  border  {parcel_name(village.parcels[parcel])}"
    :border(none, _) => "  border  unmapped land"
    :corner(some(parcel)) => "  corner  {parcel_name(village.parcels[parcel])}"
    :corner(none) => none
  }
}

pub fn notice_list(
  village: Village,
  application: Application,
  rule: Rule,
  findings: Findings,
) -> List<Text> {
  list = findings.list
  var lines = application.lots.map(lot => fence_line(village, lot))
  sides = application.along.map(land => land_name(village, land))
  if not sides.is_empty() { lines.push("Along: {sides.join(", ")}") }

  lines.extend([
    if rule.counts_corners { "Corners: counted" } else { "Corners: not counted" },
    "Lanes: {lane_rule_text(rule.lanes)}",
    "",
    "Affected lots, clockwise: {list.affected.size}",
  ])

  rows = list.affected.map(listed => neighbor_row(village, listed))
  for row in unicode.format_table(rows, [:left, :left]).lines() { lines.push("  {row}") }

  lines.extend(["", "Notices: {list.by_owner.size}"])
  fenced_lots = application.lots_by_owner(village)
  for owner, lots in list.by_owner {
    remark = fenced_lots.get(owner).map(own => " (also owns {lots_text(village, own)})") else ""
    lines.push("  {notice(village, owner, lots)}{remark}")
  }

  checks = check_lines(village, application, findings)
  if not checks.is_empty() { lines.push("") }
  lines.append(checks)

  lines
}

fn fence_line(village: Village, lot: u32) -> Text {
  owner = village.owners[village.owner_of(lot)]
  "Fence on {parcel_name(village.parcels[lot])}, owned by {owner.name}"
}

pub fn check_lines(village: Village, application: Application, findings: Findings) -> List<Text> {
  warnings(village, application, findings).map(warning => "Check by hand: {warning}")
}

fn warnings(village: Village, application: Application, findings: Findings) -> List<Text> {
  (subject, verb) = if application.lots.size == 1 and application.along.is_empty() {
    (parcel_name(village.parcels[application.lots.key_at(0)]), "also borders")
  } else {
    ("the fence", "runs along")
  }

  var lines = List<Text>()
  if findings.borders_unmapped_land { lines.push("{subject} {verb} land that isn't on the map.") }
  if findings.has_unmapped_corner {
    lines.push("{subject} touches land that isn't on the map at a corner.")
  }

  for lane in findings.lanes_by_unmapped_land {
    lane_name = parcel_name(village.parcels[lane])
    lines.push("the lane rule reaches land beside {lane_name} that isn't on the map.")
  }

  for owner, lots in findings.doubtful_notices {
    name = village.owners[owner].name
    named = lots_text(village, lots.map(listed => listed.lot))
    lines.push("{name} has no address, so {named} may have different owners.")
  }

  lines
}

fn lane_rule_text(rule: LaneRule) -> Text {
  match rule {
    :stop => "not crossed"
    :within(distance) => "frontages within {distance.text().without_trailing_zeros()}"
    :whole => "every lot on the same lane"
  }
}

fn neighbor_row(village: Village, listed: Neighbor) -> List<Text> {
  [parcel_name(village.parcels[listed.lot]), listed.reason.text]
}

fn notice(village: Village, owner: u32, lots: [Neighbor]) -> Text {
  survey.Owner { name, address } = village.owners[owner]
  addressee = if address.is_empty() { name } else { "{name}, {address}" }
  "{addressee}: {lots_text(village, lots.map(listed => listed.lot))}"
}

fn lots_text(village: Village, lots: [u32]) -> Text {
  noun = if lots.size == 1 { "lot" } else { "lots" }
  "{noun} {ids_text(village, lots)}"
}

pub fn ids_text(village: Village, lots: [u32]) -> Text {
  lots.map(lot => village.parcels[lot].id).join(", ")
}
