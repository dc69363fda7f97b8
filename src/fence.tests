import random
import ./cells {
  Cell, cells_of, fenced_edges, joined_lanes, lanes_between_lots, lanes_from_fence, on_lanes,
  reason_between_lots, reason_from_fence, squared_distance,
}
import ./geometry { Distance, Thousandths }
import ./grids { Grid, parcels_of, random_grid, random_lots }
import ./report
import ./sketches { Sketch, arc, between, with_more_points }
import ./streets { Street, rough_street }
import ./tables { Line, Row, parcel_with_id, polygon, turned, village_of }

// A fence on some lots, along the named sides, or with none along them all. A dot is unmapped land.
fn fence_on(village: Village, lots: Str, sides: Str = "") -> Application {
  Application(
    parcels_of(village, lots),
    sides.char_list().map(label => parcel_with_id(village, "{label}")),
  )
}

// The lots that such a fence affects, in order, each by its label and with its reason.
fn listed(village: Village, rule: Rule, lots: Str = "x", sides: Str = "") -> List<(Char, Reason)> {
  affected = find_neighbors(village, fence_on(village, lots, sides), rule).list.affected
  affected.map(it => (Char(village.parcels[it.lot].id[0]), it.reason))
}

// Writes just a list's labels.
fn spelled(list: [(Char, Reason)]) -> Text { list.map(((label, _)) => "{label}").join("") }

// Writes each label in parentheses for a corner, and in brackets for a lane.
fn with_reasons(list: [(Char, Reason)]) -> Text {
  words = list.map(((label, reason)) => match reason {
    :border => "{label}"
    :corner => "({label})"
    :lane => "[{label}]"
  })

  words.join(" ")
}

const corners = Rule { counts_corners: true }
const whole_lane = Rule { lanes: :whole }

fn across(distance: Distance) -> Rule { Rule { lanes: :within(distance) } }

test "lots along a street come clockwise, however it's turned" (angle: u8) {
  street = Grid { rows: ["abcdefg", "1111111", "1111111", "mlkxjih"] }.village(F64(angle))
  expect spelled(listed(street, Rule {})) == "jk"
  expect spelled(listed(street, across(19.9))) == "lijk"
  expect spelled(listed(street, across(20))) == "lmcdehijk"
  expect spelled(listed(street, whole_lane)) == "lmabcdefghijk"
}

test "lots beyond a lane that bends come clockwise" (angle: u8) {
  village = Grid { rows: [".abc.", "1111d", "hxx1e", ".xx1f", ".gg1."] }.village(F64(angle))
  expect spelled(listed(village, across(10))) == "abcdefgh"
}

test "lots beyond a lane in a hole come clockwise" {
  grid = Grid { rows: ["xxxxxx", "x1111x", "x1ab1x", "x1dc1x", "x1111x", "xxxxxx"] }
  order = spelled(listed(grid.village(F64(each(0..7))), across(10)))
  expect order.size == 4 and "abcdabc".contains(order)
}

test "lots beyond a lane come clockwise in every hole, however many parts and holes there are" {
  extra_parts = ".x".repeat(each(0..3))
  rows: List<Text> = [
    "xxxxxxxxxxxxxxxx{extra_parts}",
    "x1111x2222x3333x",
    "x1ab1x2ef2x3ij3x",
    "x1dc1x2hg2x3lk3x",
    "x1111x2222x3333x",
    "xxxxxxxxxxxxxxxx",
  ]

  order = spelled(listed(Grid { rows }.village(F64(each(0..7))), whole_lane))
  expect order.size == 12
  for at in 0..12 by 4 { expect "abcdabc efghefg ijklijk".contains(order[at..at + 4]) }
}

test "lots at the same bearing come in the table's order, whichever is nearest" {
  labels = each("abc", "acb", "bac", "bca", "cab", "cba")
  in_line = labels.char_list().map(label => ".1{label}.") + [".1..", ".11."]
  expect spelled(listed(Grid { rows: in_line + ["xxxx"] }.village(), whole_lane)) == "abc"

  in_a_hole = Grid { rows: ["...."] + in_line }.framed("x")
  expect spelled(listed(in_a_hole.village(), whole_lane)) == "abc"
}

test "a lot that's on two of the fence's lanes is listed in the nearer one's place" (angle: u8) {
  rule = each(whole_lane, across(100))
  nearer_south = Grid { rows: ["....a", "11111", "wxe..", "22222", ".a..."] }
  nearer_north = Grid { rows: [".a...", "11111", "wxe..", "22222", "....a"] }
  expect spelled(listed(nearer_south.village(F64(angle)), rule)) == "eaw"
  expect spelled(listed(nearer_north.village(F64(angle)), rule)) == "aew"
}

test "a lot is placed by the fence's one lane, though it's nearer on a lane that joins" {
  rows: List<Text> = [".aaaaa.", ".2.b.a.", "1111111", ".x....."]
  angle = F64(each(0..7))
  village = Grid { rows }.village(angle)
  expect spelled(listed(village, across(100))) == "ab"
  expect spelled(listed(village, whole_lane)) == "ba"
  expect spelled(listed(Grid { rows: rows + ["333...."] }.village(angle), whole_lane)) == "ba"
}

test "a distance reaches over lanes that are joined, but not to one that's apart" {
  village = Grid { rows: ["a", "2", "1", "x", "b", "3", "c"] }.village()
  expect spelled(listed(village, across(100))) == "ab"
  expect spelled(listed(village, whole_lane)) == "b"
}

test "a distance reaches along a chain of lanes, and down every branch" {
  chain = Grid { rows: ["a", "4", "3", "2", "1", "x"] }
  branches = Grid { rows: ["a.b.c", "2.3.4", "11111", "..x.."] }
  expect spelled(listed(chain.village(), across(40))) == "a"
  expect spelled(listed(branches.village(), across(30))) == "abc"
}

const lane_width = Thousandths.units(1000 * streets.lane_width)

fn lists_across(village: Village, own: Size, other: Size) -> Bool {
  findings = find_neighbors(village, Application([u32(own)]), across(lane_width))
  findings.list.affected.any(listed => listed.lot == other)
}

test "the lane's width reaches every lot opposite, however rough the survey" (seed: Int) {
  Street { village, plots } = rough_street(seed, each(0.01, 0.1, 0.5))
  for own, here in plots {
    for other, there in plots {
      if here.is_north != there.is_north and here.west < there.east and there.west < here.east {
        expect lists_across(village, own, other)
      }
    }
  }
}

test "the lane's width reaches the lot opposite with no snapping, at any slant" (angle: u8) {
  rows = [("a", false, -1), ("b", false, 1), ("c", true, 0)].map(((id, is_lane, south)) => {
    (low, high) = (F64(south * streets.lane_width), F64((south + 1) * streets.lane_width))
    ring: Line = [(3.0, low), (3.0, high), (20.0, high), (20.0, low)]
    Row { id, is_lane, outline: polygon(turned(ring, F64(angle))) }
  })

  expect lists_across(village_of(rows, 0), 0, 1)
}

// The front of a lot that's 60 wide and 50 deep, with both of its corners rounded alike.
fn rounded_front(radius: F64, pieces: Size) -> Line {
  corner = arc(radius, pieces).map(((x, y)) => (60.0 - radius + x, y)) + [(60.0, 50.0)]
  corner.reversed().map(((x, y)) => (60.0 - x, y)) + corner
}

// Lots a and b face each other over lane 1, and are often mirror images, so that they'd both shrink
// from it alike. The lane may draw the same curves with other points.
test "the lane's width reaches the lot opposite, however their corners are drawn" {
  var rng = random.new(each(0..400)), outlines = List<(Char, Line)>(), lane: Line = []
  var radius = 0.0, pieces = 0
  snap_distance = each(Thousandths.units(250), Thousandths.units(1000))
  half_width = F64(lane_width.units) / F64(snap_distance.units) / 2.0
  for (id, way) in [('a', 1.0), ('b', -1.0)] {
    if id == 'a' or rng.below(3) == 0 {
      radius = between(edit rng, 0.5, 6.0)
      pieces = 1 + rng.below(16)
    }

    own = rounded_front(radius, pieces)
    front = if pieces == 1 { with_more_points(edit rng, own) } else { own }
    edge = if pieces < 4 or rng.below(2) == 0 {
      own
    } else {
      rounded_front(radius, 4 + rng.below(12))
    }

    outlines.push((id, front.map(((x, y)) => (way * (x - 30.0), way * (y + half_width)))))
    for (x, y) in [(-20.0, 50.0)] + edge + [(80.0, 50.0)] {
      lane.push((way * (x - 30.0), way * (y + half_width)))
    }
  }

  village = Sketch { outlines: outlines + [('1', lane)] }.village(edit rng, snap_distance)
  expect lists_across(village, 0, 1) and lists_across(village, 1, 0)
}

// Lots a, b and c face d, e and f over lane 1, which may have rough points at their corners too.
test "the lane's width reaches a narrow lot opposite, however rough their corners are" {
  var rng = random.new(each(0..300)), outlines = List<(Char, Line)>()
  var lane: Line = [], rough_corners: Line = []
  snap_distance = Thousandths.units(500)
  half_width = F64(lane_width.units) / F64(snap_distance.units) / 2.0
  ends = [-40.0, 0.0, between(edit rng, 4.01, 4.2), 40.0]
  for (ids, way) in [("abc", 1.0), ("def", -1.0)] {
    front = ends.map(x => (x, way * half_width))
    for at in 0..3 {
      backs: Line = [(ends[at + 1], way * 50.0), (ends[at], way * 50.0)]
      outlines.push((Char(ids[at]), backs + front[at..at + 2]))
    }

    rough_corners.extend(front[1..3])
    edge: Line = if rng.below(2) == 0 { front } else { [front[0], front[3]] }
    lane.extend(if way > 0.0 { edge } else { edge.reversed() })
  }

  plain = Sketch { outlines: outlines + [('1', lane)] }
  village = plain.roughened(edit rng, rough_corners, snap_distance).village(edit rng, snap_distance)
  expect lists_across(village, 1, 4) and lists_across(village, 4, 1)
}

// Lot a faces lot b over lane 1, and has unmapped land on both hands. Its front stops short of the
// lane by most of the snap distance, and there's another point just around each corner.
test "the lane's width reaches the lot opposite from a rough front that has no lot next door" {
  var rng = random.new(each(0..400))
  east = between(edit rng, 4.7, 30.0)
  front: Line = [(0.0, rng.float()), (0.0, 0.0), (east, 0.0), (east, rng.float())]
  rough = front.map(((x, y)) => {
    (x + between(edit rng, -0.3, 0.3), y + between(edit rng, 0.3, 0.95))
  })

  var outlines: List<(Char, Line)> = [('a', rough + [(east, 50.0), (0.0, 50.0)])]
  for (id, north, south) in [('1', 0.0, -20.0), ('b', -20.0, -40.0)] {
    outlines.push((id, [(-40.0, north), (40.0, north), (40.0, south), (-40.0, south)]))
  }

  expect lists_across(Sketch { outlines }.village(edit rng, 0.5), 0, 2)
}

// This plain version treats its two lots alike, so this also shows that every rule is mutual.
test "every lot's list matches a plain version, under every rule" (
  seed: Int,
  counts_corners: Bool,
  reach: u8,
  angle: u8,
  has_many_lanes: Bool,
) {
  grid = if has_many_lanes { random_grid(seed, 5, "abcd1234567..") } else { random_grid(seed, 5) }
  (village, cells) = (grid.village(F64(angle)), cells_of(grid))
  labels = village.parcels.map(parcel => Char(parcel.id[0]))
  lots = List.filled_by(labels.size, i => u32(i)).filter(i => not labels[i].is_digit())
  for lanes in [LaneRule.stop, :whole, :within(Thousandths.units(5000 * Int(reach % 8)))] {
    rule = Rule { counts_corners, lanes }
    for own in lots {
      expected = lots.filter(other => other != own).filter_map(other => {
        reason_between_lots(cells, labels[own], labels[other], rule).map(reason => (other, reason))
      })

      affected = find_neighbors(village, Application([own]), rule).list.affected
      expect affected.sorted_by(it => it.lot).map(it => (it.lot, it.reason)) == expected
    }
  }
}

test "lots are listed in the walk's order, each where it's first met for its reason" (
  seed: Int,
  counts_corners: Bool,
) {
  village = random_grid(seed, 6).village(1.0)
  for own in 0..u32(village.parcels.size) {
    if village.is_lane(own) { continue }

    contacts = walks.around(village, own).flat_map(boundary => boundary.contacts)
    reached = lanes.search(village, Application([own]), :whole).lots
    affected = find_neighbors(village, Application([own]), Rule {
      counts_corners,
      lanes: :whole,
    }).list.affected

    places = affected.filter_map(listed => contacts.find_where(contact => match listed.reason {
      :border => contact is :border(land, _) and land == listed.lot
      :corner => contact == :corner(listed.lot)
      :lane => contact is :border(_, side) and reached.get(side)?.has(listed.lot) == true
    }))

    expect places.size == affected.size and places.is_sorted()
  }
}

fn is_warned(take rows: List<Text>) -> Bool {
  village = Grid { rows }.village()
  find_neighbors(village, fence_on(village, "x"), Rule {}).borders_unmapped_land
}

test "unmapped land in a hole or by a second part gets a warning, but not at a corner" {
  expect is_warned(["aaaaa", "axxxa", "ax.xa", "axxxa", "aaaaa"])
  expect not is_warned(["aaaaa", "axxxa", "axbxa", "axxxa", "aaaaa"])
  expect is_warned(["aaaa", each("axax", "xaxa"), "aaaa"])
  expect not is_warned([".a.", "axa", ".a."])
}

test "a lot gets a warning exactly if one of its cells is beside an unmapped one" (seed: Int) {
  // A lot all around keeps the edge of the map from warning nearly everyone.
  grid = random_grid(seed, 5).framed("z")
  (village, cells) = (grid.village(), cells_of(grid))
  for lot, parcel in village.parcels {
    is_beside_a_gap = cells.filter(own => own.label == Char(parcel.id[0])).any(own => {
      cells.any(other => other.label == '.' and squared_distance(own, other) == 1)
    })

    expect find_neighbors(village, Application([u32(lot)]), Rule {}).borders_unmapped_land
      == (is_beside_a_gap or parcel.id == "z")
  }
}

fn unmapped_warnings(village: Village, lot: Size, rule: Rule) -> List<Text> {
  application = Application([u32(lot)])
  report.notice_list(village, application, rule, find_neighbors(village, application, rule))
    .filter(line => line.contains("isn't on the map"))
    .map(line => "{line.trim_prefix("Check by hand: ")}")
}

// Asks the plain version about the unmapped cells, as if they were one more lot.
fn plain_warnings(cells: [Cell], own: Char, rule: Rule) -> List<Text> {
  at_lot: List<Text> = match reason_between_lots(cells, own, '.', rule) {
    some(:border) => ["lot {own} also borders land that isn't on the map."]
    some(:corner) => ["lot {own} touches land that isn't on the map at a corner."]
    else => []
  }

  at_lot + lanes_between_lots(cells, own, '.', rule.lanes).map(lane => {
    "the lane rule reaches land beside {lane} (lane) that isn't on the map."
  })
}

test "a list warns of unmapped land exactly where the rule would reach a lot" (
  seed: Int,
  reach: u8,
  angle: u8,
) {
  grid = random_grid(seed, 5, each("abcdefAB12...", "abcd1234567..")).framed(".")
  (village, cells) = (grid.village(F64(angle)), cells_of(grid))
  for lanes in [LaneRule.stop, :whole, :within(Thousandths.units(5000 * Int(reach % 8)))] {
    for rule in [Rule { lanes }, Rule { counts_corners: true, lanes }] {
      for lot, parcel in village.parcels {
        if parcel.kind is :lane { continue }
        expect unmapped_warnings(village, lot, rule)
          == plain_warnings(cells, Char(parcel.id[0]), rule)
      }
    }
  }
}

test "a list with warnings is what it would be if the gaps were a lot, less that lot" (seed: Int) {
  grid = random_grid(seed, 5).framed(".")
  with_gaps = grid.village()
  filled = Grid { rows: grid.rows.map(row => row.replace(".", "z")) }.village()
  rule = Rule { counts_corners: true, lanes: each(LaneRule.stop, :whole, :within(10)) }
  for lot in 0..u32(with_gaps.parcels.size) {
    if with_gaps.is_lane(lot) { continue }

    // Lot z and its owner are last in the table.
    list = find_neighbors(with_gaps, Application([lot]), rule).list
    full = find_neighbors(filled, Application([lot]), rule).list
    expect list.affected == full.affected.filter(listed => listed.lot != with_gaps.parcels.size)
    expect list.by_owner.values()
      == full.by_owner.filter((owner, _) => owner != with_gaps.owners.size).values()
  }
}

fn every_rule(reach: u8) -> List<Rule> {
  lane_rules = [LaneRule.stop, :whole, :within(Thousandths.units(5000 * Int(reach % 8)))]
  lane_rules.flat_map(lanes => [Rule { lanes }, Rule { counts_corners: true, lanes }])
}

test "several lots list the same neighbors and reasons as one lot of their joint shape" (
  seed: Int,
  reach: u8,
  angle: u8,
) {
  grid = random_grid(seed, 6, each("abcdefAB12...", "abcdefg12345."))
  village = grid.village(F64(angle))
  labels = random_lots(village, seed)
  if labels.is_empty() { return }

  joint = grid.merged(labels).village(F64(angle))
  for rule in every_rule(reach) {
    expect listed(village, rule, labels).sorted_by(it => it.0)
      == listed(joint, rule, labels[..1]).sorted_by(it => it.0)
  }
}

test "lots beyond a lane come clockwise in a hole that several lots enclose" {
  rows: List<Text> = ["xxxyyy", "x1111y", "x1ab1y", "x1dc1y", "x1111z", "xxzzzz"]
  village = Grid { rows }.village(F64(each(0..7)))
  order = spelled(listed(village, across(10), "xyz"))
  expect order.size == 4 and "abcdabc".contains(order)
}

test "lots at the same bearing go in the table's order in a hole that several lots enclose" {
  rows: List<Text> = [
    "yyyyyy", "y....y", "y.1b.y", "y.1a.y", "y.1c.y", "y.1..y", "y.11.y", "xxxxxx",
  ]
  village = Grid { rows }.village(F64(each(0..4)) * F64(90).to_radians())
  expect spelled(listed(village, whole_lane, "xy")) == "abc"
}

test "the lot next door at a fence's end stands in the place of its own border" {
  (sides, expected) = each(
    ("d", "(b) (c) d (e) (f)"),
    ("h", "(b) (f) (g) h (a)"),
    ("b", "b (c) (d) (h) (a)"),
    ("bf", "b (c) (d) (e) f (g) (h) (a)"),
  )

  village = Grid { rows: ["abc", "hxd", "gfe"] }.village(F64(each(0..7)))
  expect with_reasons(listed(village, corners, "x", sides)) == expected
}

test "a lot stands where the fence meets it, and not at an unfenced border that's elsewhere" {
  village = Grid { rows: ["aaaaa", "fxxxb", "edacc"] }.village(F64(each(0..7)))
  expect with_reasons(listed(village, corners, "x", "d")) == "(a) d (e) (f)"
}

test "a fence in a hole meets its lots clockwise" {
  village = Grid { rows: ["xxxyy", "xabcy", "xfedy", "xxxyy"] }.village(F64(each(0..7)))
  expect with_reasons(listed(village, corners, "xy", "f")) == "(a) (e) f"
}

test "a fence that ends at a lane doesn't cross it" {
  rule = each(whole_lane, across(100))
  village = Grid { rows: ["abc", "111", "dxe"] }.village(F64(each(0..7)))
  expect with_reasons(listed(village, rule, "x", "e")) == "e"
}

test "a lot on an unfenced side is reached by the lane, unless a counted corner lists it" {
  (counts_corners, expected) = each((false, "[d] [a] [b] [c] [e]"), (true, "[a] [b] [c] (e) (d)"))
  village = Grid { rows: ["abc", "111", "dxe"] }.village(F64(each(0..7)))
  expect with_reasons(listed(village, Rule { counts_corners, lanes: :whole }, "x", "1")) == expected
}

test "a lot over two lanes is placed by the fenced one, though the other is nearer" {
  village = Grid { rows: ["....a", "11111", "wxe..", "22222", ".a..."] }.village(F64(each(0..7)))
  expect with_reasons(listed(village, whole_lane, "x", "1e")) == "[w] [a] e"
}

// Some lots of a random village, and the labels of all that they border, shuffled.
data Site { village: Village, cells: List<Cell>, lots: Text, sides: Text }

fn random_site(seed: Int, angle: u8) -> Site {
  var rng = random.new(seed)
  choices = if rng.below(2) == 0 { "abcdefAB12..." } else { "abcdefg12345." }
  grid = random_grid(seed, 5, choices).framed(".")
  (village, cells) = (grid.village(F64(angle)), cells_of(grid))
  lots = random_lots(village, seed)
  var sides = Set.of(fenced_edges(cells, lots, "").map(((_, beyond)) => "{beyond.label}")).keys()
  rng.shuffle(edit sides)
  Site { village, cells, lots, sides: sides.join("") }
}

test "a fence's list and its warnings match a plain version, whichever sides are named" (
  seed: Int,
  reach: u8,
  angle: u8,
) {
  Site { village, cells, lots, sides } = random_site(seed, angle)
  labels = village.parcels.map(parcel => Char(parcel.id[0]))
  others = labels.filter(label => not label.is_digit() and not lots.char_list().has(label))
  for count in 0..=min(sides.size, 3) {
    fence = fenced_edges(cells, lots, sides[..count])
    for rule in every_rule(reach) {
      expect listed(village, rule, lots, sides[..count]).sorted_by(it => it.0) == others.filter_map(
        other => reason_from_fence(cells, fence, other, rule).map(it => (other, it))
      )

      findings = find_neighbors(village, fence_on(village, lots, sides[..count]), rule)
      unmapped = reason_from_fence(cells, fence, '.', rule)
      expect findings.borders_unmapped_land == (unmapped == :border)
      expect findings.has_unmapped_corner == (unmapped == :corner)
      expect findings.lanes_by_unmapped_land.map(lane => labels[lane])
        == lanes_from_fence(cells, on_lanes(fence), '.', rule.lanes)
    }
  }
}

test "fencing another side never takes a lot off the list" (seed: Int, reach: u8, angle: u8) {
  Site { village, lots, sides, .. } = random_site(seed, angle)
  for rule in every_rule(reach) {
    for count in 1..sides.size {
      more = listed(village, rule, lots, sides[..count + 1]).map(it => it.0)
      expect listed(village, rule, lots, sides[..count]).all(it => more.has(it.0))
    }
  }
}

test "naming every side gives the same list as naming none" (seed: Int, reach: u8, angle: u8) {
  Site { village, lots, sides, .. } = random_site(seed, angle)
  for rule in every_rule(reach) {
    expect find_neighbors(village, fence_on(village, lots, sides), rule)
      == find_neighbors(village, fence_on(village, lots), rule)
  }
}

test "where a fence's lanes join, the whole lanes' lots go in the order that a distance gives" (
  seed: Int,
  angle: u8,
) {
  Site { village, cells, lots, sides } = random_site(seed, angle)
  for count in 0..=sides.size {
    lanes = on_lanes(fenced_edges(cells, lots, sides[..count]))
    labels = Set.of(lanes.map(((_, lane)) => lane.label))
    if labels.size < 2 or not labels.all(it => joined_lanes(cells, it).has(labels.key_at(0))) {
      continue
    }

    whole = listed(village, whole_lane, lots, sides[..count])
    by_distance = listed(village, across(1000), lots, sides[..count])
    expect whole == by_distance.filter(it => whole.has(it))
  }
}

// Goes both ways from each fenced border, as far as the next border.
fn plain_meetings(contacts: [Contact], sides: [u32?]) -> List<(u32?, Reason)> {
  var met = List<(u32?, Reason)?>.filled(contacts.size, none)
  for start, contact in contacts {
    if not (contact is :border(fenced, _) and sides.has(fenced)) { continue }

    for direction in [1, -1] {
      for steps in 1..=contacts.size {
        at = (start + direction * steps).floor_mod(contacts.size)
        (:border(land, _) | :corner(land)) = contacts[at]
        met[at] = (land, :corner)
        if contacts[at] is :border(_, _) { break }
      }
    }
  }

  for at, contact in contacts {
    if contact is :border(land, _) and sides.has(land) { met[at] = (land, :border) }
  }

  met.filter_map(it => it)
}

test "lots come in the order of the whole walk, each where the fence first meets it" (
  seed: Int,
  angle: u8,
) {
  Site { village, lots, sides, .. } = random_site(seed, angle)
  for count in 1..=sides.size {
    application = fence_on(village, lots, sides[..count])
    met = walks.around_lots(village, application.lots)
      .flat_map(boundary => plain_meetings(boundary.contacts, application.along.keys()))

    affected = find_neighbors(village, application, corners).list.affected
    places = affected.filter_map(
      it => met.find_where(((land, reason)) => land == it.lot and reason == it.reason)
    )
    expect places.size == affected.size and places.is_sorted()
  }
}

// Lot a is as near to x as to y. Where the bits begin the lane's ring depends on the turn.
test "a frontage runs on from one of the lots to the next, as it would on one lot" {
  grid = Grid { rows: [".wwwwwwwwww", ".w..b11111w", ".w.aaaaa.1w", ".w11111111w", "xxxxyywwwww"] }
  village = grid.village(F64(each(0..4)) * F64(90).to_radians())
  expect spelled(listed(village, whole_lane, "xy")) == "abw"
}
