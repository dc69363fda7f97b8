// These tests run the real main on a simulated machine.
import codec
import random
import server/scenarios {
  CommandResult, check_all_or_nothing, check_concurrent, read_file, read_file_bytes, run_command,
  write_file,
}
import ./tables { Line, Row, header, multipolygon, rectangle, table_of, turned }

const upton: Str = embed "../examples/upton.csv"

// Runs a test's commands on a machine that has a table in lots.csv, and no map yet.
fn with_table(table: Str, scene: fn()) {
  scenarios.run(main, autostart: false, files: [("lots.csv", table)], scene)
}

fn build_map(options: Str = "") -> CommandResult { run_command("build lots.csv -o map {options}") }

// The same, once the table's village is in `map`.
fn with_map(table: Str, scene: fn()) {
  with_table(table, () => {
    expect build_map().exit_code == 0
    scene()
  })
}

fn printed(text: Str) -> CommandResult { CommandResult { stdout: "{text}\n" } }

fn refused(message: Str) -> CommandResult {
  CommandResult { exit_code: 1, stderr: "lotmap: {message}\n" }
}

// Builds the example with one more lot.
fn build_with(ring: Str, options: Str = "") -> CommandResult {
  write_file("more.csv", "{upton}13,lot,Jo,,\"POLYGON (({ring}))\"\n")
  run_command("build more.csv -o map {options}")
}

test "a map takes four bits for each border, and four for each island" with scenarios {
  with_table(upton, () => {
    summary = """
      12 lots, 1 lane, 10 owners, 32 borders
      parentheses: 136 bits, 4.25 per border
      directories: 544 bits, 17.00 per border
      """
    expect build_map() == printed(summary)
    expect run_command("info map") == printed(summary)
    expect run_command("info map --parens").stdout.lines()[3].size == 68

    write_file("empty.csv", header)
    expect run_command("build empty.csv -o map").stdout.lines()[1] == "parentheses: 0 bits"
  })
}

test "a table that's refused leaves the old map alone" with scenarios {
  with_map(upton, () => {
    before = run_command("info map")
    expect build_with("1 1, 2 1, 1 2, 1 1") == refused("lot 5 and lot 13 overlap near (1 1)")
    expect build_with("200 0, 206 6, 206 3, 200 9, 200 0")
      == refused("the outline of lot 13 crosses itself near (204.5 4.5)")
    expect build_with("200 0, 210 0, 205 0.004, 200 0")
      == refused("lot 13 has no area left with --snap 0.010")
    expect build_with(List.filled_by(30, y => "200 {y}, ").join("") + "230 0, 200 0", "--snap 1")
      == refused("--snap 1.000 is too coarse for the outlines near (200 11)")
    expect build_with("0 0, 1 1")
      == refused("more.csv: line 15: outline, character 10: a ring has to end where it starts")
    expect run_command("info map") == before
  })
}

test "a wider snap accepts a sloppier survey" with scenarios {
  with_table(upton, () => {
    ring = "119.9 0, 119.9 30, 150 0, 119.9 0"
    expect build_with(ring).exit_code == 1
    expect build_with(ring, "--snap 0.1").exit_code == 0
    expect build_with(ring, "--snap -1").exit_code == 2
  })
}

test "files that are missing or mixed up" with scenarios {
  with_table(upton, () => {
    expect run_command("build lots.csv -o ./lots.csv")
      == refused("the map would overwrite lots.csv")
    expect read_file("lots.csv") == upton
    expect run_command("info lots.csv")
      == refused("lots.csv: this isn't a map. Make one with `lotmap build`")
    expect run_command("info x")
      == CommandResult { exit_code: 2, stderr: "lotmap: \"x\": no such file or folder\n" }
  })
}

test "whatever fails, the map is the old one or the new one" with scenarios {
  with_map(upton, () => {
    write_file("empty.csv", header)
    check_all_or_nothing("build empty.csv -o map", reads: ["info map"])
  })
}

test "two commands at once act as if one ran after the other" with scenarios {
  other = each("info map", "build lots.csv -o map")
  with_map(upton, () => {
    write_file("empty.csv", header)
    check_concurrent("build empty.csv -o map", other)
  })
}

test "a walk names each border and corner" with scenarios {
  with_map(upton, () => {
    expected = """
      Around lot 11:
        border  lot 7
        border  unmapped land
        border  lot 10
        corner  lot 6
      Around a hole in lot 11:
        border  lot 12
      Around lot 2:
        border  Mill Lane (lane)
        border  lot 1
        border  unmapped land
        border  lot 3
      """
    expect run_command("walk map 11 2") == printed(expected)
    expect run_command("walk map").stdout.count("Around") == 14
    expect run_command("walk map 2 99") == refused("nothing on the map has the id 99")
  })
}

test "a name can't control the terminal" with scenarios {
  with_map(upton.replace("Mill Lane", "\u{1b}[2J"), () => {
    walked = run_command("walk map 2").stdout
    expect walked.contains("[2J (lane)") and not walked.contains("\u{1b}")
  })
}

test "with no rule, only lots that share a border are listed" with scenarios {
  with_map(upton, () => {
    expected = """
      Fence on lot 11, owned by Gita Shah
      Corners: not counted
      Lanes: not crossed

      Affected lots, clockwise: 3
        lot 7   shares a border
        lot 10  shares a border
        lot 12  shares a border

      Notices: 3
        Gita Shah, 6 Mill Lane: lot 7 (also owns lot 11)
        Ines Costa, The Old Forge: lot 10
        Upton Water Board, PO Box 9: lot 12

      Check by hand: lot 11 also borders land that isn't on the map.
      """
    expect run_command("notices map 11") == printed(expected)
  })
}

test "an owner of a side and a corner gets one notice for both" with scenarios {
  with_map(upton, () => {
    expected = """
      Fence on lot 6, owned by Finn Doyle
      Corners: counted
      Lanes: not crossed

      Affected lots, clockwise: 6
        lot 7   shares a border
        lot 11  touches at a corner
        lot 10  shares a border
        lot 9   shares a border
        lot 8   touches at a corner
        lot 5   shares a border

      Notices: 4
        Gita Shah, 6 Mill Lane: lots 7, 11
        Ines Costa, The Old Forge: lot 10
        Elsa Marsh, 2 Mill Lane: lots 9, 5
        Hugo Brandt, Orchard House: lot 8
      """
    expect run_command("notices map 6 --corners") == printed(expected)
  })
}

test "a fence has to be on a lot" with scenarios {
  with_map(upton, () => {
    expect run_command("notices map 99") == refused("nothing on the map has the id 99")
    expect run_command("notices map 'Mill Lane'") == refused("Mill Lane is a lane, not a lot")
  })
}

test "the clerk chooses one rule about lanes" with scenarios {
  with_map(upton, () => {
    expected = """
      Fence on lot 6, owned by Finn Doyle
      Corners: not counted
      Lanes: frontages within 10

      Affected lots, clockwise: 6
        lot 2   is across or along a lane
        lot 3   is across or along a lane
        lot 7   shares a border
        lot 10  shares a border
        lot 9   shares a border
        lot 5   shares a border

      Notices: 5
        Ben Okafor, 3 Mill Lane: lot 2
        Cora Lind, 5 Mill Lane: lot 3
        Gita Shah, 6 Mill Lane: lot 7
        Ines Costa, The Old Forge: lot 10
        Elsa Marsh, 2 Mill Lane: lots 9, 5
      """
    expect run_command("notices map 6 --across 10") == printed(expected)
    expect run_command("notices map 6 --whole-lane").stdout.contains("clockwise: 8\n")
    expect run_command("notices map 6 --whole-lane --across 10").exit_code == 2
    expect run_command("notices map 6 --across -1").exit_code == 2
  })
}

// Lot 2 is opposite lot 6, and the lane is 10 wide.
test "--across allows for snapping and rounding at both frontages, and no more" with scenarios {
  (snap_distance, enough, too_little) =
    each(("0", "9.998", "9.997"), ("0.01", "9.978", "9.977"), ("0.5", "8.998", "8.997"))
  with_table(upton, () => {
    expect build_map("--snap {snap_distance}").exit_code == 0
    expect run_command("notices map 6 --across {enough}").stdout.contains("clockwise: 6\n  lot 2 ")
    expect run_command("notices map 6 --across {too_little}").stdout.contains("clockwise: 4\n")
  })
}

test "lots across a footpath come clockwise, however narrow it is" with scenarios {
  far_side = each("30.05", "30.9", "31", "31.5")
  table = upton.replace(" 40,", " {far_side},").replace(" 40)", " {far_side})")
  with_map(table, () => {
    rows = run_command("notices map 6 --whole-lane").stdout.lines()[5..9]
    expect rows.map(row => row.words().list()[1]) == ["1", "2", "3", "4"]
  })
}

// The lane's north side is straight, at 10. The fronts of lots 2 and 3 miss it in opposite ways.
test "a lot within the snap distance of a lane is on it, wherever the next lot is" with scenarios {
  (second, third) = each(("9.995", "10.008"), ("10.005", "9.992"))
  street = header + """
    Elm St,lane,,,"POLYGON ((0 0, 100 0, 100 10, 0 10, 0 0))"
    1,lot,Al,,"POLYGON ((0 0, 100 0, 100 -30, 0 -30, 0 0))"
    2,lot,Bo,,"POLYGON ((20 {second}, 40 {second}, 30 40, 20 {second}))"
    3,lot,Cy,,"POLYGON ((50 {third}, 60 {third}, 55 40, 50 {third}))"
    """
  with_table(street, () => {
    expect build_map().stderr == ""
    expect run_command("notices map 1 --whole-lane").stdout.contains("  Bo: lot 2\n  Cy: lot 3\n")
  })
}

// The lane is 10 wide, and both lots stop 0.006 short of it.
test "the lane's width reaches the lot opposite, if both lots touch the lane" with scenarios {
  street = header + """
    Elm St,lane,,,"POLYGON ((0 0, 100 0, 100 10, 0 10, 0 0))"
    1,lot,Al,,"POLYGON ((20 -0.006, 40 -0.006, 30 -30, 20 -0.006))"
    2,lot,Bo,,"POLYGON ((20 10.006, 40 10.006, 30 40, 20 10.006))"
    """
  with_table(street, () => {
    expect build_map().stderr == ""
    expect run_command("notices map 1 --across 10").stdout.contains("  Bo: lot 2\n")
  })
}

// Lot 4 stops 0.02 short of Elm, and lot 6 stops 0.02 short of lot 2's corner.
const elm = header + """
  Elm,lane,,,"POLYGON ((0 30, 60 30, 60 40, 0 40, 0 30))"
  Ash,lane,,,"POLYGON ((60 -30, 70 -30, 70 70, 60 70, 60 -30))"
  1,lot,John Smith,,"POLYGON ((0 0, 20 0, 20 30, 0 30, 0 0))"
  2,lot,Bo Lind,2 Elm,"POLYGON ((20 0, 40 0, 40 30, 20 30, 20 0))"
  3,lot,John Smith,,"POLYGON ((40 0, 60 0, 60 30, 40 30, 40 0))"
  4,lot,Di Rao,4 Elm,"POLYGON ((0 40.02, 60 40.02, 60 70, 0 70, 0 40.02))"
  5,lot,Eva Marsh,Mill House,"POLYGON ((20 -30, 40 -30, 40 0, 20 0, 20 -30))"
  6,lot,Finn Doyle,6 Ash,"POLYGON ((40.02 -30, 60 -30, 60 -0.02, 40.02 -0.02, 40.02 -30))"
  7,lot,Gita Shah,The Forge,"POLYGON ((0 -30, 20 -30, 20 0, 0 0, 0 -30))"
  """

test "a table with gaps is accepted" with scenarios {
  with_table(elm, () => {
    summary = """
      7 lots, 2 lanes, 6 owners, 22 borders
      parentheses: 92 bits, 4.18 per border
      directories: 544 bits, 24.73 per border
      """
    expect build_map() == printed(summary)
  })
}

test "a gap at a corner gets a warning if corners count" with scenarios {
  with_map(elm, () => {
    warning = "\n\nCheck by hand: lot 2 touches land that isn't on the map at a corner.\n"
    expect run_command("notices map 2 --corners").stdout.contains(warning)
    expect not run_command("notices map 2").stdout.contains("on the map")
  })
}

test "a walk names only the corners that are mapped" with scenarios {
  with_map(elm, () => {
    expected = """
      Around lot 2:
        border  Elm (lane)
        border  lot 3
        border  lot 5
        corner  lot 7
        border  lot 1
      """
    expect run_command("walk map 2") == printed(expected)
  })
}

test "a gap over a lane gets a warning if the lane rule reaches it" with scenarios {
  with_map(elm, () => {
    warning = "Check by hand: the lane rule reaches land beside Elm (lane) that isn't on the map."
    expect run_command("notices map 2 --across 10").stdout.contains(warning)
    expect run_command("notices map 2 --across 9.978").stdout.contains(warning)
    expect not run_command("notices map 2 --across 9.977").stdout.contains("on the map")
  })
}

test "each lane gets its warning, in the table's order, after the lot's own" with scenarios {
  with_map(elm, () => {
    expected = """
      Fence on lot 3, owned by John Smith
      Corners: not counted
      Lanes: every lot on the same lane

      Affected lots, clockwise: 4
        lot 1  is across or along a lane
        lot 4  is across or along a lane
        lot 6  is across or along a lane
        lot 2  shares a border

      Notices: 4
        John Smith: lot 1 (also owns lot 3)
        Di Rao, 4 Elm: lot 4
        Finn Doyle, 6 Ash: lot 6
        Bo Lind, 2 Elm: lot 2

      Check by hand: lot 3 also borders land that isn't on the map.
      Check by hand: the lane rule reaches land beside Elm (lane) that isn't on the map.
      Check by hand: the lane rule reaches land beside Ash (lane) that isn't on the map.
      """
    expect run_command("notices map 3 --whole-lane") == printed(expected)
  })
}

test "a notice with no address and several lots gets a warning, after the others" with scenarios {
  with_map(elm, () => {
    alone = """
      Fence on lot 2, owned by Bo Lind
      Corners: not counted
      Lanes: frontages within 9

      Affected lots, clockwise: 3
        lot 3  shares a border
        lot 5  shares a border
        lot 1  shares a border

      Notices: 2
        John Smith: lots 3, 1
        Eva Marsh, Mill House: lot 5

      Check by hand: John Smith has no address, so lots 3, 1 may have different owners.
      """
    expect run_command("notices map 2 --across 9") == printed(alone)

    with_others = """
      Fence on lot 2, owned by Bo Lind
      Corners: counted
      Lanes: frontages within 10

      Affected lots, clockwise: 4
        lot 3  shares a border
        lot 5  shares a border
        lot 7  touches at a corner
        lot 1  shares a border

      Notices: 3
        John Smith: lots 3, 1
        Eva Marsh, Mill House: lot 5
        Gita Shah, The Forge: lot 7

      Check by hand: lot 2 touches land that isn't on the map at a corner.
      Check by hand: the lane rule reaches land beside Elm (lane) that isn't on the map.
      Check by hand: John Smith has no address, so lots 3, 1 may have different owners.
      """
    expect run_command("notices map 2 --corners --across 10") == printed(with_others)
  })
}

// Lot 2's first part is a strip 0.4 wide, between lots 1 and 3.
const strip = header + """
  1,lot,Ann Finch,1 Elm,"POLYGON ((0 0, 20 0, 20 30, 0 30, 0 0))"
  2,lot,Bo Lind,2 Elm,"MULTIPOLYGON (((20 0, 20.4 0, 20.4 30, 20 30, 20 0)), ((100 0, 120 0, 120 30, 100 30, 100 0)))"
  3,lot,Cy Brandt,3 Elm,"POLYGON ((20.4 0, 40 0, 40 30, 20.4 30, 20.4 0))"
  """

test "a table is refused if snapping would drop one part of a lot" with scenarios {
  with_map(strip, () => {
    expect run_command("notices map 1").stdout.contains("  Bo Lind, 2 Elm: lot 2\n")
    expect run_command("build lots.csv -o strip.map --snap 0.5")
      == refused("part 1 of lot 2 has no area left with --snap 0.500")
    expect read_file_bytes("strip.map") is none
  })
}

// Returns a strip, a square or a hollow frame of a given thickness, and where its east side is.
fn random_part(edit rng: random.Rng, west: F64, thickness: F64) -> (List<Line>, F64) {
  if rng.below(3) > 0 {
    (east, north) = (west + thickness, if rng.below(2) == 0 { 30.0 } else { thickness })
    return ([rectangle(west, 0.0, east, north)], east)
  }

  east = west + 30.0
  hole = rectangle(west + thickness, thickness, east - thickness, 30.0 - thickness)
  ([rectangle(west, 0.0, east, 30.0), hole], east)
}

// Each part adjoins the one before it, of its own row or the last, or else stands apart.
test "a table is refused exactly if a part is too thin, and the first is named" {
  var rng = random.new(each(0..150)), rows = List<Row>(), west = 0.0, lost = List<Text>()
  snap_distance: Distance = each(0.01, 0.5)
  (scale, angle) = (F64(snap_distance.units) / 1000.0, F64(rng.below(4)))
  for id in 0..3 {
    is_lane = rng.below(3) == 0
    name = if is_lane { "{id} (lane)" } else { "lot {id}" }
    are_thin = List.filled_by(1 + rng.below(4), _ => rng.below(5) == 0)
    var parts = List<List<Line>>()
    for is_thin in are_thin {
      thickness = scale * if is_thin { 0.3 + 0.5 * rng.float() } else { 1.5 + 20.0 * rng.float() }
      (rings, east) = random_part(edit rng, west, thickness)
      parts.push(rings.map(ring => turned(ring, angle)))
      west = if rng.below(3) == 0 { east + 10.0 } else { east }
    }

    rows.push(Row { id: "{id}", is_lane, outline: multipolygon(parts) })
    if are_thin.find(true) is some(index) {
      lost.push(if are_thin.has(false) { "part {index + 1} of {name}" } else { name })
    }
  }

  expect refusal_of(table_of(rows), snap_distance)
    == lost.first().map(name => "{name} has no area left with --snap {snap_distance}")
}

fn refusal_of(table: Str, snap_distance: Distance) -> Text? {
  surveyed = survey.parse(table)
  _ = map_out(surveyed, snap_distance) catch e { return e.message }
  none
}

// A map of one lot, in the first format.
const older_map = "TE9UTUFQMQrIBprhhnhSOl4sZVmGOapjxaECOQXfMEBCQWwKYKECUDvY"
  + "XcGZKQBBMWLgAINeWVfq3fuCPfb8+kEDBII99vz6QACCPfb8+kEPBA=="

test "an older map is refused, and the clerk is told to build it again" with scenarios {
  with_table(header, () => {
    write_file("map", codec.from_base64(older_map) else panic("it's base64"))
    expect run_command("notices map 1")
      == refused("map: the map is from an older version of lotmap. Build it again")
  })
}

// Close is in lot 1's second hole. Lots 7, 6 and 8 have their fronts straight ahead of lot 5.
const order = header + """
  Close,lane,,,"POLYGON ((100 20, 160 20, 160 30, 100 30, 100 20))"
  1,lot,Ann Finch,Home Farm,"POLYGON ((0 0, 200 0, 200 100, 0 100, 0 0), (10 10, 20 10, 20 20, 10 20, 10 10), (100 20, 160 20, 160 80, 100 80, 100 20))"
  2,lot,Bo Lind,2 Close,"POLYGON ((100 30, 115 30, 115 60, 145 60, 145 30, 160 30, 160 80, 100 80, 100 30))"
  3,lot,Cy Brandt,3 Close,"POLYGON ((115 30, 130 30, 130 60, 115 60, 115 30))"
  4,lot,Di Rao,4 Close,"POLYGON ((130 30, 145 30, 145 60, 130 60, 130 30))"
  Row,lane,,,"POLYGON ((300 0, 320 0, 320 10, 310 10, 310 65, 300 65, 300 0))"
  5,lot,Eva Marsh,5 Row,"POLYGON ((300 -30, 320 -30, 320 0, 300 0, 300 -30))"
  7,lot,Gita Shah,7 Row,"POLYGON ((310 35, 330 35, 330 50, 310 50, 310 35))"
  6,lot,Finn Doyle,6 Row,"POLYGON ((310 20, 330 20, 330 35, 310 35, 310 20))"
  8,lot,Hugo Costa,8 Row,"POLYGON ((310 50, 330 50, 330 65, 310 65, 310 50))"
  """

test "lots over a lane in a second hole go clockwise around it" with scenarios {
  with_table(order, () => {
    summary = """
      8 lots, 2 lanes, 8 owners, 23 borders
      parentheses: 108 bits, 4.70 per border
      directories: 544 bits, 23.65 per border
      """
    expect build_map() == printed(summary)

    expected = """
      Fence on lot 1, owned by Ann Finch
      Corners: not counted
      Lanes: every lot on the same lane

      Affected lots, clockwise: 3
        lot 4  is across or along a lane
        lot 3  is across or along a lane
        lot 2  shares a border

      Notices: 3
        Di Rao, 4 Close: lot 4
        Cy Brandt, 3 Close: lot 3
        Bo Lind, 2 Close: lot 2

      Check by hand: lot 1 also borders land that isn't on the map.
      """
    expect run_command("notices map 1 --whole-lane") == printed(expected)
  })
}

test "lots at the same bearing go in the table's order, and not by id or distance" with scenarios {
  with_map(order, () => {
    expected = """
      Fence on lot 5, owned by Eva Marsh
      Corners: not counted
      Lanes: every lot on the same lane

      Affected lots, clockwise: 3
        lot 7  is across or along a lane
        lot 6  is across or along a lane
        lot 8  is across or along a lane

      Notices: 3
        Gita Shah, 7 Row: lot 7
        Finn Doyle, 6 Row: lot 6
        Hugo Costa, 8 Row: lot 8

      Check by hand: lot 5 also borders land that isn't on the map.
      Check by hand: the lane rule reaches land beside Row (lane) that isn't on the map.
      """
    expect run_command("notices map 5 --whole-lane") == printed(expected)
  })
}

// Lots 1 to 3 are north of Elm, and 4 to 7 south of it, with 8 to 10 behind them. Lots 11 and 12
// enclose 13 to 15.
const green = header + """
  Elm,lane,,,"POLYGON ((0 30, 120 30, 120 40, 0 40, 0 30))"
  1,lot,Ann Finch,1 Elm,"POLYGON ((0 40, 40 40, 40 70, 0 70, 0 40))"
  2,lot,Bo Lind,2 Elm,"POLYGON ((40 40, 80 40, 80 70, 40 70, 40 40))"
  3,lot,Cy Brandt,3 Elm,"POLYGON ((80 40, 120 40, 120 70, 80 70, 80 40))"
  4,lot,Di Rao,4 Elm,"POLYGON ((0 0, 30 0, 30 30, 0 30, 0 0))"
  5,lot,Eva Marsh,5 Elm,"POLYGON ((30 0, 60 0, 60 30, 30 30, 30 0))"
  6,lot,Eva Marsh,5 Elm,"POLYGON ((60 0, 90 0, 90 30, 60 30, 60 0))"
  7,lot,Gita Shah,7 Elm,"POLYGON ((90 0, 120 0, 120 30, 90 30, 90 0))"
  8,lot,Gita Shah,7 Elm,"POLYGON ((0 -30, 30 -30, 30 0, 0 0, 0 -30))"
  9,lot,Eva Marsh,5 Elm,"POLYGON ((30 -30, 75 -30, 75 0, 30 0, 30 -30))"
  10,lot,Hugo Costa,The Forge,"POLYGON ((75 -30, 120 -30, 120 0, 75 0, 75 -30))"
  11,lot,Ivo Nash,West Farm,"POLYGON ((0 -30, 60 -30, 60 -50, 30 -50, 30 -70, 60 -70, 60 -90, 0 -90, 0 -30))"
  12,lot,Jo Pike,East Farm,"POLYGON ((120 -30, 60 -30, 60 -50, 90 -50, 90 -70, 60 -70, 60 -90, 120 -90, 120 -30))"
  13,lot,Kit Orr,The Barn,"POLYGON ((30 -70, 60 -70, 60 -50, 30 -50, 30 -70))"
  14,lot,Jo Pike,East Farm,"POLYGON ((60 -70, 90 -70, 90 -60, 60 -60, 60 -70))"
  15,lot,Lea Voss,The Mill,"POLYGON ((60 -60, 90 -60, 90 -50, 60 -50, 60 -60))"
  """

test "a town block takes four bits for each border" with scenarios {
  with_table(green, () => {
    summary = """
      15 lots, 1 lane, 11 owners, 42 borders
      parentheses: 172 bits, 4.10 per border
      directories: 544 bits, 12.95 per border
      """
    expect build_map() == printed(summary)
  })
}

test "several lots get one list, and their owner's notice names them all" with scenarios {
  with_map(green, () => {
    expected = """
      Fence on lot 5, owned by Eva Marsh
      Fence on lot 6, owned by Eva Marsh
      Corners: counted
      Lanes: frontages within 10

      Affected lots, clockwise: 8
        lot 1   is across or along a lane
        lot 2   is across or along a lane
        lot 3   is across or along a lane
        lot 7   shares a border
        lot 10  shares a border
        lot 9   shares a border
        lot 8   touches at a corner
        lot 4   shares a border

      Notices: 7
        Ann Finch, 1 Elm: lot 1
        Bo Lind, 2 Elm: lot 2
        Cy Brandt, 3 Elm: lot 3
        Gita Shah, 7 Elm: lots 7, 8
        Hugo Costa, The Forge: lot 10
        Eva Marsh, 5 Elm: lot 9 (also owns lots 5, 6)
        Di Rao, 4 Elm: lot 4
      """
    expect run_command("notices map 6 5 --corners --across 10") == printed(expected)
  })
}

test "a hole that several lots enclose comes last" with scenarios {
  with_map(green, () => {
    expected = """
      Fence on lot 11, owned by Ivo Nash
      Fence on lot 12, owned by Jo Pike
      Corners: not counted
      Lanes: not crossed

      Affected lots, clockwise: 6
        lot 8   shares a border
        lot 9   shares a border
        lot 10  shares a border
        lot 13  shares a border
        lot 15  shares a border
        lot 14  shares a border

      Notices: 6
        Gita Shah, 7 Elm: lot 8
        Eva Marsh, 5 Elm: lot 9
        Hugo Costa, The Forge: lot 10
        Kit Orr, The Barn: lot 13
        Lea Voss, The Mill: lot 15
        Jo Pike, East Farm: lot 14 (also owns lot 12)

      Check by hand: the fence runs along land that isn't on the map.
      """
    expect run_command("notices map 11 12") == printed(expected)
  })
}

test "lots may come in any order, and a repeat counts once" with scenarios {
  with_map(green, () => {
    expect run_command("notices map 4 4") == run_command("notices map 4")
    listed = run_command("notices map 10 4 7 10")
    expect listed == run_command("notices map 4 7 10")
    expect listed.stdout.lines()[..4] == [
      "Fence on lot 4, owned by Di Rao",
      "Fence on lot 7, owned by Gita Shah",
      "Fence on lot 10, owned by Hugo Costa",
      "Corners: not counted",
    ]

    expect listed.stdout.contains("  Gita Shah, 7 Elm: lot 8 (also owns lot 7)\n")
  })
}

test "every one of a fence's lots has to be a lot" with scenarios {
  with_map(green, () => {
    expect run_command("notices map 5 99 6") == refused("nothing on the map has the id 99")
    expect run_command("notices map 5 Elm 6") == refused("Elm is a lane, not a lot")
    expect run_command("notices map").exit_code == 2
  })
}

test "a front fence reaches the lots next door by way of the lane" with scenarios {
  with_map(green, () => {
    expected = """
      Fence on lot 5, owned by Eva Marsh
      Along: Elm (lane)
      Corners: not counted
      Lanes: frontages within 10

      Affected lots, clockwise: 4
        lot 4  is across or along a lane
        lot 1  is across or along a lane
        lot 2  is across or along a lane
        lot 6  is across or along a lane

      Notices: 4
        Di Rao, 4 Elm: lot 4
        Ann Finch, 1 Elm: lot 1
        Bo Lind, 2 Elm: lot 2
        Eva Marsh, 5 Elm: lot 6 (also owns lot 5)
      """
    expect run_command("notices map 5 --along Elm --across 10") == printed(expected)
  })
}

test "the lots next door touch a back fence at a corner, and no lane is crossed" with scenarios {
  with_map(green, () => {
    expected = """
      Fence on lot 5, owned by Eva Marsh
      Along: lot 9
      Corners: counted
      Lanes: frontages within 10

      Affected lots, clockwise: 4
        lot 6  touches at a corner
        lot 9  shares a border
        lot 8  touches at a corner
        lot 4  touches at a corner

      Notices: 3
        Eva Marsh, 5 Elm: lots 6, 9 (also owns lot 5)
        Gita Shah, 7 Elm: lot 8
        Di Rao, 4 Elm: lot 4
      """
    expect run_command("notices map 5 --along 9 --corners --across 10") == printed(expected)
  })
}

test "a fence that ends at unmapped land gets the corner's warning" with scenarios {
  with_map(green, () => {
    expected = """
      Fence on lot 4, owned by Di Rao
      Fence on lot 5, owned by Eva Marsh
      Along: lot 8, lot 9
      Corners: counted
      Lanes: not crossed

      Affected lots, clockwise: 3
        lot 6  touches at a corner
        lot 9  shares a border
        lot 8  shares a border

      Notices: 2
        Eva Marsh, 5 Elm: lots 6, 9 (also owns lot 5)
        Gita Shah, 7 Elm: lot 8

      Check by hand: the fence touches land that isn't on the map at a corner.
      """
    expect run_command("notices map 4 5 --along 9 --along 8 --along 9 --corners")
      == printed(expected)
  })
}

test "a fence along unmapped land gets the border's warning" with scenarios {
  with_map(green, () => {
    expected = """
      Fence on lot 4, owned by Di Rao
      Along: lot 8, unmapped land
      Corners: not counted
      Lanes: every lot on the same lane

      Affected lots, clockwise: 1
        lot 8  shares a border

      Notices: 1
        Gita Shah, 7 Elm: lot 8

      Check by hand: the fence runs along land that isn't on the map.
      """
    expect run_command("notices map 4 --along-unmapped --along 8 --whole-lane") == printed(expected)
  })
}

test "the sides are printed in the table's order, with unmapped land last" with scenarios {
  with_map(green, () => {
    listed = run_command("notices map 4 5 --along-unmapped --along 9 --along 6 --along Elm")
    expect listed.stdout.lines()[2] == "Along: Elm (lane), lot 6, lot 9, unmapped land"
  })
}

test "either option, or several lots, makes the warnings speak of the fence" with scenarios {
  (options, warning) = each(
    ("4 --along-unmapped --corners", "the fence runs along land that isn't on the map."),
    ("4 --along 8 --corners", "the fence touches land that isn't on the map at a corner."),
    ("4 --along 8", ""),
    ("4 --along 5 --corners", ""),
    ("4 5", "the fence runs along land that isn't on the map."),
    ("4 4", "lot 4 also borders land that isn't on the map."),
  )

  with_map(green, () => {
    listed = run_command("notices map {options}")
    expect listed.exit_code == 0
    expect (listed.stdout.trim_end().cut_text("Check by hand: ").1 else "") == warning
  })
}

test "a fence can run only along what its lots border" with scenarios {
  (options, side) = each(
    ("5 --along 9 --along 8 --corners", "lot 8"),
    ("5 --along 2 --across 10", "lot 2"),
    ("5 --along 5", "lot 5"),
    ("5 6 --along 6", "lot 6"),
    ("9 --along Elm", "Elm (lane)"),
    ("5 6 --along 9 --along-unmapped", "unmapped land"),
    ("5 --along-unmapped --along 8 --along 7", "lot 7"),
  )

  with_map(green, () => {
    expect run_command("notices map {options}") == refused("the fence can't run along {side}")
  })
}

test "a side has to be on the map" with scenarios {
  with_map(green, () => {
    expect run_command("notices map 5 --along 99") == refused("nothing on the map has the id 99")
  })
}

// Lot 2 meets unmapped land at one point.
test "a corner isn't enough to run along unmapped land" with scenarios {
  with_map(elm, () => {
    expect run_command("notices map 2 --along-unmapped --corners")
      == refused("the fence can't run along unmapped land")
  })
}

// The same block, with awkward names and addresses.
const post = green
  .replace("Ann Finch,1 Elm", `"Finch, Ann","Flat 2, 1 Elm"`)
  .replace("Bo Lind", `"Robert ""Bo"" Lind"`)
  .replace("Cy Brandt,3 Elm", "Zoë O'Brandt,")
  .replace("8,lot,Gita Shah,7 Elm", "8,lot,GITA  SHAH,7 elm")

test "commas, quotes and a second spelling make no more owners" with scenarios {
  with_table(post, () => {
    summary = """
      15 lots, 1 lane, 11 owners, 42 borders
      parentheses: 172 bits, 4.10 per border
      directories: 544 bits, 12.95 per border
      """
    expect build_map() == printed(summary)
  })
}

test "--csv prints a header, and a row for each notice" with scenarios {
  with_map(post, () => {
    expected = """
      owner,address,lots,fence_on,also_owns
      Eva Marsh,5 Elm,"6, 9",5,5
      Di Rao,4 Elm,4,5,
      """
    expect run_command("notices map 5 --csv") == printed(expected)
  })
}

test "a row spells its owner as the notice does, and quotes only what it has to" with scenarios {
  with_map(post, () => {
    expected = """
      owner,address,lots,fence_on,also_owns
      "Finch, Ann","Flat 2, 1 Elm",1,"5, 6",
      "Robert ""Bo"" Lind",2 Elm,2,"5, 6",
      Zoë O'Brandt,,3,"5, 6",
      Gita Shah,7 Elm,"7, 8","5, 6",
      Hugo Costa,The Forge,10,"5, 6",
      Eva Marsh,5 Elm,9,"5, 6","5, 6"
      Di Rao,4 Elm,4,"5, 6",
      """
    expect run_command("notices map 6 5 6 --corners --across 10 --csv") == printed(expected)
  })
}

test "--csv goes with a fence's sides" with scenarios {
  with_map(post, () => {
    expected = """
      owner,address,lots,fence_on,also_owns
      Eva Marsh,5 Elm,"6, 9",5,5
      Gita Shah,7 Elm,8,5,
      Di Rao,4 Elm,4,5,
      """
    expect run_command("notices map 5 --csv --along 9 --corners") == printed(expected)
  })
}

test "a row has the fence's lots in the table's order, and the owner's share" with scenarios {
  with_map(post, () => {
    expected = """
      owner,address,lots,fence_on,also_owns
      Kit Orr,The Barn,13,"11, 12",
      Lea Voss,The Mill,15,"11, 12",
      Jo Pike,East Farm,14,"11, 12",12
      """
    expect run_command("notices map 12 11 --along 14 --along 13 --along 15 --csv")
      == printed(expected)
  })
}

test "with nobody to notify, --csv prints the header alone" with scenarios {
  with_map(post, () => {
    expected = """
      owner,address,lots,fence_on,also_owns
      """
    expect run_command("notices map 5 --along Elm --csv") == printed(expected)
  })
}

test "what's refused is refused in the same way with --csv, with no header" with scenarios {
  with_map(post, () => {
    expect run_command("notices map 5 --along 8 --csv")
      == refused("the fence can't run along lot 8")

    words = each(
      "map 99",
      "map Elm",
      "map 5 --along 99",
      "map 5 --along-unmapped",
      "map",
      "lots.csv 5",
      "missing 5",
      "map 5 --across 10 --whole-lane",
    )

    refusal = run_command("notices {words} --csv")
    expect refusal == run_command("notices {words}")
    expect refusal.exit_code != 0 and refusal.stdout == ""
  })
}

test "with --csv, every kind of warning goes to standard error" with scenarios {
  with_map(elm, () => {
    rows = """
      owner,address,lots,fence_on,also_owns
      John Smith,,"3, 1",2,
      Eva Marsh,Mill House,5,2,
      Gita Shah,The Forge,7,2,
      """
    warnings = """
      Check by hand: lot 2 touches land that isn't on the map at a corner.
      Check by hand: the lane rule reaches land beside Elm (lane) that isn't on the map.
      Check by hand: John Smith has no address, so lots 3, 1 may have different owners.
      """
    expect run_command("notices map 2 --corners --across 10 --csv")
      == CommandResult { stdout: "{rows}\n", stderr: "{warnings}\n" }

    expect run_command("notices map 1 --along-unmapped --whole-lane --csv") == CommandResult {
      stdout: "owner,address,lots,fence_on,also_owns\n",
      stderr: "Check by hand: the fence runs along land that isn't on the map.\n",
    }
  })
}

test "with --csv, a name can't break its row or control the terminal" with scenarios {
  with_map(elm.replace("John Smith", "\"John\r\n\u{1b}[31mSmith\""), () => {
    name = "John \u{fffd}[31mSmith"
    expect run_command("notices map 2").stdout.contains("\n  {name}: lots 3, 1\n")

    merged = run_command("notices map 2 --csv")
    expect merged.stdout.lines()[1] == "{name},,\"3, 1\",2,"
    expect merged.stderr
      == "Check by hand: {name} has no address, so lots 3, 1 may have different owners.\n"
  })
}

// Lots 2 and 5 end in sharp tips. Lot 3 stops 0.001 short of lot 2, and lot 6 is 0.001 over lot 5.
const tips = header + """
  1,lot,Ann,1 Elm,"POLYGON ((-20 0, 0 0, 2 0.01, 30 30, -20 30, -20 0))"
  2,lot,Bob,2 Elm,"POLYGON ((0 0, 30 0, 30 30, 2 0.01, 0 0))"
  3,lot,Cy,3 Elm,"POLYGON ((-20 -20, 30 -20, 30 -0.001, -20 -0.001, -20 -20))"
  4,lot,Di,4 Elm,"POLYGON ((80 0, 100 0, 102 0.011, 130 30, 80 30, 80 0))"
  5,lot,Ed,5 Elm,"POLYGON ((100 0, 130 0, 130 30, 102 0.011, 100 0))"
  6,lot,Flo,6 Elm,"POLYGON ((80 -20, 130 -20, 130 0.001, 80 0.001, 80 -20))"
  """

test "the border beyond a sharp tip is kept, over a slight gap or overlap" with scenarios {
  with_table(tips, () => {
    summary = """
      6 lots, 0 lanes, 6 owners, 12 borders
      parentheses: 56 bits, 4.67 per border
      directories: 544 bits, 45.33 per border
      """
    expect build_map() == printed(summary)

    expected = """
      Fence on lot 3, owned by Cy
      Fence on lot 6, owned by Flo
      Corners: not counted
      Lanes: not crossed

      Affected lots, clockwise: 4
        lot 1  shares a border
        lot 2  shares a border
        lot 4  shares a border
        lot 5  shares a border

      Notices: 4
        Ann, 1 Elm: lot 1
        Bob, 2 Elm: lot 2
        Di, 4 Elm: lot 4
        Ed, 5 Elm: lot 5

      Check by hand: the fence runs along land that isn't on the map.
      """
    expect run_command("notices map 3 6") == printed(expected)
  })
}

// Lot 1 has a rounded corner, and faces lots 2 and 3 over a lane that's 10 wide. Lot 5 has a point
// every 0.5 along its border with lot 6, which is 4 long.
const rough = header + """
  Elm,lane,,,"POLYGON ((-20 -30, 0 -30, 0 -2.5, 0.05 -2.01, 0.19 -1.54, 0.42 -1.11, 0.73 -0.73, 1.11 -0.42, 1.54 -0.19, 2.01 -0.05, 2.5 0, 90 0, 90 10, -20 10, -20 -30))"
  1,lot,Ann,1 Elm,"POLYGON ((0 -30, 0 -2.5, 0.05 -2.01, 0.19 -1.54, 0.42 -1.11, 0.73 -0.73, 1.11 -0.42, 1.54 -0.19, 2.01 -0.05, 2.5 0, 60 0, 60 -30, 0 -30))"
  2,lot,Bob,2 Elm,"POLYGON ((0 10, 20 10, 20 40, 0 40, 0 10))"
  3,lot,Cy,3 Elm,"POLYGON ((20 10, 60 10, 60 40, 20 40, 20 10))"
  4,lot,Di,4 Elm,"POLYGON ((-30 -40, 99 -40, 99 50, -30 50, -30 -40), (-20 -30, 60 -30, 60 0, 90 0, 90 10, 60 10, 60 40, 0 40, 0 10, -20 10, -20 -30))"
  5,lot,Ed,5 Elm,"POLYGON ((200 0, 220 0, 220 16, 220 16.5, 220 17, 220 17.5, 220 18, 220 18.5, 220 19, 220 19.5, 220 20, 200 20, 200 0))"
  6,lot,Flo,6 Elm,"POLYGON ((220 16, 240 16, 240 40, 220 40, 220 16))"
  7,lot,Gus,7 Elm,"POLYGON ((220 0, 240 0, 240 16, 220 16, 220 0))"
  8,lot,Hal,8 Elm,"POLYGON ((200 20, 220 20, 220 40, 200 40, 200 20))"
  """

test "a rounded corner doesn't hide the lot opposite" with scenarios {
  with_table(rough, () => {
    expect build_map("--snap {each("0.5", "0.25")}").exit_code == 0

    expected = """
      Fence on lot 1, owned by Ann
      Corners: not counted
      Lanes: frontages within 10

      Affected lots, clockwise: 3
        lot 2  is across or along a lane
        lot 3  is across or along a lane
        lot 4  shares a border

      Notices: 3
        Bob, 2 Elm: lot 2
        Cy, 3 Elm: lot 3
        Di, 4 Elm: lot 4
      """
    expect run_command("notices map 1 --across 10") == printed(expected)
    expect run_command("notices map 2 --across 10").stdout.contains("  Ann, 1 Elm: lot 1\n")
  })
}

test "a border that's drawn with many points is kept" with scenarios {
  with_table(rough, () => {
    summary = """
      8 lots, 1 lane, 8 owners, 19 borders
      parentheses: 88 bits, 4.63 per border
      directories: 544 bits, 28.63 per border
      """
    expect build_map("--snap 0.5") == printed(summary)

    expected = """
      Fence on lot 5, owned by Ed
      Corners: not counted
      Lanes: not crossed

      Affected lots, clockwise: 3
        lot 6  shares a border
        lot 7  shares a border
        lot 8  shares a border

      Notices: 3
        Flo, 6 Elm: lot 6
        Gus, 7 Elm: lot 7
        Hal, 8 Elm: lot 8

      Check by hand: lot 5 also borders land that isn't on the map.
      """
    expect run_command("notices map 5") == printed(expected)
    expect not run_command("notices map 7 --corners").stdout.contains("lot 8")
  })
}

// Lot 1 is on the southwest corner of a crossroads, and the lots near it are named by direction.
// Lots 7 and 9 are both Elsa Marsh's, with the invisible marks that pasting left.
const cross = header + """
  Main,lane,,,"POLYGON ((-60 0, 100 0, 100 10, -60 10, -60 0))"
  Side,lane,,,"MULTIPOLYGON (((0 -30, 10 -30, 10 0, 0 0, 0 -30)), ((0 10, 10 10, 10 70, 0 70, 0 10)))"
  1,lot,Ann,1 Main,"POLYGON ((-30 -30, 0 -30, 0 0, -30 0, -30 -30))"
  NW,lot,Bob,2 Main,"POLYGON ((-60 10, -30 10, -30 40, -60 40, -60 10))"
  N,lot,Cy,4 Main,"POLYGON ((-30 10, 0 10, 0 40, -30 40, -30 10))"
  NE,lot,Di,6 Main,"POLYGON ((10 10, 40 10, 40 40, 10 40, 10 10))"
  ENE,lot,Ed,8 Main,"POLYGON ((40 10, 70 10, 70 40, 40 40, 40 10))"
  E,lot,Flo,3 Main,"POLYGON ((10 -30, 40 -30, 40 0, 10 0, 10 -30))"
  7\u{200e},lot,Elsa Marsh\u{200f},\u{202a}2 Mill Lane\u{202c},"POLYGON ((200 0, 210 0, 210 10, 200 10, 200 0))"
  8,lot,Gus,8 Mill Lane,"POLYGON ((210 0, 220 0, 220 10, 210 10, 210 0))"
  9,lot,Elsa \u{200b} Marsh,\u{feff}2 Mill Lane,"POLYGON ((220 0, 230 0, 230 10, 220 10, 220 0))"
  """

test "--whole-lane goes clockwise around a crossroads" with scenarios {
  with_map(cross, () => {
    expected = """
      Fence on lot 1, owned by Ann
      Corners: not counted
      Lanes: every lot on the same lane

      Affected lots, clockwise: 5
        lot NW   is across or along a lane
        lot N    is across or along a lane
        lot NE   is across or along a lane
        lot ENE  is across or along a lane
        lot E    is across or along a lane

      Notices: 5
        Bob, 2 Main: lot NW
        Cy, 4 Main: lot N
        Di, 6 Main: lot NE
        Ed, 8 Main: lot ENE
        Flo, 3 Main: lot E

      Check by hand: lot 1 also borders land that isn't on the map.
      Check by hand: the lane rule reaches land beside Main (lane) that isn't on the map.
      Check by hand: the lane rule reaches land beside Side (lane) that isn't on the map.
      """
    expect run_command("notices map 1 --whole-lane") == printed(expected)
  })
}

test "the order of the lanes' rows only moves where that list begins" with scenarios {
  var rows = cross.lines()
  rows.swap(1, 2)
  with_map(rows.join("\n"), () => {
    listed = run_command("notices map 1 --whole-lane").stdout.lines()[5..10]
    expect listed.map(row => row.words().list()[1]) == ["N", "NE", "ENE", "E", "NW"]
  })
}

test "invisible marks don't split an owner, or show in her notice" with scenarios {
  with_table(cross, () => {
    summary = """
      9 lots, 2 lanes, 8 owners, 30 borders
      parentheses: 128 bits, 4.27 per border
      directories: 544 bits, 18.13 per border
      """
    expect build_map() == printed(summary)
    expect run_command("notices map 8 --csv") == CommandResult {
      stdout: "owner,address,lots,fence_on,also_owns\nElsa Marsh,2 Mill Lane,\"7, 9\",8,\n",
      stderr: "Check by hand: lot 8 also borders land that isn't on the map.\n",
    }

    listed = run_command("notices map 8").stdout
    expect listed.contains("\n  lot 7  shares") and listed.contains("Lane: lots 7, 9\n")

    // An id that's typed is still matched exactly.
    expect run_command("notices map 7").exit_code == 0
    expect run_command("notices map 7\u{200e}").exit_code == 1
  })
}

const crossing_summary = """
  4 lots, 0 lanes, 4 owners, 8 borders
  parentheses: 36 bits, 4.50 per border
  directories: 544 bits, 68.00 per border
  """

// Four lots' corners are within 0.2 of one another, and two of the lots have another point nearby.
const four_corners = header + """
  1,lot,Ann Finch,1 Elm,"POLYGON ((0.09 0.07, -20 0, -20 -20, 0 -20, -0.08 -0.43, 0.09 0.07))"
  2,lot,Bo Lind,2 Elm,"POLYGON ((0.06 -0.08, -20 0, -20 20, 0 20, -0.18 0.42, 0.06 -0.08))"
  3,lot,Cy Brandt,3 Elm,"POLYGON ((0.12 -0.02, 20 0, 20 20, 0 20, 0.12 -0.02))"
  4,lot,Di Rao,4 Elm,"POLYGON ((0.22 -0.05, 20 0, 20 -20, 0 -20, 0.22 -0.05))"
  """

test "an extra point near a rough corner doesn't part the lots that meet there" with scenarios {
  with_table(four_corners, () => {
    expect build_map("--snap 0.5") == printed(crossing_summary)

    with_corners = """
      Fence on lot 2, owned by Bo Lind
      Corners: counted
      Lanes: not crossed

      Affected lots, clockwise: 3
        lot 1  shares a border
        lot 3  shares a border
        lot 4  touches at a corner

      Notices: 3
        Ann Finch, 1 Elm: lot 1
        Cy Brandt, 3 Elm: lot 3
        Di Rao, 4 Elm: lot 4

      Check by hand: lot 2 also borders land that isn't on the map.
      """
    expect run_command("notices map 2 --corners") == printed(with_corners)

    without_corners = """
      Fence on lot 1, owned by Ann Finch
      Corners: not counted
      Lanes: not crossed

      Affected lots, clockwise: 2
        lot 2  shares a border
        lot 4  shares a border

      Notices: 2
        Bo Lind, 2 Elm: lot 2
        Di Rao, 4 Elm: lot 4

      Check by hand: lot 1 also borders land that isn't on the map.
      """
    expect run_command("notices map 1") == printed(without_corners)
  })
}

// The same at a slant, with up to two extra points on a side.
const slanted_corners = header + """
  1,lot,Ann Finch,1 Elm,"POLYGON ((-0.217 -0.051, -0.079 -0.411, -6.638 -18.866, 12.228 -25.504, 18.866 -6.638, 0.359 -0.103, 0.184 0.011, -0.217 -0.051))"
  2,lot,Bo Lind,2 Elm,"POLYGON ((0.021 0.179, -0.131 -0.434, -6.638 -18.866, -25.504 -12.228, -18.866 6.638, -0.302 0.337, -0.083 -0.012, 0.021 0.179))"
  3,lot,Cy Brandt,3 Elm,"POLYGON ((0.078 -0.163, -0.082 0.398, 0.434 0.778, 6.638 18.866, -12.228 25.504, -18.866 6.638, -0.708 0.335, -0.204 0.047, 0.078 -0.163))"
  4,lot,Di Rao,4 Elm,"POLYGON ((-0.134 0.050, 6.638 18.866, 25.504 12.228, 18.866 -6.638, 0.201 0.023, -0.134 0.050))"
  """

test "a long border that begins at a rough corner is kept" with scenarios {
  with_table(slanted_corners, () => {
    expect build_map("--snap 0.5") == printed(crossing_summary)

    without_corners = """
      Fence on lot 1, owned by Ann Finch
      Corners: not counted
      Lanes: not crossed

      Affected lots, clockwise: 2
        lot 2  shares a border
        lot 4  shares a border

      Notices: 2
        Bo Lind, 2 Elm: lot 2
        Di Rao, 4 Elm: lot 4

      Check by hand: lot 1 also borders land that isn't on the map.
      """
    expect run_command("notices map 1") == printed(without_corners)

    with_corners = """
      Fence on lot 1, owned by Ann Finch
      Corners: counted
      Lanes: not crossed

      Affected lots, clockwise: 3
        lot 2  shares a border
        lot 3  touches at a corner
        lot 4  shares a border

      Notices: 3
        Bo Lind, 2 Elm: lot 2
        Cy Brandt, 3 Elm: lot 3
        Di Rao, 4 Elm: lot 4

      Check by hand: lot 1 also borders land that isn't on the map.
      """
    expect run_command("notices map 1 --corners") == printed(with_corners)
  })
}

// Here the extra points make the outlines cross each other.
const tangled_corners = header + """
  1,lot,Ann Finch,1 Elm,"POLYGON ((0.17 -0.03, -0.16 0.06, -20 0, -20 -20, 0 -20, -0.07 -0.47, -0.03 -0.42, 0.17 -0.03))"
  2,lot,Bo Lind,2 Elm,"POLYGON ((0.02 -0.21, -0.48 0, -20 0, -20 20, 0 20, 0.14 0.58, -0.1 0.15, 0.02 -0.21))"
  3,lot,Cy Brandt,3 Elm,"POLYGON ((0.16 -0.09, 20 0, 20 20, 0 20, -0.2 0.35, 0.16 -0.09))"
  4,lot,Di Rao,4 Elm,"POLYGON ((-0.07 -0.1, 0.32 -0.21, 0.53 0.08, 20 0, 20 -20, 0 -20, -0.07 -0.1))"
  """

test "a rough corner isn't refused as an overlap" with scenarios {
  with_table(tangled_corners, () => {
    expect build_map("--snap 0.5") == printed(crossing_summary)

    with_corners = """
      Fence on lot 4, owned by Di Rao
      Corners: counted
      Lanes: not crossed

      Affected lots, clockwise: 3
        lot 1  shares a border
        lot 2  touches at a corner
        lot 3  shares a border

      Notices: 3
        Ann Finch, 1 Elm: lot 1
        Bo Lind, 2 Elm: lot 2
        Cy Brandt, 3 Elm: lot 3

      Check by hand: lot 4 also borders land that isn't on the map.
      """
    expect run_command("notices map 4 --corners") == printed(with_corners)
  })
}

// Lots 1 and 2 share a border that's just over 2 long, with a rough crossing at each end.
const close_crossings = header + """
  1,lot,Ann,1 Elm,"POLYGON ((-0.114 0.177, -0.028 -0.246, -0.300 0.697, -0.186 1.865, -0.374 2.005, -17.738 11.686, -19.446 4.675, -0.114 0.177))"
  2,lot,Bob,2 Elm,"POLYGON ((0.003 2.155, -0.104 1.897, -0.334 2.200, -0.184 1.180, 0.000 1.431, -0.012 0.247, 17.203 10.201, 13.812 16.443, 0.003 2.155))"
  3,lot,Cy,3 Elm,"POLYGON ((-0.041 -0.244, 1.537 -19.941, 17.203 10.201, -0.041 -0.244))"
  4,lot,Di,4 Elm,"POLYGON ((-0.078 -0.675, -0.241 -0.058, -0.445 0.302, -19.446 4.675, 1.537 -19.941, -0.078 -0.675))"
  5,lot,Ed,5 Elm,"POLYGON ((-0.234 2.204, 0.072 2.210, -1.690 21.935, -17.738 11.686, -0.234 2.204))"
  6,lot,Flo,6 Elm,"POLYGON ((0.022 2.192, -0.213 2.380, 13.812 16.443, -1.690 21.935, 0.022 2.192))"
  """

test "two rough corners aren't merged across the short border between them" with scenarios {
  with_table(close_crossings, () => {
    expect build_map("--snap 0.5").exit_code == 0

    expected = """
      Around lot 1:
        border  lot 2
        corner  lot 3
        border  lot 4
        border  unmapped land
        border  lot 5
        corner  lot 6
      """
    expect run_command("walk map 1") == printed(expected)
  })
}

// Lot 1's front is 3 long, and 0.4 from Elm. It has another point just around its east corner.
const row_end = header + """
  Elm,lane,,,"POLYGON ((-20 0, 20 0, 20 -10, -20 -10, -20 0))"
  1,lot,Ann,1 Elm,"POLYGON ((0 0.4, 3 0.4, 3.15 0.52, 3 20, 0 20, 0 0.4))"
  2,lot,Bob,2 Elm,"POLYGON ((-20 -10, 20 -10, 20 -30, -20 -30, -20 -10))"
  """

test "a point just around a corner doesn't take a lot off its lane" with scenarios {
  with_table(row_end, () => {
    expect build_map("--snap 0.5").exit_code == 0
    expect run_command("notices map 1 --across 10").stdout.contains("  Bob, 2 Elm: lot 2\n")
  })
}

test "the tables that are tried with a wide snap distance build with the default too"
    with scenarios {
  with_table(each(rough, row_end), () => { expect build_map().exit_code == 0 })
}

// Lot 5 is a well, which fills a hole in lot 2.
const well = header + """
  Elm,lane,,,"POLYGON ((0 20, 40 20, 40 30, 0 30, 0 20))"
  1,lot,Ann,1 Elm,"POLYGON ((0 0, 20 0, 20 20, 0 20, 0 0))"
  2,lot,Bob,2 Elm,"POLYGON ((20 0, 40 0, 40 20, 20 20, 20 0), (25 5, 30 5, 30 10, 25 10, 25 5))"
  3,lot,Cy,3 Elm,"POLYGON ((0 -20, 20 -20, 20 0, 0 0, 0 -20))"
  4,lot,Ann,1 Elm,"POLYGON ((20 -20, 40 -20, 40 0, 20 0, 20 -20))"
  5,lot,Water Board,PO Box 9,"POLYGON ((25 5, 30 5, 30 10, 25 10, 25 5))"
  """

test "a walk goes around a lot, its hole and a lane" with scenarios {
  with_map(well, () => {
    expected = """
      Around lot 2:
        border  Elm (lane)
        border  unmapped land
        border  lot 4
        corner  lot 3
        border  lot 1
      Around a hole in lot 2:
        border  lot 5
      Around Elm (lane):
        border  lot 1
        border  unmapped land
        border  lot 2
      """
    expect run_command("walk map 2 Elm") == printed(expected)
  })
}

test "a lot inside one that has no hole for it is refused, and the old map stays" with scenarios {
  with_table(well, () => {
    summary = """
      5 lots, 1 lane, 4 owners, 12 borders
      parentheses: 56 bits, 4.67 per border
      directories: 544 bits, 45.33 per border
      """
    expect build_map() == printed(summary)

    write_file("over.csv", well.replace(", (25 5, 30 5, 30 10, 25 10, 25 5)", ""))
    expect run_command("build over.csv -o map") == refused("lot 2 and lot 5 overlap near (25 5)")
    expect run_command("info map") == printed(summary)
  })
}

test "an unknown id is named before a lane" with scenarios {
  with_map(well, () => {
    expect run_command("notices map Elm 99") == refused("nothing on the map has the id 99")
    expect run_command("notices map 1 Elm") == refused("Elm is a lane, not a lot")
  })
}

test "a damaged map is refused" with scenarios {
  with_table(header, () => {
    write_file("map", "LOTMAP2\nnot what was saved")
    expect run_command("notices map 1") == refused("map: the map is damaged. Build it again")
  })
}

// Coordinates are rounded to 0.001, which makes one point of these.
const in_degrees = header + """
  1,lot,Ann,1 Elm,"POLYGON ((-72.5001 42.3001, -72.5003 42.3001, -72.5003 42.3004, -72.5001 42.3004, -72.5001 42.3001))"
  """

test "a table in degrees may be refused as having a ring with no area" with scenarios {
  with_table(in_degrees, () => {
    expect build_map()
      == refused("lots.csv: line 2: outline, character 10: a ring has no area, or crosses itself")
  })
}

// The map of `well` with --snap 0.5, as an earlier build saved it in today's format.
const saved_map = "TE9UTUFQMgp9TH5nhnhSOl4sZVmGOapjxaQCOQXfMEUxIEVsbUNBbm5FMiBFbG1DQm9iRTMgRWxt"
  + "QkN5SFBPIEJveCA5S1dhdGVyIEJvYXJkGfQBZgWkAout+LIAGSBOABkwdRlAnBkwdRlAnBkgTgai"
  + "Aout+LIZQJwZIE4ZIE4ZIE4OogKLrfiyGSBOGSBOABkgTqYCUDvYXcDFVkNFbG3BmSkAQTHBmSkB"
  + "QTLBmSkCQTPBmSkAQTTBmSkDQTVo4AMBAAIEAgWDXllX6t37gj32/PrpAT8wEII99vz6QT8Mgj32"
  + "/PrqAVdphQ8YHA=="

test "a map that an earlier build saved gives the same answers as a new one" with scenarios {
  with_table(well, () => {
    expect build_map("--snap 0.5").exit_code == 0
    write_file("saved", codec.from_base64(saved_map) else panic("it's base64"))
    for (command, options) in [("info", "--parens"), ("walk", ""), ("notices", "1 --across 9")] {
      answer = run_command("{command} saved {options}")
      expect answer.exit_code == 0 and answer == run_command("{command} map {options}")
    }
  })
}
