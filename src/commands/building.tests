// What `build` accepts and refuses, and the size that it reports.
import random
import server/scenarios { CommandResult, read_file_bytes, run_command, write_file }
import ../geometry { Distance }
import ../main { build_map, printed, refusal_of, refused, with_map, with_table }
import ../tables { Line, Row, header, multipolygon, rectangle, table_of, turned }
import ./samples { elm, green, upton, well }

test "a map takes four bits for each border, and four for each island" with scenarios {
  with_table(upton, () => {
    summary = """
      12 lots, 1 lane, 10 owners, 32 borders
      parentheses: 136 bits, 4.25 per border
      directories: 544 bits, 17.00 per border
      """
    expect build_map() == printed(summary)
    expect run_command("info map") == printed(summary)
    expect run_command("info map --parens").stdout.lines()[3].size == 68

    write_file("empty.csv", header)
    expect run_command("build empty.csv -o map").stdout.lines()[1] == "parentheses: 0 bits"
  })
}

test "a table with gaps is accepted" with scenarios {
  with_table(elm, () => {
    summary = """
      7 lots, 2 lanes, 6 owners, 22 borders
      parentheses: 92 bits, 4.18 per border
      directories: 544 bits, 24.73 per border
      """
    expect build_map() == printed(summary)
  })
}

test "a town block takes four bits for each border" with scenarios {
  with_table(green, () => {
    summary = """
      15 lots, 1 lane, 11 owners, 42 borders
      parentheses: 172 bits, 4.10 per border
      directories: 544 bits, 12.95 per border
      """
    expect build_map() == printed(summary)
  })
}

// Builds the example with one more lot.
fn build_with(ring: Str, options: Str = "") -> CommandResult {
  write_file("more.csv", "{upton}13,lot,Jo,,\"POLYGON (({ring}))\"\n")
  run_command("build more.csv -o map {options}")
}

test "a table that's refused leaves the old map alone" with scenarios {
  with_map(upton, () => {
    before = run_command("info map")
    expect build_with("1 1, 2 1, 1 2, 1 1") == refused("lot 5 and lot 13 overlap near (1 1)")
    expect build_with("200 0, 206 6, 206 3, 200 9, 200 0")
      == refused("the outline of lot 13 crosses itself near (204.5 4.5)")
    expect build_with("200 0, 210 0, 205 0.004, 200 0")
      == refused("lot 13 has no area left with --snap 0.010")
    expect build_with(List.filled_by(30, y => "200 {y}, ").join("") + "230 0, 200 0", "--snap 1")
      == refused("--snap 1.000 is too coarse for the outlines near (200 11)")
    expect build_with("0 0, 1 1")
      == refused("more.csv: line 15: outline, character 10: a ring has to end where it starts")
    expect run_command("info map") == before
  })
}

test "a wider snap accepts a sloppier survey" with scenarios {
  with_table(upton, () => {
    ring = "119.9 0, 119.9 30, 150 0, 119.9 0"
    expect build_with(ring).exit_code == 1
    expect build_with(ring, "--snap 0.1").exit_code == 0
    expect build_with(ring, "--snap -1").exit_code == 2
  })
}

test "a lot inside one that has no hole for it is refused, and the old map stays" with scenarios {
  with_table(well, () => {
    summary = """
      5 lots, 1 lane, 4 owners, 12 borders
      parentheses: 56 bits, 4.67 per border
      directories: 544 bits, 45.33 per border
      """
    expect build_map() == printed(summary)

    write_file("over.csv", well.replace(", (25 5, 30 5, 30 10, 25 10, 25 5)", ""))
    expect run_command("build over.csv -o map") == refused("lot 2 and lot 5 overlap near (25 5)")
    expect run_command("info map") == printed(summary)
  })
}

// Coordinates are rounded to 0.001, which makes one point of these.
const in_degrees = header + """
  1,lot,Ann,1 Elm,"POLYGON ((-72.5001 42.3001, -72.5003 42.3001, -72.5003 42.3004, -72.5001 42.3004, -72.5001 42.3001))"
  """

test "a table in degrees may be refused as having a ring with no area" with scenarios {
  with_table(in_degrees, () => {
    expect build_map()
      == refused("lots.csv: line 2: outline, character 10: a ring has no area, or crosses itself")
  })
}

// Lot 2's first part is a strip 0.4 wide, between lots 1 and 3.
const strip = header + """
  1,lot,Ann Finch,1 Elm,"POLYGON ((0 0, 20 0, 20 30, 0 30, 0 0))"
  2,lot,Bo Lind,2 Elm,"MULTIPOLYGON (((20 0, 20.4 0, 20.4 30, 20 30, 20 0)), ((100 0, 120 0, 120 30, 100 30, 100 0)))"
  3,lot,Cy Brandt,3 Elm,"POLYGON ((20.4 0, 40 0, 40 30, 20.4 30, 20.4 0))"
  """

test "a table is refused if snapping would drop one part of a lot" with scenarios {
  with_map(strip, () => {
    expect run_command("notices map 1").stdout.contains("  Bo Lind, 2 Elm: lot 2\n")
    expect run_command("build lots.csv -o strip.map --snap 0.5")
      == refused("part 1 of lot 2 has no area left with --snap 0.500")
    expect read_file_bytes("strip.map") is none
  })
}

// Returns a strip, a square or a hollow frame of a given thickness, and where its east side is.
fn random_part(edit rng: random.Rng, west: F64, thickness: F64) -> (List<Line>, F64) {
  if rng.below(3) > 0 {
    (east, north) = (west + thickness, if rng.below(2) == 0 { 30.0 } else { thickness })
    return ([rectangle(west, 0.0, east, north)], east)
  }

  east = west + 30.0
  hole = rectangle(west + thickness, thickness, east - thickness, 30.0 - thickness)
  ([rectangle(west, 0.0, east, 30.0), hole], east)
}

// Each part adjoins the one before it, of its own row or the last, or else stands apart.
test "a table is refused exactly if a part is too thin, and the first is named" {
  var rng = random.new(each(0..150)), rows = List<Row>(), west = 0.0, lost = List<Text>()
  snap_distance: Distance = each(0.01, 0.5)
  (scale, angle) = (F64(snap_distance.units) / 1000.0, F64(rng.below(4)))
  for id in 0..3 {
    is_lane = rng.below(3) == 0
    name = if is_lane { "{id} (lane)" } else { "lot {id}" }
    are_thin = List.filled_by(1 + rng.below(4), _ => rng.below(5) == 0)
    var parts = List<List<Line>>()
    for is_thin in are_thin {
      thickness = scale * if is_thin { 0.3 + 0.5 * rng.float() } else { 1.5 + 20.0 * rng.float() }
      (rings, east) = random_part(edit rng, west, thickness)
      parts.push(rings.map(ring => turned(ring, angle)))
      west = if rng.below(3) == 0 { east + 10.0 } else { east }
    }

    rows.push(Row { id: "{id}", is_lane, outline: multipolygon(parts) })
    if are_thin.find(true) is some(index) {
      lost.push(if are_thin.has(false) { "part {index + 1} of {name}" } else { name })
    }
  }

  expect refusal_of(table_of(rows), snap_distance)
    == lost.first().map(name => "{name} has no area left with --snap {snap_distance}")
}
