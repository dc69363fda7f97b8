fn describe(text: Str) -> Text {
  parts = parse(text) catch e { return "{e.column}: {e.message}" }
  parts.map(rings => rings.map(ring => ring.map(point => "{point}").join("")).join(", ")).join("; ")
}

test "an outer ring comes out clockwise, whichever way it was drawn" {
  expect describe("POLYGON ((0 0, 0 1.5, 2 0, 0 0))") == "(0 0)(0 1.5)(2 0)"
  expect describe(" polygon((0 0,2 0,0 1.5,0 0)) ") == "(0 1.5)(2 0)(0 0)"
}

test "a hole comes out counterclockwise, and the next part clockwise again" {
  expect describe(
    "MULTIPOLYGON (((0 0, 0 9, 9 0, 0 0), (1 1, 1 2, 2 1, 1 1)), ((9 9, 9 8, 8 9, 9 9)))"
  ) == "(0 0)(0 9)(9 0), (2 1)(1 2)(1 1); (9 9)(9 8)(8 9)"
}

test "every ring after a polygon's first is a hole" {
  expect describe("POLYGON ((0 0, 0 9, 9 0, 0 0), (1 1, 1 2, 2 1, 1 1), (3 3, 3 4, 4 3, 3 3))")
    == "(0 0)(0 9)(9 0), (2 1)(1 2)(1 1), (4 3)(3 4)(3 3)"
}

test "a mistake is reported with its place" {
  expect describe("POINT (1 2)") == "1: expected POLYGON or MULTIPOLYGON"
  expect describe("POLYGON ((0 0, 0 1, 1 0))") == "10: a ring has to end where it starts"
  expect describe("POLYGON ((0 0))") == "10: a ring has to end where it starts"
  expect describe("POLYGON ((0 0, 1 1, 2 2, 0 0))") == "10: a ring has no area, or crosses itself"
  expect describe("POLYGON ((0 0, 1e13 1))") == "16: expected a number from -1e12 to 1e12"
  expect parse("POLYGON ((0 0, 0 1, 1 0, 0 0)) more") fails scan.ParseError { column: 32, .. }
}

test "an outline that's cut short anywhere is refused" {
  text = "MULTIPOLYGON (((0 0, 0 9, 9 0, 0 0), (1 1, 1 2, 2 1, 1 1)))"
  expect parse(text[..each(0..text.size)]) fails scan.ParseError { .. }
}
