// Reads an outline in well-known text (WKT), as mapping programs export it:
//
//   POLYGON ((0 0, 30 0, 30 20, 0 20, 0 0), (a hole), …)
//   MULTIPOLYGON (((one part), (its hole), …), ((another part)), …)
import scan { Scanner }
import ./geometry { Point }

// The points of a closed line, without the first one again at the end.
pub type Ring = List<Point>

// One part of an outline: its outer ring, and then its holes.
pub type Polygon = List<Ring>

const letters = ascii_set_where(c => c.is_letter())
const number_chars = ascii_set("0123456789+-.eE")

// Each ring is turned so that the land is on its right: clockwise, except for a hole.
pub fn parse(text: Str) -> List<Polygon> {
  var input = scan.new(text), parts = List<Polygon>()
  match input.eat_word(letters).upper_ascii() {
    "POLYGON" => parts = [read_polygon(edit input)]
    "MULTIPOLYGON" => read_list(edit input, (edit item, _) => parts.push(read_polygon(edit item)))
    else => fail input.error_at(0, "expected POLYGON or MULTIPOLYGON")
  }

  input.expect_end()
  parts
}

// Reads items that are in parentheses, with commas between them. `read_item` gets each one's index.
fn read_list(edit input: Scanner, read_item: fn(edit Scanner, Int) fails scan.ParseError) {
  input.expect_token("(")
  var index = 0
  while index == 0 or input.eat_token(",") {
    read_item(edit input, index)
    index += 1
  }

  input.expect_token(")")
}

fn read_polygon(edit input: Scanner) -> Polygon {
  var rings = List<Ring>()
  read_list(edit input, (edit item, index) => rings.push(read_ring(edit item, is_hole: index > 0)))
  rings
}

fn read_ring(edit input: Scanner, is_hole: Bool) -> Ring {
  _ = input.skip_to_token()
  start = input.offset()
  var ring = List<Point>()
  read_list(edit input, (edit item, _) => {
    x = read_coordinate(edit item)
    ring.push(Point { x, y: read_coordinate(edit item) })
  })

  // An open ring may be one that was cut short, so it isn't closed for the user.
  last = ring.pop()
  if last != ring.first() {
    fail input.error_at(start, "a ring has to end where it starts")
  }

  area = geometry.signed_area(ring)
  if area == 0 {
    fail input.error_at(start, "a ring has no area, or crosses itself")
  }

  if (area > 0) != is_hole { ring.reverse() }
  ring
}

fn read_coordinate(edit input: Scanner) -> geometry.Coordinate {
  word = input.eat_word(number_chars)
  geometry.read_coordinate(word)
    else fail input.error_at(input.offset() - word.size, "expected a number from -1e12 to 1e12")
}
