import random
import ./outline
import ./snap/vanishing { Vanished }

fn mesh_of(polygons: [Str]) -> Mesh {
  outlines = polygons.map(rings => outline.parse("MULTIPOLYGON ((({rings})))"))
  Mesh(snap.draw(outlines, 0.01))
}

fn overlap(polygons: [Str]) -> Text {
  _ = mesh_of(polygons) catch Overlap(e) { return "{e.first} and {e.second} near {e.near}" }
  "none"
}

const square = "0 0, 9 0, 9 9, 0 9, 0 0"

test "lots that cross, coincide or lie one inside the other are refused" {
  expect overlap([square, "-1 4, 1 4, -1 6, -1 4"]) == "0 and 1 near (0 4)"
  expect overlap([square, square]) == "0 and 1 near (0 0)"
  expect overlap([square, "1 1, 2 1, 1 2, 1 1"]) == "0 and 1 near (1 1)"
  expect overlap([square, "0 4, 4 0, 9 9, 0 4"]) == "0 and 1 near (0 4)"
}

test "a lot may fill another's hole" {
  expect mesh_of(["{square}), (1 1, 2 1, 1 2, 1 1", "1 1, 2 1, 1 2, 1 1"]).edges.size == 7
}

test "an outline that crosses itself, repeats a part or has a hole outside it is refused" {
  expect overlap(["0 0, 6 6, 6 3, 0 9, 0 0"]) == "0 and 0 near (4.5 4.5)"
  expect overlap(["{square})), (({square}"]) == "0 and 0 near (0 0)"
  expect overlap(["{square}), (11 1, 12 1, 11 2, 11 1"]) == "0 and 0 near (11 1)"
  expect overlap(["{square}), (11 0, 20 0, 20 9, 11 9, 11 0"]) == "0 and 0 near (11 0)"
}

test "there's no edge between two parts of one parcel" {
  expect mesh_of(["{square})), ((9 0, 9 9, 12 0, 9 0"]).edges.size == 5
}

test "a lot that's thinner than the snap distance is refused" {
  expect mesh_of([square, "20 0, 30 0, 25 0.005, 20 0"]) fails Vanished { parcel: 1, part: none }
}

test "an overlap is refused before a lost part, but not once a whole lot is gone" {
  (inside, thin) = ("1 1, 2 1, 1 2, 1 1", "20 0, 30 0, 25 0.005, 20 0")
  with_thin_part = "{square})), ((40 0, 50 0, 45 0.005, 40 0"
  expect mesh_of([with_thin_part]) fails Vanished { parcel: 0, part: some(1) }
  expect mesh_of([with_thin_part, inside]) fails Overlap { .. }
  expect mesh_of([square, inside, thin]) fails Vanished { parcel: 2, part: none }
  expect mesh_of([with_thin_part, inside, thin]) fails Vanished { parcel: 0, part: some(1) }
}

// Whether all of b is outside one side of a, which is a clockwise triangle.
fn is_beyond_a_side(a: [Point], b: [Point]) -> Bool {
  [0, 1, 2].any(i => b.all(point => geometry.cross(a[i], a[(i + 1) % 3], point) >= 0))
}

// On so small a grid, triangles often share a point, a line or part of a side.
test "a triangle is refused exactly if it overlaps one that's there" (seed: Int) {
  var rng = random.new(seed), placed = List<List<outline.Polygon>>()
  for _ in 0..20 {
    (x, y) = (rng.below(4), rng.below(4))
    var ring = List.filled_by(3, _ => Point { x: x + rng.below(4), y: y + rng.below(4) })
    if geometry.signed_area(ring) == 0 { continue }
    if geometry.signed_area(ring) > 0 { ring.reverse() }

    others = placed.map(parts => parts[0][0])
    fits = others.all(other => is_beyond_a_side(ring, other) or is_beyond_a_side(other, ring))
    placed.push([[ring]])
    if fits {
      _ = Mesh(snap.draw(placed, 0))
    } else {
      expect Mesh(snap.draw(placed, 0)) fails Overlap { .. }
      _ = placed.pop()
    }
  }
}

test "a corner that touches a side which wasn't split for it is refused" {
  var drawing = snap.draw(
    ["0 0, 8 0, 0 -8, 0 0", "4 0, 4 4, 6 4, 4 0"].map(ring => outline.parse("POLYGON (({ring}))")),
    0,
  )

  // Points 1, 2 and 5 are (0 0), (4 0) and (8 0).
  drawing.strokes.retain(stroke => (stroke.low, stroke.high) != (1, 2))
  for edit stroke in drawing.strokes {
    if (stroke.low, stroke.high) == (2, 5) { stroke.low = 1 }
  }

  expect Mesh(drawing) fails Overlap { first: 0, second: 1, .. }
}
