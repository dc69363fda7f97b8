import ./outline
import ./snap

fn borders_of(polygons: [Str]) -> Borders {
  outlines = polygons.map(rings => outline.parse("POLYGON (({rings}))"))
  Borders(Mesh(snap.draw(outlines, 0)))
}

fn describe(borders: Borders, side: u32) -> Text {
  land = if borders.parcel(side) is some(parcel) { "{parcel}" } else { "outside" }
  "{land} " + borders.path(side).map(point => "{point}").join("")
}

test "a lot by itself has one border, and its tour begins outside" {
  borders = borders_of(["0 0, 0 1, 1 0, 0 0"])
  expect borders.links.next == [0, 1]
  expect describe(borders, borders.links.starts[0]) == "outside (0 0)(1 0)(0 1)(0 0)"
}

test "a border that bends is still one border" {
  borders = borders_of(["0 0, 2 0, 3 1, 2 2, 0 0", "2 0, 3 1, 2 2, 5 1, 2 0"])
  steps = List.filled_by(borders.links.next.size, side => {
    "{describe(borders, u32(side))}, then {describe(borders, borders.links.next[side])}"
  })

  expect steps.sorted() == [
    "0 (2 0)(0 0)(2 2), then 0 (2 2)(3 1)(2 0)",
    "0 (2 2)(3 1)(2 0), then 0 (2 0)(0 0)(2 2)",
    "1 (2 0)(3 1)(2 2), then 1 (2 2)(5 1)(2 0)",
    "1 (2 2)(5 1)(2 0), then 1 (2 0)(3 1)(2 2)",
    "outside (2 0)(5 1)(2 2), then outside (2 2)(0 0)(2 0)",
    "outside (2 2)(0 0)(2 0), then outside (2 0)(5 1)(2 2)",
  ]
}
