import ./grids { Grid }

test "a lane keeps the shape of its borders with lots and unmapped land, and no others" {
  village = Grid { rows: ["ab.", "112"] }.village()
  var shapes = List<Text>()
  village.each_border(0, (side, land) => {
    if land is some(other) and village.is_lane(other) { return }
    label = if land is some(lot) { "{village.parcels[lot].id}" } else { "." }
    shapes.push(label + village.frontage(side).map(point => "{point}").join(""))
  })

  expect shapes.sorted() == [
    ".(500020 -20)(500000 -20)(500000 -10)",
    "a(500000 -10)(500010 -10)",
    "b(500010 -10)(500020 -10)",
  ]

  // The fourth is lane 2's.
  expect village.frontages.size == 4
}
