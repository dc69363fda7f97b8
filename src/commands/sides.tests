// A fence along only some sides.
import server/scenarios { run_command }
import ../main { printed, refused, with_map }
import ./samples { elm, green }

test "a front fence reaches the lots next door by way of the lane" with scenarios {
  with_map(green, () => {
    expected = """
      Fence on lot 5, owned by Eva Marsh
      Along: Elm (lane)
      Corners: not counted
      Lanes: frontages within 10

      Affected lots, clockwise: 4
        lot 4  is across or along a lane
        lot 1  is across or along a lane
        lot 2  is across or along a lane
        lot 6  is across or along a lane

      Notices: 4
        Di Rao, 4 Elm: lot 4
        Ann Finch, 1 Elm: lot 1
        Bo Lind, 2 Elm: lot 2
        Eva Marsh, 5 Elm: lot 6 (also owns lot 5)
      """
    expect run_command("notices map 5 --along Elm --across 10") == printed(expected)
  })
}

test "the lots next door touch a back fence at a corner, and no lane is crossed" with scenarios {
  with_map(green, () => {
    expected = """
      Fence on lot 5, owned by Eva Marsh
      Along: lot 9
      Corners: counted
      Lanes: frontages within 10

      Affected lots, clockwise: 4
        lot 6  touches at a corner
        lot 9  shares a border
        lot 8  touches at a corner
        lot 4  touches at a corner

      Notices: 3
        Eva Marsh, 5 Elm: lots 6, 9 (also owns lot 5)
        Gita Shah, 7 Elm: lot 8
        Di Rao, 4 Elm: lot 4
      """
    expect run_command("notices map 5 --along 9 --corners --across 10") == printed(expected)
  })
}

test "the sides are printed in the table's order, with unmapped land last" with scenarios {
  with_map(green, () => {
    listed = run_command("notices map 4 5 --along-unmapped --along 9 --along 6 --along Elm")
    expect listed.stdout.lines()[2] == "Along: Elm (lane), lot 6, lot 9, unmapped land"
  })
}

test "a fence can run only along what its lots border" with scenarios {
  (options, side) = each(
    ("5 --along 9 --along 8 --corners", "lot 8"),
    ("5 --along 2 --across 10", "lot 2"),
    ("5 --along 5", "lot 5"),
    ("5 6 --along 6", "lot 6"),
    ("9 --along Elm", "Elm (lane)"),
    ("5 6 --along 9 --along-unmapped", "unmapped land"),
    ("5 --along-unmapped --along 8 --along 7", "lot 7"),
  )

  with_map(green, () => {
    expect run_command("notices map {options}") == refused("the fence can't run along {side}")
  })
}

test "a side has to be on the map" with scenarios {
  with_map(green, () => {
    expect run_command("notices map 5 --along 99") == refused("nothing on the map has the id 99")
  })
}

// Lot 2 meets unmapped land at one point.
test "a corner isn't enough to run along unmapped land" with scenarios {
  with_map(elm, () => {
    expect run_command("notices map 2 --along-unmapped --corners")
      == refused("the fence can't run along unmapped land")
  })
}
