// The lines that begin "Check by hand".
import server/scenarios { run_command }
import ../main { printed, with_map }
import ./samples { elm, green }

test "a gap at a corner gets a warning if corners count" with scenarios {
  with_map(elm, () => {
    warning = "\n\nCheck by hand: lot 2 touches land that isn't on the map at a corner.\n"
    expect run_command("notices map 2 --corners").stdout.contains(warning)
    expect not run_command("notices map 2").stdout.contains("on the map")
  })
}

test "a gap over a lane gets a warning if the lane rule reaches it" with scenarios {
  with_map(elm, () => {
    warning = "Check by hand: the lane rule reaches land beside Elm (lane) that isn't on the map."
    expect run_command("notices map 2 --across 10").stdout.contains(warning)
    expect run_command("notices map 2 --across 9.978").stdout.contains(warning)
    expect not run_command("notices map 2 --across 9.977").stdout.contains("on the map")
  })
}

test "each lane gets its warning, in the table's order, after the lot's own" with scenarios {
  with_map(elm, () => {
    expected = """
      Fence on lot 3, owned by John Smith
      Corners: not counted
      Lanes: every lot on the same lane

      Affected lots, clockwise: 4
        lot 1  is across or along a lane
        lot 4  is across or along a lane
        lot 6  is across or along a lane
        lot 2  shares a border

      Notices: 4
        John Smith: lot 1 (also owns lot 3)
        Di Rao, 4 Elm: lot 4
        Finn Doyle, 6 Ash: lot 6
        Bo Lind, 2 Elm: lot 2

      Check by hand: lot 3 also borders land that isn't on the map.
      Check by hand: the lane rule reaches land beside Elm (lane) that isn't on the map.
      Check by hand: the lane rule reaches land beside Ash (lane) that isn't on the map.
      """
    expect run_command("notices map 3 --whole-lane") == printed(expected)
  })
}

test "a notice with no address and several lots gets a warning, after the others" with scenarios {
  with_map(elm, () => {
    alone = """
      Fence on lot 2, owned by Bo Lind
      Corners: not counted
      Lanes: frontages within 9

      Affected lots, clockwise: 3
        lot 3  shares a border
        lot 5  shares a border
        lot 1  shares a border

      Notices: 2
        John Smith: lots 3, 1
        Eva Marsh, Mill House: lot 5

      Check by hand: John Smith has no address, so lots 3, 1 may have different owners.
      """
    expect run_command("notices map 2 --across 9") == printed(alone)

    with_others = """
      Fence on lot 2, owned by Bo Lind
      Corners: counted
      Lanes: frontages within 10

      Affected lots, clockwise: 4
        lot 3  shares a border
        lot 5  shares a border
        lot 7  touches at a corner
        lot 1  shares a border

      Notices: 3
        John Smith: lots 3, 1
        Eva Marsh, Mill House: lot 5
        Gita Shah, The Forge: lot 7

      Check by hand: lot 2 touches land that isn't on the map at a corner.
      Check by hand: the lane rule reaches land beside Elm (lane) that isn't on the map.
      Check by hand: John Smith has no address, so lots 3, 1 may have different owners.
      """
    expect run_command("notices map 2 --corners --across 10") == printed(with_others)
  })
}

test "a fence that ends at unmapped land gets the corner's warning" with scenarios {
  with_map(green, () => {
    expected = """
      Fence on lot 4, owned by Di Rao
      Fence on lot 5, owned by Eva Marsh
      Along: lot 8, lot 9
      Corners: counted
      Lanes: not crossed

      Affected lots, clockwise: 3
        lot 6  touches at a corner
        lot 9  shares a border
        lot 8  shares a border

      Notices: 2
        Eva Marsh, 5 Elm: lots 6, 9 (also owns lot 5)
        Gita Shah, 7 Elm: lot 8

      Check by hand: the fence touches land that isn't on the map at a corner.
      """
    expect run_command("notices map 4 5 --along 9 --along 8 --along 9 --corners")
      == printed(expected)
  })
}

test "a fence along unmapped land gets the border's warning" with scenarios {
  with_map(green, () => {
    expected = """
      Fence on lot 4, owned by Di Rao
      Along: lot 8, unmapped land
      Corners: not counted
      Lanes: every lot on the same lane

      Affected lots, clockwise: 1
        lot 8  shares a border

      Notices: 1
        Gita Shah, 7 Elm: lot 8

      Check by hand: the fence runs along land that isn't on the map.
      """
    expect run_command("notices map 4 --along-unmapped --along 8 --whole-lane") == printed(expected)
  })
}

test "either option, or several lots, makes the warnings speak of the fence" with scenarios {
  (options, warning) = each(
    ("4 --along-unmapped --corners", "the fence runs along land that isn't on the map."),
    ("4 --along 8 --corners", "the fence touches land that isn't on the map at a corner."),
    ("4 --along 8", ""),
    ("4 --along 5 --corners", ""),
    ("4 5", "the fence runs along land that isn't on the map."),
    ("4 4", "lot 4 also borders land that isn't on the map."),
  )

  with_map(green, () => {
    listed = run_command("notices map {options}")
    expect listed.exit_code == 0
    expect (listed.stdout.trim_end().cut_text("Check by hand: ").1 else "") == warning
  })
}
