// The list that `notices` prints for one lot or several, and the ids that it refuses.
import server/scenarios { run_command }
import ../main { printed, refused, with_map }
import ./samples { green, upton, well }

test "with no rule, only lots that share a border are listed" with scenarios {
  with_map(upton, () => {
    expected = """
      Fence on lot 11, owned by Gita Shah
      Corners: not counted
      Lanes: not crossed

      Affected lots, clockwise: 3
        lot 7   shares a border
        lot 10  shares a border
        lot 12  shares a border

      Notices: 3
        Gita Shah, 6 Mill Lane: lot 7 (also owns lot 11)
        Ines Costa, The Old Forge: lot 10
        Upton Water Board, PO Box 9: lot 12

      Check by hand: lot 11 also borders land that isn't on the map.
      """
    expect run_command("notices map 11") == printed(expected)
  })
}

test "an owner of a side and a corner gets one notice for both" with scenarios {
  with_map(upton, () => {
    expected = """
      Fence on lot 6, owned by Finn Doyle
      Corners: counted
      Lanes: not crossed

      Affected lots, clockwise: 6
        lot 7   shares a border
        lot 11  touches at a corner
        lot 10  shares a border
        lot 9   shares a border
        lot 8   touches at a corner
        lot 5   shares a border

      Notices: 4
        Gita Shah, 6 Mill Lane: lots 7, 11
        Ines Costa, The Old Forge: lot 10
        Elsa Marsh, 2 Mill Lane: lots 9, 5
        Hugo Brandt, Orchard House: lot 8
      """
    expect run_command("notices map 6 --corners") == printed(expected)
  })
}

test "several lots get one list, and their owner's notice names them all" with scenarios {
  with_map(green, () => {
    expected = """
      Fence on lot 5, owned by Eva Marsh
      Fence on lot 6, owned by Eva Marsh
      Corners: counted
      Lanes: frontages within 10

      Affected lots, clockwise: 8
        lot 1   is across or along a lane
        lot 2   is across or along a lane
        lot 3   is across or along a lane
        lot 7   shares a border
        lot 10  shares a border
        lot 9   shares a border
        lot 8   touches at a corner
        lot 4   shares a border

      Notices: 7
        Ann Finch, 1 Elm: lot 1
        Bo Lind, 2 Elm: lot 2
        Cy Brandt, 3 Elm: lot 3
        Gita Shah, 7 Elm: lots 7, 8
        Hugo Costa, The Forge: lot 10
        Eva Marsh, 5 Elm: lot 9 (also owns lots 5, 6)
        Di Rao, 4 Elm: lot 4
      """
    expect run_command("notices map 6 5 --corners --across 10") == printed(expected)
  })
}

test "a hole that several lots enclose comes last" with scenarios {
  with_map(green, () => {
    expected = """
      Fence on lot 11, owned by Ivo Nash
      Fence on lot 12, owned by Jo Pike
      Corners: not counted
      Lanes: not crossed

      Affected lots, clockwise: 6
        lot 8   shares a border
        lot 9   shares a border
        lot 10  shares a border
        lot 13  shares a border
        lot 15  shares a border
        lot 14  shares a border

      Notices: 6
        Gita Shah, 7 Elm: lot 8
        Eva Marsh, 5 Elm: lot 9
        Hugo Costa, The Forge: lot 10
        Kit Orr, The Barn: lot 13
        Lea Voss, The Mill: lot 15
        Jo Pike, East Farm: lot 14 (also owns lot 12)

      Check by hand: the fence runs along land that isn't on the map.
      """
    expect run_command("notices map 11 12") == printed(expected)
  })
}

test "lots may come in any order, and a repeat counts once" with scenarios {
  with_map(green, () => {
    expect run_command("notices map 4 4") == run_command("notices map 4")
    listed = run_command("notices map 10 4 7 10")
    expect listed == run_command("notices map 4 7 10")
    expect listed.stdout.lines()[..4] == [
      "Fence on lot 4, owned by Di Rao",
      "Fence on lot 7, owned by Gita Shah",
      "Fence on lot 10, owned by Hugo Costa",
      "Corners: not counted",
    ]

    expect listed.stdout.contains("  Gita Shah, 7 Elm: lot 8 (also owns lot 7)\n")
  })
}

test "a fence has to be on a lot" with scenarios {
  with_map(upton, () => {
    expect run_command("notices map 99") == refused("nothing on the map has the id 99")
    expect run_command("notices map 'Mill Lane'") == refused("Mill Lane is a lane, not a lot")
  })
}

test "every one of a fence's lots has to be a lot" with scenarios {
  with_map(green, () => {
    expect run_command("notices map 5 99 6") == refused("nothing on the map has the id 99")
    expect run_command("notices map 5 Elm 6") == refused("Elm is a lane, not a lot")
    expect run_command("notices map").exit_code == 2
  })
}

test "an unknown id is named before a lane" with scenarios {
  with_map(well, () => {
    expect run_command("notices map Elm 99") == refused("nothing on the map has the id 99")
    expect run_command("notices map 1 Elm") == refused("Elm is a lane, not a lot")
  })
}
