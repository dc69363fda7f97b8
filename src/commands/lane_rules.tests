// Which lots --across and --whole-lane list, and in what order.
import server/scenarios { run_command }
import ../main { build_map, printed, with_map, with_table }
import ../tables { header }
import ./samples { cross, upton }

test "the clerk chooses one rule about lanes" with scenarios {
  with_map(upton, () => {
    expected = """
      Fence on lot 6, owned by Finn Doyle
      Corners: not counted
      Lanes: frontages within 10

      Affected lots, clockwise: 6
        lot 2   is across or along a lane
        lot 3   is across or along a lane
        lot 7   shares a border
        lot 10  shares a border
        lot 9   shares a border
        lot 5   shares a border

      Notices: 5
        Ben Okafor, 3 Mill Lane: lot 2
        Cora Lind, 5 Mill Lane: lot 3
        Gita Shah, 6 Mill Lane: lot 7
        Ines Costa, The Old Forge: lot 10
        Elsa Marsh, 2 Mill Lane: lots 9, 5
      """
    expect run_command("notices map 6 --across 10") == printed(expected)
    expect run_command("notices map 6 --whole-lane").stdout.contains("clockwise: 8\n")
    expect run_command("notices map 6 --whole-lane --across 10").exit_code == 2
    expect run_command("notices map 6 --across -1").exit_code == 2
  })
}

// Lot 2 is opposite lot 6, and the lane is 10 wide.
test "--across allows for snapping and rounding at both frontages, and no more" with scenarios {
  (snap_distance, enough, too_little) =
    each(("0", "9.998", "9.997"), ("0.01", "9.978", "9.977"), ("0.5", "8.998", "8.997"))
  with_table(upton, () => {
    expect build_map("--snap {snap_distance}").exit_code == 0
    expect run_command("notices map 6 --across {enough}").stdout.contains("clockwise: 6\n  lot 2 ")
    expect run_command("notices map 6 --across {too_little}").stdout.contains("clockwise: 4\n")
  })
}

// The lane is 10 wide, and both lots stop 0.006 short of it.
test "the lane's width reaches the lot opposite, if both lots touch the lane" with scenarios {
  street = header + """
    Elm St,lane,,,"POLYGON ((0 0, 100 0, 100 10, 0 10, 0 0))"
    1,lot,Al,,"POLYGON ((20 -0.006, 40 -0.006, 30 -30, 20 -0.006))"
    2,lot,Bo,,"POLYGON ((20 10.006, 40 10.006, 30 40, 20 10.006))"
    """
  with_table(street, () => {
    expect build_map().stderr == ""
    expect run_command("notices map 1 --across 10").stdout.contains("  Bo: lot 2\n")
  })
}

test "lots across a footpath come clockwise, however narrow it is" with scenarios {
  far_side = each("30.05", "30.9", "31", "31.5")
  table = upton.replace(" 40,", " {far_side},").replace(" 40)", " {far_side})")
  with_map(table, () => {
    rows = run_command("notices map 6 --whole-lane").stdout.lines()[5..9]
    expect rows.map(row => row.words().list()[1]) == ["1", "2", "3", "4"]
  })
}

// Close is in lot 1's second hole. Lots 7, 6 and 8 have their fronts straight ahead of lot 5.
const order = header + """
  Close,lane,,,"POLYGON ((100 20, 160 20, 160 30, 100 30, 100 20))"
  1,lot,Ann Finch,Home Farm,"POLYGON ((0 0, 200 0, 200 100, 0 100, 0 0), (10 10, 20 10, 20 20, 10 20, 10 10), (100 20, 160 20, 160 80, 100 80, 100 20))"
  2,lot,Bo Lind,2 Close,"POLYGON ((100 30, 115 30, 115 60, 145 60, 145 30, 160 30, 160 80, 100 80, 100 30))"
  3,lot,Cy Brandt,3 Close,"POLYGON ((115 30, 130 30, 130 60, 115 60, 115 30))"
  4,lot,Di Rao,4 Close,"POLYGON ((130 30, 145 30, 145 60, 130 60, 130 30))"
  Row,lane,,,"POLYGON ((300 0, 320 0, 320 10, 310 10, 310 65, 300 65, 300 0))"
  5,lot,Eva Marsh,5 Row,"POLYGON ((300 -30, 320 -30, 320 0, 300 0, 300 -30))"
  7,lot,Gita Shah,7 Row,"POLYGON ((310 35, 330 35, 330 50, 310 50, 310 35))"
  6,lot,Finn Doyle,6 Row,"POLYGON ((310 20, 330 20, 330 35, 310 35, 310 20))"
  8,lot,Hugo Costa,8 Row,"POLYGON ((310 50, 330 50, 330 65, 310 65, 310 50))"
  """

test "lots over a lane in a second hole go clockwise around it" with scenarios {
  with_table(order, () => {
    summary = """
      8 lots, 2 lanes, 8 owners, 23 borders
      parentheses: 108 bits, 4.70 per border
      directories: 544 bits, 23.65 per border
      """
    expect build_map() == printed(summary)

    expected = """
      Fence on lot 1, owned by Ann Finch
      Corners: not counted
      Lanes: every lot on the same lane

      Affected lots, clockwise: 3
        lot 4  is across or along a lane
        lot 3  is across or along a lane
        lot 2  shares a border

      Notices: 3
        Di Rao, 4 Close: lot 4
        Cy Brandt, 3 Close: lot 3
        Bo Lind, 2 Close: lot 2

      Check by hand: lot 1 also borders land that isn't on the map.
      """
    expect run_command("notices map 1 --whole-lane") == printed(expected)
  })
}

test "lots at the same bearing go in the table's order, and not by id or distance" with scenarios {
  with_map(order, () => {
    expected = """
      Fence on lot 5, owned by Eva Marsh
      Corners: not counted
      Lanes: every lot on the same lane

      Affected lots, clockwise: 3
        lot 7  is across or along a lane
        lot 6  is across or along a lane
        lot 8  is across or along a lane

      Notices: 3
        Gita Shah, 7 Row: lot 7
        Finn Doyle, 6 Row: lot 6
        Hugo Costa, 8 Row: lot 8

      Check by hand: lot 5 also borders land that isn't on the map.
      Check by hand: the lane rule reaches land beside Row (lane) that isn't on the map.
      """
    expect run_command("notices map 5 --whole-lane") == printed(expected)
  })
}

test "--whole-lane goes clockwise around a crossroads" with scenarios {
  with_map(cross, () => {
    expected = """
      Fence on lot 1, owned by Ann
      Corners: not counted
      Lanes: every lot on the same lane

      Affected lots, clockwise: 5
        lot NW   is across or along a lane
        lot N    is across or along a lane
        lot NE   is across or along a lane
        lot ENE  is across or along a lane
        lot E    is across or along a lane

      Notices: 5
        Bob, 2 Main: lot NW
        Cy, 4 Main: lot N
        Di, 6 Main: lot NE
        Ed, 8 Main: lot ENE
        Flo, 3 Main: lot E

      Check by hand: lot 1 also borders land that isn't on the map.
      Check by hand: the lane rule reaches land beside Main (lane) that isn't on the map.
      Check by hand: the lane rule reaches land beside Side (lane) that isn't on the map.
      """
    expect run_command("notices map 1 --whole-lane") == printed(expected)
  })
}

test "the order of the lanes' rows only moves where that list begins" with scenarios {
  var rows = cross.lines()
  rows.swap(1, 2)
  with_map(rows.join("\n"), () => {
    listed = run_command("notices map 1 --whole-lane").stdout.lines()[5..10]
    expect listed.map(row => row.words().list()[1]) == ["N", "NE", "ENE", "E", "NW"]
  })
}
