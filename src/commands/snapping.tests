// Rough and finely drawn tables that once cost a neighbor their letter. snap.tests draws many more
// at random.
import server/scenarios { run_command }
import ../main { build_map, printed, with_table }
import ../tables { header }

// Lots 2 and 5 end in sharp tips. Lot 3 stops 0.001 short of lot 2, and lot 6 is 0.001 over lot 5.
const tips = header + """
  1,lot,Ann,1 Elm,"POLYGON ((-20 0, 0 0, 2 0.01, 30 30, -20 30, -20 0))"
  2,lot,Bob,2 Elm,"POLYGON ((0 0, 30 0, 30 30, 2 0.01, 0 0))"
  3,lot,Cy,3 Elm,"POLYGON ((-20 -20, 30 -20, 30 -0.001, -20 -0.001, -20 -20))"
  4,lot,Di,4 Elm,"POLYGON ((80 0, 100 0, 102 0.011, 130 30, 80 30, 80 0))"
  5,lot,Ed,5 Elm,"POLYGON ((100 0, 130 0, 130 30, 102 0.011, 100 0))"
  6,lot,Flo,6 Elm,"POLYGON ((80 -20, 130 -20, 130 0.001, 80 0.001, 80 -20))"
  """

test "the border beyond a sharp tip is kept, over a slight gap or overlap" with scenarios {
  with_table(tips, () => {
    summary = """
      6 lots, 0 lanes, 6 owners, 12 borders
      parentheses: 56 bits, 4.67 per border
      directories: 544 bits, 45.33 per border
      """
    expect build_map() == printed(summary)

    expected = """
      Fence on lot 3, owned by Cy
      Fence on lot 6, owned by Flo
      Corners: not counted
      Lanes: not crossed

      Affected lots, clockwise: 4
        lot 1  shares a border
        lot 2  shares a border
        lot 4  shares a border
        lot 5  shares a border

      Notices: 4
        Ann, 1 Elm: lot 1
        Bob, 2 Elm: lot 2
        Di, 4 Elm: lot 4
        Ed, 5 Elm: lot 5

      Check by hand: the fence runs along land that isn't on the map.
      """
    expect run_command("notices map 3 6") == printed(expected)
  })
}

// Lot 1 has a rounded corner, and faces lots 2 and 3 over a lane that's 10 wide. Lot 5 has a point
// every 0.5 along its border with lot 6, which is 4 long.
const rough = header + """
  Elm,lane,,,"POLYGON ((-20 -30, 0 -30, 0 -2.5, 0.05 -2.01, 0.19 -1.54, 0.42 -1.11, 0.73 -0.73, 1.11 -0.42, 1.54 -0.19, 2.01 -0.05, 2.5 0, 90 0, 90 10, -20 10, -20 -30))"
  1,lot,Ann,1 Elm,"POLYGON ((0 -30, 0 -2.5, 0.05 -2.01, 0.19 -1.54, 0.42 -1.11, 0.73 -0.73, 1.11 -0.42, 1.54 -0.19, 2.01 -0.05, 2.5 0, 60 0, 60 -30, 0 -30))"
  2,lot,Bob,2 Elm,"POLYGON ((0 10, 20 10, 20 40, 0 40, 0 10))"
  3,lot,Cy,3 Elm,"POLYGON ((20 10, 60 10, 60 40, 20 40, 20 10))"
  4,lot,Di,4 Elm,"POLYGON ((-30 -40, 99 -40, 99 50, -30 50, -30 -40), (-20 -30, 60 -30, 60 0, 90 0, 90 10, 60 10, 60 40, 0 40, 0 10, -20 10, -20 -30))"
  5,lot,Ed,5 Elm,"POLYGON ((200 0, 220 0, 220 16, 220 16.5, 220 17, 220 17.5, 220 18, 220 18.5, 220 19, 220 19.5, 220 20, 200 20, 200 0))"
  6,lot,Flo,6 Elm,"POLYGON ((220 16, 240 16, 240 40, 220 40, 220 16))"
  7,lot,Gus,7 Elm,"POLYGON ((220 0, 240 0, 240 16, 220 16, 220 0))"
  8,lot,Hal,8 Elm,"POLYGON ((200 20, 220 20, 220 40, 200 40, 200 20))"
  """

test "a rounded corner doesn't hide the lot opposite" with scenarios {
  with_table(rough, () => {
    expect build_map("--snap {each("0.5", "0.25")}").exit_code == 0

    expected = """
      Fence on lot 1, owned by Ann
      Corners: not counted
      Lanes: frontages within 10

      Affected lots, clockwise: 3
        lot 2  is across or along a lane
        lot 3  is across or along a lane
        lot 4  shares a border

      Notices: 3
        Bob, 2 Elm: lot 2
        Cy, 3 Elm: lot 3
        Di, 4 Elm: lot 4
      """
    expect run_command("notices map 1 --across 10") == printed(expected)
    expect run_command("notices map 2 --across 10").stdout.contains("  Ann, 1 Elm: lot 1\n")
  })
}

test "a border that's drawn with many points is kept" with scenarios {
  with_table(rough, () => {
    summary = """
      8 lots, 1 lane, 8 owners, 19 borders
      parentheses: 88 bits, 4.63 per border
      directories: 544 bits, 28.63 per border
      """
    expect build_map("--snap 0.5") == printed(summary)

    expected = """
      Fence on lot 5, owned by Ed
      Corners: not counted
      Lanes: not crossed

      Affected lots, clockwise: 3
        lot 6  shares a border
        lot 7  shares a border
        lot 8  shares a border

      Notices: 3
        Flo, 6 Elm: lot 6
        Gus, 7 Elm: lot 7
        Hal, 8 Elm: lot 8

      Check by hand: lot 5 also borders land that isn't on the map.
      """
    expect run_command("notices map 5") == printed(expected)
    expect not run_command("notices map 7 --corners").stdout.contains("lot 8")
  })
}

// The lane's north side is straight, at 10. The fronts of lots 2 and 3 miss it in opposite ways.
test "a lot within the snap distance of a lane is on it, wherever the next lot is" with scenarios {
  (second, third) = each(("9.995", "10.008"), ("10.005", "9.992"))
  street = header + """
    Elm St,lane,,,"POLYGON ((0 0, 100 0, 100 10, 0 10, 0 0))"
    1,lot,Al,,"POLYGON ((0 0, 100 0, 100 -30, 0 -30, 0 0))"
    2,lot,Bo,,"POLYGON ((20 {second}, 40 {second}, 30 40, 20 {second}))"
    3,lot,Cy,,"POLYGON ((50 {third}, 60 {third}, 55 40, 50 {third}))"
    """
  with_table(street, () => {
    expect build_map().stderr == ""
    expect run_command("notices map 1 --whole-lane").stdout.contains("  Bo: lot 2\n  Cy: lot 3\n")
  })
}

// Lot 1's front is 3 long, and 0.4 from Elm. It has another point just around its east corner.
const row_end = header + """
  Elm,lane,,,"POLYGON ((-20 0, 20 0, 20 -10, -20 -10, -20 0))"
  1,lot,Ann,1 Elm,"POLYGON ((0 0.4, 3 0.4, 3.15 0.52, 3 20, 0 20, 0 0.4))"
  2,lot,Bob,2 Elm,"POLYGON ((-20 -10, 20 -10, 20 -30, -20 -30, -20 -10))"
  """

test "a point just around a corner doesn't take a lot off its lane" with scenarios {
  with_table(row_end, () => {
    expect build_map("--snap 0.5").exit_code == 0
    expect run_command("notices map 1 --across 10").stdout.contains("  Bob, 2 Elm: lot 2\n")
  })
}

test "the tables that are tried with a wide snap distance build with the default too"
    with scenarios {
  with_table(each(rough, row_end), () => { expect build_map().exit_code == 0 })
}

const crossing_summary = """
  4 lots, 0 lanes, 4 owners, 8 borders
  parentheses: 36 bits, 4.50 per border
  directories: 544 bits, 68.00 per border
  """

// Four lots' corners are within 0.2 of one another, and two of the lots have another point nearby.
const four_corners = header + """
  1,lot,Ann Finch,1 Elm,"POLYGON ((0.09 0.07, -20 0, -20 -20, 0 -20, -0.08 -0.43, 0.09 0.07))"
  2,lot,Bo Lind,2 Elm,"POLYGON ((0.06 -0.08, -20 0, -20 20, 0 20, -0.18 0.42, 0.06 -0.08))"
  3,lot,Cy Brandt,3 Elm,"POLYGON ((0.12 -0.02, 20 0, 20 20, 0 20, 0.12 -0.02))"
  4,lot,Di Rao,4 Elm,"POLYGON ((0.22 -0.05, 20 0, 20 -20, 0 -20, 0.22 -0.05))"
  """

test "an extra point near a rough corner doesn't part the lots that meet there" with scenarios {
  with_table(four_corners, () => {
    expect build_map("--snap 0.5") == printed(crossing_summary)

    with_corners = """
      Fence on lot 2, owned by Bo Lind
      Corners: counted
      Lanes: not crossed

      Affected lots, clockwise: 3
        lot 1  shares a border
        lot 3  shares a border
        lot 4  touches at a corner

      Notices: 3
        Ann Finch, 1 Elm: lot 1
        Cy Brandt, 3 Elm: lot 3
        Di Rao, 4 Elm: lot 4

      Check by hand: lot 2 also borders land that isn't on the map.
      """
    expect run_command("notices map 2 --corners") == printed(with_corners)

    without_corners = """
      Fence on lot 1, owned by Ann Finch
      Corners: not counted
      Lanes: not crossed

      Affected lots, clockwise: 2
        lot 2  shares a border
        lot 4  shares a border

      Notices: 2
        Bo Lind, 2 Elm: lot 2
        Di Rao, 4 Elm: lot 4

      Check by hand: lot 1 also borders land that isn't on the map.
      """
    expect run_command("notices map 1") == printed(without_corners)
  })
}

// The same at a slant, with up to two extra points on a side.
const slanted_corners = header + """
  1,lot,Ann Finch,1 Elm,"POLYGON ((-0.217 -0.051, -0.079 -0.411, -6.638 -18.866, 12.228 -25.504, 18.866 -6.638, 0.359 -0.103, 0.184 0.011, -0.217 -0.051))"
  2,lot,Bo Lind,2 Elm,"POLYGON ((0.021 0.179, -0.131 -0.434, -6.638 -18.866, -25.504 -12.228, -18.866 6.638, -0.302 0.337, -0.083 -0.012, 0.021 0.179))"
  3,lot,Cy Brandt,3 Elm,"POLYGON ((0.078 -0.163, -0.082 0.398, 0.434 0.778, 6.638 18.866, -12.228 25.504, -18.866 6.638, -0.708 0.335, -0.204 0.047, 0.078 -0.163))"
  4,lot,Di Rao,4 Elm,"POLYGON ((-0.134 0.050, 6.638 18.866, 25.504 12.228, 18.866 -6.638, 0.201 0.023, -0.134 0.050))"
  """

test "a long border that begins at a rough corner is kept" with scenarios {
  with_table(slanted_corners, () => {
    expect build_map("--snap 0.5") == printed(crossing_summary)

    without_corners = """
      Fence on lot 1, owned by Ann Finch
      Corners: not counted
      Lanes: not crossed

      Affected lots, clockwise: 2
        lot 2  shares a border
        lot 4  shares a border

      Notices: 2
        Bo Lind, 2 Elm: lot 2
        Di Rao, 4 Elm: lot 4

      Check by hand: lot 1 also borders land that isn't on the map.
      """
    expect run_command("notices map 1") == printed(without_corners)

    with_corners = """
      Fence on lot 1, owned by Ann Finch
      Corners: counted
      Lanes: not crossed

      Affected lots, clockwise: 3
        lot 2  shares a border
        lot 3  touches at a corner
        lot 4  shares a border

      Notices: 3
        Bo Lind, 2 Elm: lot 2
        Cy Brandt, 3 Elm: lot 3
        Di Rao, 4 Elm: lot 4

      Check by hand: lot 1 also borders land that isn't on the map.
      """
    expect run_command("notices map 1 --corners") == printed(with_corners)
  })
}

// Here the extra points make the outlines cross each other.
const tangled_corners = header + """
  1,lot,Ann Finch,1 Elm,"POLYGON ((0.17 -0.03, -0.16 0.06, -20 0, -20 -20, 0 -20, -0.07 -0.47, -0.03 -0.42, 0.17 -0.03))"
  2,lot,Bo Lind,2 Elm,"POLYGON ((0.02 -0.21, -0.48 0, -20 0, -20 20, 0 20, 0.14 0.58, -0.1 0.15, 0.02 -0.21))"
  3,lot,Cy Brandt,3 Elm,"POLYGON ((0.16 -0.09, 20 0, 20 20, 0 20, -0.2 0.35, 0.16 -0.09))"
  4,lot,Di Rao,4 Elm,"POLYGON ((-0.07 -0.1, 0.32 -0.21, 0.53 0.08, 20 0, 20 -20, 0 -20, -0.07 -0.1))"
  """

test "a rough corner isn't refused as an overlap" with scenarios {
  with_table(tangled_corners, () => {
    expect build_map("--snap 0.5") == printed(crossing_summary)

    with_corners = """
      Fence on lot 4, owned by Di Rao
      Corners: counted
      Lanes: not crossed

      Affected lots, clockwise: 3
        lot 1  shares a border
        lot 2  touches at a corner
        lot 3  shares a border

      Notices: 3
        Ann Finch, 1 Elm: lot 1
        Bo Lind, 2 Elm: lot 2
        Cy Brandt, 3 Elm: lot 3

      Check by hand: lot 4 also borders land that isn't on the map.
      """
    expect run_command("notices map 4 --corners") == printed(with_corners)
  })
}

// Lots 1 and 2 share a border that's just over 2 long, with a rough crossing at each end.
const close_crossings = header + """
  1,lot,Ann,1 Elm,"POLYGON ((-0.114 0.177, -0.028 -0.246, -0.300 0.697, -0.186 1.865, -0.374 2.005, -17.738 11.686, -19.446 4.675, -0.114 0.177))"
  2,lot,Bob,2 Elm,"POLYGON ((0.003 2.155, -0.104 1.897, -0.334 2.200, -0.184 1.180, 0.000 1.431, -0.012 0.247, 17.203 10.201, 13.812 16.443, 0.003 2.155))"
  3,lot,Cy,3 Elm,"POLYGON ((-0.041 -0.244, 1.537 -19.941, 17.203 10.201, -0.041 -0.244))"
  4,lot,Di,4 Elm,"POLYGON ((-0.078 -0.675, -0.241 -0.058, -0.445 0.302, -19.446 4.675, 1.537 -19.941, -0.078 -0.675))"
  5,lot,Ed,5 Elm,"POLYGON ((-0.234 2.204, 0.072 2.210, -1.690 21.935, -17.738 11.686, -0.234 2.204))"
  6,lot,Flo,6 Elm,"POLYGON ((0.022 2.192, -0.213 2.380, 13.812 16.443, -1.690 21.935, 0.022 2.192))"
  """

test "two rough corners aren't merged across the short border between them" with scenarios {
  with_table(close_crossings, () => {
    expect build_map("--snap 0.5").exit_code == 0

    expected = """
      Around lot 1:
        border  lot 2
        corner  lot 3
        border  lot 4
        border  unmapped land
        border  lot 5
        corner  lot 6
      """
    expect run_command("walk map 1") == printed(expected)
  })
}
