// What `walk` prints.
import server/scenarios { run_command }
import ../main { printed, refused, with_map }
import ./samples { elm, upton, well }

test "a walk names each border and corner" with scenarios {
  with_map(upton, () => {
    expected = """
      Around lot 11:
        border  lot 7
        border  unmapped land
        border  lot 10
        corner  lot 6
      Around a hole in lot 11:
        border  lot 12
      Around lot 2:
        border  Mill Lane (lane)
        border  lot 1
        border  unmapped land
        border  lot 3
      """
    expect run_command("walk map 11 2") == printed(expected)
    expect run_command("walk map").stdout.count("Around") == 14
    expect run_command("walk map 2 99") == refused("nothing on the map has the id 99")
  })
}

test "a walk names only the corners that are mapped" with scenarios {
  with_map(elm, () => {
    expected = """
      Around lot 2:
        border  Elm (lane)
        border  lot 3
        border  lot 5
        corner  lot 7
        border  lot 1
      """
    expect run_command("walk map 2") == printed(expected)
  })
}

test "a walk goes around a lot, its hole and a lane" with scenarios {
  with_map(well, () => {
    expected = """
      Around lot 2:
        border  Elm (lane)
        border  unmapped land
        border  lot 4
        corner  lot 3
        border  lot 1
      Around a hole in lot 2:
        border  lot 5
      Around Elm (lane):
        border  lot 1
        border  unmapped land
        border  lot 2
      """
    expect run_command("walk map 2 Elm") == printed(expected)
  })
}
