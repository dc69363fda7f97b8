// Owners' names, and odd characters in a table.
import server/scenarios { CommandResult, run_command }
import ../main { build_map, printed, with_map, with_table }
import ./samples { cross, post, upton }

test "commas, quotes and a second spelling make no more owners" with scenarios {
  with_table(post, () => {
    summary = """
      15 lots, 1 lane, 11 owners, 42 borders
      parentheses: 172 bits, 4.10 per border
      directories: 544 bits, 12.95 per border
      """
    expect build_map() == printed(summary)
  })
}

test "invisible marks don't split an owner, or show in her notice" with scenarios {
  with_table(cross, () => {
    summary = """
      9 lots, 2 lanes, 8 owners, 30 borders
      parentheses: 128 bits, 4.27 per border
      directories: 544 bits, 18.13 per border
      """
    expect build_map() == printed(summary)
    expect run_command("notices map 8 --csv") == CommandResult {
      stdout: "owner,address,lots,fence_on,also_owns\nElsa Marsh,2 Mill Lane,\"7, 9\",8,\n",
      stderr: "Check by hand: lot 8 also borders land that isn't on the map.\n",
    }

    listed = run_command("notices map 8").stdout
    expect listed.contains("\n  lot 7  shares") and listed.contains("Lane: lots 7, 9\n")

    // An id that's typed is still matched exactly.
    expect run_command("notices map 7").exit_code == 0
    expect run_command("notices map 7\u{200e}").exit_code == 1
  })
}

test "a name can't control the terminal" with scenarios {
  with_map(upton.replace("Mill Lane", "\u{1b}[2J"), () => {
    walked = run_command("walk map 2").stdout
    expect walked.contains("[2J (lane)") and not walked.contains("\u{1b}")
  })
}
