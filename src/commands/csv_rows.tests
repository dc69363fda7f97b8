// The table that --csv prints for a mail merge.
import server/scenarios { CommandResult, run_command }
import ../main { printed, refused, with_map }
import ./samples { elm, post }

test "--csv prints a header, and a row for each notice" with scenarios {
  with_map(post, () => {
    expected = """
      owner,address,lots,fence_on,also_owns
      Eva Marsh,5 Elm,"6, 9",5,5
      Di Rao,4 Elm,4,5,
      """
    expect run_command("notices map 5 --csv") == printed(expected)
  })
}

test "a row spells its owner as the notice does, and quotes only what it has to" with scenarios {
  with_map(post, () => {
    expected = """
      owner,address,lots,fence_on,also_owns
      "Finch, Ann","Flat 2, 1 Elm",1,"5, 6",
      "Robert ""Bo"" Lind",2 Elm,2,"5, 6",
      Zoë O'Brandt,,3,"5, 6",
      Gita Shah,7 Elm,"7, 8","5, 6",
      Hugo Costa,The Forge,10,"5, 6",
      Eva Marsh,5 Elm,9,"5, 6","5, 6"
      Di Rao,4 Elm,4,"5, 6",
      """
    expect run_command("notices map 6 5 6 --corners --across 10 --csv") == printed(expected)
  })
}

test "--csv goes with a fence's sides" with scenarios {
  with_map(post, () => {
    expected = """
      owner,address,lots,fence_on,also_owns
      Eva Marsh,5 Elm,"6, 9",5,5
      Gita Shah,7 Elm,8,5,
      Di Rao,4 Elm,4,5,
      """
    expect run_command("notices map 5 --csv --along 9 --corners") == printed(expected)
  })
}

test "a row has the fence's lots in the table's order, and the owner's share" with scenarios {
  with_map(post, () => {
    expected = """
      owner,address,lots,fence_on,also_owns
      Kit Orr,The Barn,13,"11, 12",
      Lea Voss,The Mill,15,"11, 12",
      Jo Pike,East Farm,14,"11, 12",12
      """
    expect run_command("notices map 12 11 --along 14 --along 13 --along 15 --csv")
      == printed(expected)
  })
}

test "with nobody to notify, --csv prints the header alone" with scenarios {
  with_map(post, () => {
    expected = """
      owner,address,lots,fence_on,also_owns
      """
    expect run_command("notices map 5 --along Elm --csv") == printed(expected)
  })
}

test "what's refused is refused in the same way with --csv, with no header" with scenarios {
  with_map(post, () => {
    expect run_command("notices map 5 --along 8 --csv")
      == refused("the fence can't run along lot 8")

    words = each(
      "map 99",
      "map Elm",
      "map 5 --along 99",
      "map 5 --along-unmapped",
      "map",
      "lots.csv 5",
      "missing 5",
      "map 5 --across 10 --whole-lane",
    )

    refusal = run_command("notices {words} --csv")
    expect refusal == run_command("notices {words}")
    expect refusal.exit_code != 0 and refusal.stdout == ""
  })
}

test "with --csv, every kind of warning goes to standard error" with scenarios {
  with_map(elm, () => {
    rows = """
      owner,address,lots,fence_on,also_owns
      John Smith,,"3, 1",2,
      Eva Marsh,Mill House,5,2,
      Gita Shah,The Forge,7,2,
      """
    warnings = """
      Check by hand: lot 2 touches land that isn't on the map at a corner.
      Check by hand: the lane rule reaches land beside Elm (lane) that isn't on the map.
      Check by hand: John Smith has no address, so lots 3, 1 may have different owners.
      """
    expect run_command("notices map 2 --corners --across 10 --csv")
      == CommandResult { stdout: "{rows}\n", stderr: "{warnings}\n" }

    expect run_command("notices map 1 --along-unmapped --whole-lane --csv") == CommandResult {
      stdout: "owner,address,lots,fence_on,also_owns\n",
      stderr: "Check by hand: the fence runs along land that isn't on the map.\n",
    }
  })
}

test "with --csv, a name can't break its row or control the terminal" with scenarios {
  with_map(elm.replace("John Smith", "\"John\r\n\u{1b}[31mSmith\""), () => {
    name = "John \u{fffd}[31mSmith"
    expect run_command("notices map 2").stdout.contains("\n  {name}: lots 3, 1\n")

    merged = run_command("notices map 2 --csv")
    expect merged.stdout.lines()[1] == "{name},,\"3, 1\",2,"
    expect merged.stderr
      == "Check by hand: {name} has no address, so lots 3, 1 may have different owners.\n"
  })
}
