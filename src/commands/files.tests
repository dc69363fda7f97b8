// Reading and saving files, and maps that are old or damaged.
import codec
import server/scenarios {
  CommandResult, check_all_or_nothing, check_concurrent, read_file, run_command, write_file,
}
import ../main { build_map, refused, with_map, with_table }
import ../tables { header }
import ./samples { upton, well }

test "files that are missing or mixed up" with scenarios {
  with_table(upton, () => {
    expect run_command("build lots.csv -o ./lots.csv")
      == refused("the map would overwrite lots.csv")
    expect read_file("lots.csv") == upton
    expect run_command("info lots.csv")
      == refused("lots.csv: this isn't a map. Make one with `lotmap build`")
    expect run_command("info x")
      == CommandResult { exit_code: 2, stderr: "lotmap: \"x\": no such file or folder\n" }
  })
}

test "whatever fails, the map is the old one or the new one" with scenarios {
  with_map(upton, () => {
    write_file("empty.csv", header)
    check_all_or_nothing("build empty.csv -o map", reads: ["info map"])
  })
}

test "two commands at once act as if one ran after the other" with scenarios {
  other = each("info map", "build lots.csv -o map")
  with_map(upton, () => {
    write_file("empty.csv", header)
    check_concurrent("build empty.csv -o map", other)
  })
}

// A map of one lot, in the first format.
const older_map = "TE9UTUFQMQrIBprhhnhSOl4sZVmGOapjxaECOQXfMEBCQWwKYKECUDvY"
  + "XcGZKQBBMWLgAINeWVfq3fuCPfb8+kEDBII99vz6QACCPfb8+kEPBA=="

test "an older map is refused, and the clerk is told to build it again" with scenarios {
  with_table(header, () => {
    write_file("map", codec.from_base64(older_map) else panic("it's base64"))
    expect run_command("notices map 1")
      == refused("map: the map is from an older version of lotmap. Build it again")
  })
}

// The map of `well` with --snap 0.5, as an earlier build saved it in today's format.
const saved_map = "TE9UTUFQMgp9TH5nhnhSOl4sZVmGOapjxaQCOQXfMEUxIEVsbUNBbm5FMiBFbG1DQm9iRTMgRWxt"
  + "QkN5SFBPIEJveCA5S1dhdGVyIEJvYXJkGfQBZgWkAout+LIAGSBOABkwdRlAnBkwdRlAnBkgTgai"
  + "Aout+LIZQJwZIE4ZIE4ZIE4OogKLrfiyGSBOGSBOABkgTqYCUDvYXcDFVkNFbG3BmSkAQTHBmSkB"
  + "QTLBmSkCQTPBmSkAQTTBmSkDQTVo4AMBAAIEAgWDXllX6t37gj32/PrpAT8wEII99vz6QT8Mgj32"
  + "/PrqAVdphQ8YHA=="

test "a map that an earlier build saved gives the same answers as a new one" with scenarios {
  with_table(well, () => {
    expect build_map("--snap 0.5").exit_code == 0
    write_file("saved", codec.from_base64(saved_map) else panic("it's base64"))
    for (command, options) in [("info", "--parens"), ("walk", ""), ("notices", "1 --across 9")] {
      answer = run_command("{command} saved {options}")
      expect answer.exit_code == 0 and answer == run_command("{command} map {options}")
    }
  })
}

test "a damaged map is refused" with scenarios {
  with_table(header, () => {
    write_file("map", "LOTMAP2\nnot what was saved")
    expect run_command("notices map 1") == refused("map: the map is damaged. Build it again")
  })
}
