import csv
import random
import ./fence { Rule }
import ./grids { parcels_of, random_grid, random_lots }
import ./lanes { LaneRule }

test "a field is quoted only for a comma or a double quote" {
  expect row(["Finch, Ann", `Robert "Bo" Lind`, `"`, ",", ""])
    == `"Finch, Ann","Robert ""Bo"" Lind","""",",",`
  expect row(["\u{feff}Zoë O'Brandt", "", "=1+1", `\.`, "a; b"])
    == "\u{feff}Zoë O'Brandt,,=1+1,\\.,a; b"
}

test "a row reads back as its five fields, whatever commas or quotes they have" (seed: Int) {
  var rng = random.new(seed)
  pieces: List<Text> = [",", `"`, `""`, `","`, " ", "'", `\`, "a", "ë", "\u{feff}"]
  rows = List.filled_by(3, _ => List.filled_by(5, _ => {
    List.filled_by(rng.below(5), _ => copy pieces[rng.below(pieces.size)]).join("")
  }))

  text = "header\n" + rows.map(fields => "{row(fields)}\n").join("")
  expect csv.rows(text, ',')[1..] == rows
}

fn with_noun(ids: Str) -> Text {
  if ids.has(',') { "lots {ids}" } else { "lot {ids}" }
}

// In a grid, the table is sorted by id, and a lot's owner is its id in lower case, with no address.
test "the rows are the list's notices, in order, under every rule" (seed: Int) {
  village = random_grid(seed, 5).village()
  labels = random_lots(village, seed)
  application = Application(parcels_of(village, labels))
  lane_rule: LaneRule = each(:stop, :within(10), :whole)
  rule = Rule { counts_corners: each(false, true), lanes: lane_rule }

  var text = ""
  findings = fence.find_neighbors(village, application, rule)
  each_line(village, application, findings.list, line => text.add("{line}\n"))

  fenced = labels.char_list().map(label => "{label}").sorted()
  var as_notices = List<Text>()
  for fields in csv.rows(text, ',')[1..] {
    [owner, address, lots, fence_on, also_owns] = fields else panic("a row has five fields")
    expect address == "" and fence_on == fenced.join(", ")
    expect also_owns == fenced.filter(id => id.lower_ascii() == owner).join(", ")

    remark = if also_owns.is_empty() { "" } else { " (also owns {with_noun(also_owns)})" }
    as_notices.push("  {owner}: {with_noun(lots)}{remark}")
  }

  lines = report.notice_list(village, application, rule, findings)
  expect as_notices == lines.split_where(line => line.is_empty())[2][1..]
}
