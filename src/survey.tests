import random
import ./tables { header }

// Makes a table of rows that are spelled out up to their outlines, mistakes and all.
fn with_outlines(rows: [Str]) -> Text {
  header + rows.map(row => "{row},\"POLYGON ((0 0, 0 1, 1 0, 0 0))\"\n").join("")
}

fn problem(text: Str) -> Text {
  _ = parse(text) catch e { return "{e}" }
  "none"
}

test "an owner is the same whatever the case or spacing, but not at another address" {
  survey = parse(with_outlines([
    "1,lot,Zoë Ash,\"1 Elm St\nUpton\"",
    "2,Lot, ZOE\u{308}  ASH ,1 elm\u{a0}st upton",
    "3,lot,Zoë Ash,9 Oak St",
    "Mill Lane,lane,The Village,",
  ]))

  expect survey.parcels.map(parcel => parcel.kind) == [:lot(0), :lot(0), :lot(1), :lane]
  expect survey.owners.map(owner => owner.address) == ["1 Elm St Upton", "9 Oak St"]
}

test "two people at one address are two owners" {
  survey = parse(with_outlines([
    "1,lot,Al Ash,1 Elm St",
    "2,lot,Bo Ash,1 Elm St",
    "3,lot,Al Ash,1 Elm St",
  ]))
  expect survey.parcels.map(parcel => parcel.kind) == [:lot(0), :lot(1), :lot(0)]
}

test "columns may come in any order, with others among them" {
  text =
    "\u{feff}Outline,Acres, ID ,Kind,Address,Owner\r\n\"POLYGON((0 0,0 1,1 0,0 0))\",2,7,lot,,Al"
  expect parse(text).parcels == [Parcel { id: "7", kind: :lot(0) }]
}

test "a mistake is reported with its line" {
  expect problem("id,kind,owner,outline\n") == "line 1: there's no column called address"
  expect problem("") == "line 1: there's no column called id"
  expect problem(with_outlines([" ,lot,Al,"])) == "line 2: the id is blank"
  expect problem(with_outlines(["1,lot,Al,", "1 ,lane,,"])) == "line 3: the id 1 is used twice"
  expect problem(with_outlines(["1,lot, ,"])) == "line 2: lot 1 has no owner"
  expect problem(with_outlines(["1,road,,"])) == "line 2: the kind has to be lot or lane"
  expect problem(with_outlines([]) + "1,lot,Al,,\n")
    == "line 2: outline, character 1: expected POLYGON or MULTIPOLYGON"
}

const marks = "\u{61c}\u{200b}\u{200e}\u{200f}\u{202a}\u{202b}\u{202c}\u{202d}\u{202e}"
  + "\u{2066}\u{2067}\u{2068}\u{2069}\u{feff}"

fn with_marks(edit rng: random.Rng, text: Str) -> Text {
  var chars = text.char_list()
  for _ in 0..rng.below(4) {
    chars.insert(rng.below(chars.size + 1), marks.char_list()[rng.below(marks.char_count())])
  }

  chars.map(it => "{it}").join("")
}

// All that's printed of a table comes from its survey, or else from its refusal.
test "invisible marks never change what's read from a table, or why it's refused" (seed: Int) {
  var rng = random.new(seed), plain = List<Text>(), marked = List<Text>()
  ids: List<Text> = ["1", "2", "3", "4", "5", " 5 a", "5  a", "6", "7", "8", "9", " "]
  names: List<Text> = ["Zoë Ash", " ZOE\u{308}  ASH", "Al", "al ", "Bo", "Cy", "שרה", ""]
  for _ in 0..3 {
    fields = [ids[rng.below(ids.size)], names[rng.below(names.size)], names[rng.below(names.size)]]
    pasted = fields.map(field => with_marks(edit rng, field))
    plain.push("{fields[0]},lot,{fields[1]},{fields[2]}")
    marked.push("{pasted[0]},lot,{pasted[1]},{pasted[2]}")
  }

  (expected, table) =
    (with_outlines(plain.map(row => row[..])), with_outlines(marked.map(row => row[..])))
  expect problem(table) == problem(expected)
  if problem(expected) == "none" { expect parse(table) == parse(expected) }
}

test "the joiners stay, and so does every other character that's near those marks" {
  for code in [(0x600, 0x630), (0x2000, 0x2080), (0xfef0, 0xff10)].flat_map(((first, end)) => {
    List.filled_by(end - first, step => u32(first + step))
  }) {
    char = Char.of(code) else panic("it's a character")
    if char.is_space() or marks.char_list().has(char) { continue }

    survey = parse(with_outlines(["1{char},lot,A{char}l,{char}"]))
    expect survey.parcels[0].id == "1{char}"
    expect survey.owners == [Owner { name: "A{char}l", address: "{char}" }]
  }
}
