// Gives each row an outline.
fn table_of(rows: [Str]) -> Text {
  "id,kind,owner,address,outline\n"
    + rows.map(row => "{row},\"POLYGON ((0 0, 0 1, 1 0, 0 0))\"\n").join("")
}

fn problem(text: Str) -> Text {
  _ = parse(text) catch e { return "{e}" }
  "none"
}

test "an owner is the same whatever the case or spacing, but not at another address" {
  survey = parse(table_of([
    "1,lot,Zoë Ash,\"1 Elm St\nUpton\"",
    "2,Lot, ZOE\u{308}  ASH ,1 elm\u{a0}st upton",
    "3,lot,Zoë Ash,9 Oak St",
    "Mill Lane,lane,The Village,",
  ]))

  expect survey.parcels.map(parcel => parcel.kind) == [:lot(0), :lot(0), :lot(1), :lane]
  expect survey.owners.map(owner => owner.address) == ["1 Elm St Upton", "9 Oak St"]
}

test "two people at one address are two owners" {
  survey =
    parse(table_of(["1,lot,Al Ash,1 Elm St", "2,lot,Bo Ash,1 Elm St", "3,lot,Al Ash,1 Elm St"]))
  expect survey.parcels.map(parcel => parcel.kind) == [:lot(0), :lot(1), :lot(0)]
}

test "columns may come in any order, with others among them" {
  text =
    "\u{feff}Outline,Acres, ID ,Kind,Address,Owner\r\n\"POLYGON((0 0,0 1,1 0,0 0))\",2,7,lot,,Al"
  expect parse(text).parcels == [Parcel { id: "7", kind: :lot(0) }]
}

test "a mistake is reported with its line" {
  expect problem("id,kind,owner,outline\n") == "line 1: there's no column called address"
  expect problem("") == "line 1: there's no column called id"
  expect problem(table_of([" ,lot,Al,"])) == "line 2: the id is blank"
  expect problem(table_of(["1,lot,Al,", "1 ,lane,,"])) == "line 3: the id 1 is used twice"
  expect problem(table_of(["1,lot, ,"])) == "line 2: lot 1 has no owner"
  expect problem(table_of(["1,road,,"])) == "line 2: the kind has to be lot or lane"
  expect problem(table_of([]) + "1,lot,Al,,\n")
    == "line 2: outline, character 1: expected POLYGON or MULTIPOLYGON"
}
