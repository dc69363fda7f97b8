// Reads the village's table of lots and lanes, which is a CSV file with a row for each.
import csv
import unicode
import ./outline { Polygon }

pub data Owner { name: Text, address: Text }

// A lot has the index of its owner.
pub type Kind = lot(u32) | lane

pub data Parcel { id: Text, kind: Kind }

pub data Survey {
  parcels: List<Parcel> = [],
  outlines: List<List<Polygon>> = [],  // One for each parcel.
  owners: List<Owner> = [],            // Each is here once, as first spelled.
}

pub data BadRow { line: Int, message: Text }

pub BadRow is Shown {
  fn text(self) -> Text { "line {@line}: {@message}" }
}

const columns: List<Text> = ["id", "kind", "owner", "address", "outline"]

pub fn parse(text: Str) -> Survey {
  var rows = csv.named_reader(text, ',')
  rows.rename_columns(name => name.trim().lower_ascii())
  for column in columns {
    if not rows.names.has(column) { fail bad_row(rows, "there's no column called {column}") }
  }

  var survey = Survey {}, ids = Set<Text>(), owner_indexes = Map<(Text, Text), u32>()
  while rows.next() {
    id = read_name(rows, "id")
    if id.is_empty() { fail bad_row(rows, "the id is blank") }
    if not ids.add(id) { fail bad_row(rows, "the id {id} is used twice") }

    kind: Kind = match one_line(cell(rows, "kind")).lower_ascii() {
      "lane" => :lane
      "lot" => {
        owner = Owner { name: read_name(rows, "owner"), address: read_name(rows, "address") }
        if owner.name.is_empty() { fail bad_row(rows, "lot {id} has no owner") }

        key = (unicode.name_key(owner.name), unicode.name_key(owner.address))
        index = owner_indexes.get_or_insert(key, u32(survey.owners.size))
        if index == survey.owners.size { survey.owners.push(owner) }
        :lot(index)
      }
      else => fail bad_row(rows, "the kind has to be lot or lane")
    }

    parts = outline.parse(cell(rows, "outline")) catch e {
      fail bad_row(rows, "outline, character {e.offset + 1}: {e.message}")
    }

    survey.parcels.push(Parcel { id, kind })
    survey.outlines.push(parts)
  }

  survey
}

fn bad_row(rows: csv.Reader, message: Str) -> BadRow { BadRow { line: rows.line, message } }

fn cell(rows: csv.Reader, column: Str) -> Str {
  rows.get(column) else panic("the columns were checked")
}

// The marks go first, since one may stand between two spaces.
fn read_name(rows: csv.Reader, column: Str) -> Text {
  var visible = ""
  for char in cell(rows, column).chars {
    if not is_invisible_mark(char) { visible.push_char(char) }
  }

  one_line(visible)
}

// Pasting leaves these. The joiners U+200C and U+200D aren't among them, since they're part of how
// some names are spelled.
fn is_invisible_mark(char: Char) -> Bool {
  char is '\u{61c}' | '\u{200b}' | '\u{200e}' | '\u{200f}' | '\u{feff}'
    or char is '\u{202a}'..='\u{202e}' | '\u{2066}'..='\u{2069}'
}

// Puts single spaces between the words.
fn one_line(text: Str) -> Text { unicode.words(text).join(" ") }
