// Villages for tests, drawn as rows of square cells from north to south. A letter is a lot, a digit
// is a lane, and a dot is land that isn't mapped. The lots a and A have the same owner.
import random
import ./tables { Line, Row, multipolygon, parcel_with_id, rectangle, turned, village_of }
import ./village { Village }

pub const cell_size = 10

pub data Grid { rows: List<Text> }

pub fn random_grid(seed: Int, size: Size, choices: Str = "abcdefAB12...") -> Grid {
  var rng = random.new(seed), labels = copy choices.bytes
  rng.shuffle(edit labels)
  labels.truncate(2 + rng.below(11))

  // One label is often much the commonest, so that it surrounds others.
  labels.grow_by(rng.below(3) * labels.size, labels[0])
  rows = List.filled_by(size, _ => {
    List.filled_by(size, _ => labels[rng.below(labels.size)]).utf8_lossy()
  })

  Grid { rows }
}

// Adds a row or a column of one label on each side.
pub fn Grid.framed(self, label: Str) -> Grid {
  edge: List<Text> = [label.repeat(@rows[0].size + 2)]
  Grid { rows: edge + @rows.map(row => "{label}{row}{label}") + edge }
}

// Gives the cells of several lots to the first of them, as one lot of their joint shape.
pub fn Grid.merged(self, labels: Str) -> Grid {
  rows = @rows.map(row => row.bytes.map(it => if labels.has(it) { labels[0] } else { it }))
  Grid { rows: rows.map(row => row.utf8_lossy()) }
}

// Picks some of a village's lots, at least one if there are any, and returns their shuffled labels.
pub fn random_lots(village: Village, seed: Int) -> Text {
  var rng = random.new(seed)
  var labels = village.parcels.filter(it => it.kind is not :lane).map(it => it.id[0])
  rng.shuffle(edit labels)
  labels.first_items(1 + rng.below(4)).utf8_lossy()
}

pub fn parcels_of(village: Village, labels: Str) -> List<u32> {
  labels.char_list()
    .map(label => parcel_with_id(village, "{label}") else panic("the grid has that label"))
}

pub fn Grid.at(self, column: Int, row: Int) -> Char { Char((@rows.get(row)?.get(column)) else '.') }

// Builds the village, turned by an angle in radians. Each run of cells in a row is one rectangle,
// so corners fall in the middle of sides, and once they're turned and rounded, a little off them.
pub fn Grid.village(self, angle: F64 = 0.0) -> Village {
  var parts = Map<u8, List<List<Line>>>()
  for row, cells in @rows {
    var west = 0
    for run in cells.bytes.chunks_by(label => label) {
      east = west + run.size
      if run[0] != '.' {
        parts.get_or_insert(run[0], []).push([run_outline(row, west, east, angle)])
      }

      west = east
    }
  }

  village_of(parts.keys().sorted().map(label => Row {
    id: "{Char(label)}",
    is_lane: label.is_digit(),
    owner: "{Char(label.lower_ascii())}",
    outline: multipolygon(parts[label]),
  }))
}

// The village is far from the origin, as a real survey's is.
fn run_outline(row: Int, west: Int, east: Int, angle: F64) -> Line {
  (left, right, top) = (F64(west * cell_size), F64(east * cell_size), F64(-row * cell_size))
  turned(rectangle(left, top, right, top - F64(cell_size)), angle)
    .map(((x, y)) => (500_000.0 + x, y))
}
