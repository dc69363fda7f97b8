// Plain versions of the clerk's rule, for fence.tests. They work on a grid's cells, and know
// nothing of borders or rings.
//
// There are two, which decide about borders and corners in different ways. The one *between lots*
// measures from one lot's cells to another's, so it treats the two alike, but has no sides. The one
// *from a fence* starts from the fenced edges of any number of lots.
import ./fence { Rule }
import ./grids { Grid, cell_size }
import ./lanes { LaneRule }
import ./notices { Reason }

pub data Cell { column: Int, row: Int, label: Char }

pub fn cells_of(grid: Grid) -> List<Cell> {
  size = grid.rows.size
  List.filled_by(size * size, i => Cell {
    column: i % size,
    row: i / size,
    label: grid.at(i % size, i / size),
  })
}

pub fn squared_distance(a: Cell, b: Cell) -> Int {
  (a.column - b.column).pow(2) + (a.row - b.row).pow(2)
}

// Each pair of a parcel's cell and a lane's cell that's beside it.
fn fronts(cells: [Cell], label: Char) -> List<(Cell, Cell)> {
  cells.filter(cell => cell.label == label).flat_map(cell => {
    cells
      .filter(lane => lane.label.is_digit() and squared_distance(cell, lane) == 1)
      .map(lane => (cell, lane))
  })
}

// Along one axis, the edge that two cells share runs from the larger index to the smaller plus one.
fn gap_along(a: (Cell, Cell), b: (Cell, Cell), axis: fn(Cell) -> Int) -> Int {
  a_past_b = max(axis(a.0), axis(a.1)) - min(axis(b.0), axis(b.1)) - 1
  b_past_a = max(axis(b.0), axis(b.1)) - min(axis(a.0), axis(a.1)) - 1
  cell_size * max(0, max(a_past_b, b_past_a))
}

// A lane, and all that can be reached from it without leaving the lanes.
pub fn joined_lanes(cells: [Cell], lane: Char) -> List<Char> {
  var joined: List<Char> = [lane], done = 0
  while done < joined.size {
    for (_, beside) in fronts(cells, joined[done]) { _ = joined.push_unique(beside.label) }
    done += 1
  }

  joined
}

pub fn reason_between_lots(cells: [Cell], own: Char, other: Char, rule: Rule) -> Reason? {
  distances = cells.filter(a => a.label == own).flat_map(a => {
    cells.filter(b => b.label == other).map(b => squared_distance(a, b))
  })

  if distances.has(1) { return :border }
  if distances.has(2) and rule.counts_corners { return :corner }
  if lanes_between_lots(cells, own, other, rule.lanes).is_empty() { none } else { :lane }
}

pub fn lanes_between_lots(cells: [Cell], own: Char, other: Char, rule: LaneRule) -> List<Char> {
  lanes_from_fence(cells, fronts(cells, own), other, rule)
}

// The lanes on which the rule reaches one of the other's fronts, in the table's order.
pub fn lanes_from_fence(
  cells: [Cell],
  own_fronts: [(Cell, Cell)],
  other: Char,
  rule: LaneRule,
) -> List<Char> {
  var found = List<Char>()
  other_fronts = fronts(cells, other)
  for a in own_fronts {
    joined = joined_lanes(cells, a.1.label)
    for b in other_fronts {
      squared_gap =
        gap_along(a, b, cell => cell.column).pow(2) + gap_along(a, b, cell => cell.row).pow(2)
      is_reached = match rule {
        :stop => false
        :whole => a.1.label == b.1.label
        :within(reach) => joined.has(b.1.label) and squared_gap <= (reach.units / 1000).pow(2)
      }

      if is_reached { _ = found.push_unique(b.1.label) }
    }
  }

  found.sorted()
}

// A fence, as each pair of one of the lots' cells and a cell beyond a fenced side.
pub fn fenced_edges(cells: [Cell], lots: Str, sides: Str) -> List<(Cell, Cell)> {
  cells.filter(own => lots.char_list().has(own.label)).flat_map(own => {
    cells
      .filter(other => squared_distance(own, other) == 1 and not lots.char_list().has(other.label))
      .filter(other => sides.is_empty() or sides.char_list().has(other.label))
      .map(other => (own, other))
  })
}

pub fn reason_from_fence(cells: [Cell], fence: [(Cell, Cell)], other: Char, rule: Rule) -> Reason? {
  if fence.any(((_, beyond)) => beyond.label == other) { return :border }

  // A cell touches the edge between two others if it touches both of them.
  touches = cells.filter(cell => cell.label == other).any(cell => {
    fence.any(
      ((own, beyond)) => max(squared_distance(cell, own), squared_distance(cell, beyond)) <= 2
    )
  })

  if touches and rule.counts_corners { return :corner }
  if lanes_from_fence(cells, on_lanes(fence), other, rule.lanes).is_empty() { none } else { :lane }
}

pub fn on_lanes(fence: [(Cell, Cell)]) -> List<(Cell, Cell)> {
  fence.filter(((_, beyond)) => beyond.label.is_digit())
}
