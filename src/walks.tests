import ./grids { Grid, parcels_of, random_grid, random_lots }

// A walk is written as a word for each contact: the parcel's label, in parentheses for a corner.
fn words(village: Village, boundary: Boundary) -> List<Text> {
  boundary.contacts.map(contact => match contact {
    :border(some(parcel), _) => "{village.parcels[parcel].id}"
    :border(none, _) => "."
    :corner(some(parcel)) => "({village.parcels[parcel].id})"
    :corner(none) => "(.)"
  })
}

fn sentence(is_hole: Bool, walked: [Text]) -> Text {
  (if is_hole { "hole " } else { "" }) + walked.join(" ")
}

fn walk_x(take rows: List<Text>) -> List<Text> {
  village = Grid { rows }.village()
  lot = parcels_of(village, "x")[0]
  around(village, lot).map(boundary => sentence(boundary.is_hole, words(village, boundary)))
}

test "a walk goes clockwise, from the first bordering parcel in the table" {
  expect walk_x(["abc", "hxd", "gfe"]) == ["b (c) d (e) f (g) h (a)"]
  expect walk_x(["cdd", "cxx", "bba"]) == ["a b c d ."]
}

test "a neighbor that's met twice is there twice" {
  expect walk_x(["aaa", "aba", "xxx"]).map(walked => walked.words().list().sorted())
    == [[".", "a", "a", "b"]]
}

test "each part and each hole has its own walk, and holes are clockwise too" {
  expect walk_x(["ax.xb"]) == ["a .", "b ."]
  expect walk_x(["xxxx", "xabx", "xccx", "xxxx"]) == [".", "hole a b c"]
  expect walk_x(["xxx..", "xax.x", "xxx.b"]) == [".", "b .", "hole a"]
}

test "holes come last, and each walk begins at its first parcel in the table" (seed: Int) {
  village = random_grid(seed, 8).village(1.0)
  for parcel in 0..village.parcels.size {
    boundaries = around(village, u32(parcel))
    expect boundaries.map(boundary => boundary.is_hole).is_sorted()
    for boundary in boundaries {
      :border(first, _) = boundary.contacts[0] else panic("a walk begins with a border")
      for contact in boundary.contacts {
        if contact is :border(some(other), _) { expect first is some(least) and least <= other }
      }
    }
  }
}

// Writes a closed walk in a way that doesn't depend on where it began.
fn least_rotation(is_hole: Bool, walked: [Text]) -> Text {
  List.filled_by(walked.size, i => sentence(is_hole, walked[i..] + walked[..i])).sorted()[0]
}

// A walker stands in a cell of the parcel, with the boundary on their left.
data Walker { column: Int, row: Int, east: Int, south: Int }

fn Walker.moved(self, ahead: Int, left: Int) -> Walker {
  Walker {
    ..self,
    column: @column + ahead * @east + left * @south,
    row: @row + ahead * @south - left * @east,
  }
}

fn Walker.sees(self, grid: Grid, ahead: Int, left: Int) -> Char {
  grid.at(@moved(ahead, left).column, @moved(ahead, left).row)
}

// The plain version of a walk, which goes a cell at a time.
fn pace_out(grid: Grid, start: Walker, edit seen: Set<Walker>) -> Text {
  own = start.sees(grid, 0, 0)
  var walker = start, walked = List<Text>(), right_turns = 0
  while seen.add(walker) {
    (beside, diagonal, ahead) =
      (walker.sees(grid, 0, 1), walker.sees(grid, 1, 1), walker.sees(grid, 1, 0))
    if ahead != own {
      if not [beside, ahead, own].has(diagonal) { walked.push("({diagonal})") }
      if diagonal != beside or diagonal != ahead { walked.push("{ahead}") }
      walker = Walker { ..walker, east: -walker.south, south: walker.east }
      right_turns += 1
    } else if diagonal != own {
      if diagonal != beside { walked.push("{diagonal}") }
      walker = walker.moved(1, 0)
    } else {
      walker = Walker { ..walker.moved(1, 1), east: walker.south, south: -walker.east }
      right_turns -= 1
    }
  }

  if walked.is_empty() { walked.push("{start.sees(grid, 0, 1)}") }

  // In a hole, the walker went counterclockwise.
  if right_turns < 0 { walked.reverse() }
  least_rotation(right_turns < 0, walked)
}

fn pace_out_all(grid: Grid) -> List<Text> {
  var walks = List<Text>(), seen = Set<Walker>()
  for row, cells in grid.rows {
    for column in 0..cells.size {
      own = grid.at(column, row)
      walker = Walker { column, row, east: 1, south: 0 }
      if own == '.' or walker.sees(grid, 0, 1) == own or seen.has(walker) { continue }
      walks.push("{own}: {pace_out(grid, walker, edit seen)}")
    }
  }

  walks.sorted()
}

fn expect_matches_pacing(grid: Grid, angle: F64) {
  village = grid.village(angle)
  var walks = List<Text>()
  for index, parcel in village.parcels {
    for boundary in around(village, u32(index)) {
      walks.push("{parcel.id}: {least_rotation(boundary.is_hole, words(village, boundary))}")
    }
  }

  expect walks.sorted() == pace_out_all(grid)
}

test "walks match pacing out the cells, however the village is turned" (
  seed: Int,
  size: u8,
  angle: u8,
) {
  expect_matches_pacing(random_grid(seed, size % 8), F64(angle))
}

test "walks match pacing out the cells of a large village" {
  expect_matches_pacing(random_grid(each(1, 2, 3), 50), 0.4)
}

// A border that runs on from one of the lots to the next is written once.
fn joint_words(village: Village, boundary: Boundary) -> List<Text> {
  var contacts = boundary.contacts[..1].map(contact => contact)
  for i in 1..boundary.contacts.size {
    if boundary.contacts[i - 1] is :border(_, a) and boundary.contacts[i] is :border(_, b) {
      if boundary.is_hole and village.map.runs_on(b, a) { continue }
      if not boundary.is_hole and village.map.runs_on(a, b) { continue }
    }

    contacts.push(boundary.contacts[i])
  }

  words(village, Boundary { ..boundary, contacts })
}

fn walk_together(take rows: List<Text>, labels: Str) -> List<Text> {
  village = Grid { rows }.village()
  boundaries = around_lots(village, Set.of(parcels_of(village, labels)))
  boundaries.map(boundary => sentence(boundary.is_hole, joint_words(village, boundary)))
}

test "lots that adjoin are walked together, and then any hole that they enclose" {
  expect walk_together(["abbc", "hxyd", "gffe"], "yx") == ["b (c) d (e) f (g) h (a)"]
  expect walk_together(["xxyy", "xaby", "xccy", "xxyy"], "xy") == [".", "hole a b c"]
  expect walk_together(["xxx", "xyx", "xxx"], "xy") == ["."]
}

test "separate groups go in the table's order, with all holes last" {
  expect walk_together(["ay.xb"], each("xy", "yx")) == ["b .", "a ."]
  expect walk_together(["ya", "bx"], "xy").size == 2
  expect walk_together(["zxa.yb.zc"], "xyz") == ["a .", "b .", "c ."]
  expect walk_together(["yyy..zzzx", "yaycdzbzx", "yyy..zzzx"], "xyz")
    == ["d .", "c .", "hole b", "hole a"]
}

test "a group goes by its first lot, even one that's wholly inside it" {
  expect walk_together(["...zzz.", "ay.zxzb", "...zzz."], "xyz") == ["b .", "a ."]
  expect walk_together(["...yyz.", "ax.ywzb", "...yzz."], "wxyz") == ["b .", "a ."]
}

test "one lot is walked together just as it is alone" (seed: Int, angle: u8) {
  village = random_grid(seed, 7).village(F64(angle))
  for parcel in 0..u32(village.parcels.size) {
    expect around_lots(village, Set.of([parcel])) == around(village, parcel)
  }
}

test "several lots are walked like one lot of their joint shape" (seed: Int, size: u8, angle: u8) {
  grid = random_grid(seed, 3 + size % 6)
  village = grid.village(F64(angle))
  labels = random_lots(village, seed)
  if labels.is_empty() { return }

  boundaries = around_lots(village, Set.of(parcels_of(village, labels)))
  expect boundaries.map(boundary => boundary.is_hole).is_sorted()

  name = "{labels[..1]}: "
  walks = boundaries.map(it => name + least_rotation(it.is_hole, joint_words(village, it)))
  expect walks.sorted() == pace_out_all(grid.merged(labels)).filter(it => it.starts_with(name))
}

test "borders and corners are mutual" (seed: Int) {
  village = random_grid(seed, 6).village(1.0)
  var meetings = List<(Bool, Int, Int)>()
  for parcel in 0..village.parcels.size {
    for contact in around(village, u32(parcel)).flat_map(boundary => boundary.contacts) {
      if contact is :border(some(other), _) { meetings.push((true, parcel, other)) }
      if contact is :corner(some(other)) { meetings.push((false, parcel, other)) }
    }
  }

  expect meetings.sorted() == meetings.map(((is_border, a, b)) => (is_border, b, a)).sorted()
}
