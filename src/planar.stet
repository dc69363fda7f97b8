// A planar map in four bits for each border (Turán's encoding), which is walked without unpacking.
//
// A *ring* is one closed boundary of a piece of land. A *border* is a stretch that two rings share,
// and it has a *side* in each. A ring's sides are in order, with its land on the right hand. Rings
// that are joined by borders make an *island*.
//
// The encoding tours a spanning tree of each island's rings, and writes a symbol for every side:
//
//   (  )   a border of the tree. The tour crosses it, goes around the ring there, and comes back.
//   [  ]   any other border, which the tour passes once on each side.
//
// One more pair of parentheses encloses each island, so ring n is the nth pair. Three lots that are
// slices of a pie come out as ((([([[))])]]). Borders don't cross, so the brackets are balanced
// too. A symbol takes one bit to say which kind it is, and one to say whether it opens.
import ./bits { Bits, Packed }
import ./parens { Parens, depth_in }

part proofs/planar

// A map as plain links. The sides of border b are numbered 2b and 2b + 1.
pub data Links {
  next: List<u32>,    // The side that follows each side in its ring.
  starts: List<u32>,  // An island's tour begins at the first of these that's in it.
}

pub data Strings {
  kinds: Packed = Packed {},  // A one for a parenthesis, and a zero for a bracket.
  tree: Packed = Packed {},
  others: Packed = Packed {},
}

fn Strings.add_paren(edit self, opens: Bool) {
  @kinds.push(true)
  @tree.push(opens)
}

fn Strings.add_bracket(edit self, opens: Bool) {
  @kinds.push(false)
  @others.push(opens)
}

pub data Encoding {
  strings: Strings,
  first_sides: List<u32>,  // For each ring, the number that its first side had in the links.
}

type BorderState = unseen | in_tree | passed

pub fn encode(links: Links) -> Encoding {
  var strings = Strings {}, first_sides = List<u32>()
  var states = List.filled(links.next.size / 2, BorderState.unseen)
  var is_reached = List.filled(links.next.size, false)
  for start in links.starts {
    if is_reached[start] { continue }

    mark_ring(links, start, edit is_reached)
    first_sides.push(start)
    strings.add_paren(true)
    var side = start
    loop {
      edit state = states[side / 2]
      if not is_reached[side ^ 1] {
        strings.add_paren(true)
        state = :in_tree
        side = links.next[side ^ 1]
        mark_ring(links, side, edit is_reached)
        first_sides.push(side)
      } else if state is :in_tree {
        strings.add_paren(false)
        side = links.next[side ^ 1]
      } else {
        strings.add_bracket(state is :unseen)
        state = :passed
        side = links.next[side]
      }

      if side == start { break }
    }

    strings.add_paren(false)
  }

  Encoding { strings, first_sides }
}

fn mark_ring(links: Links, first: u32, edit is_reached: [Bool]) {
  var side = first
  while not is_reached[side] {
    is_reached[side] = true
    side = links.next[side]
  }
}

pub type PlanarMap { kinds: Bits, tree: Parens, others: Parens, pub readonly islands: Size = 0 }
  claim @kinds.ones == @tree.bits.size and @kinds.size - @kinds.ones == @others.bits.size

// A side, given by how many symbols of each kind come before it. Keeping both counts saves a rank
// at every step.
pub type Side { parens: Size, brackets: Size }

pub fn Side.position(self) -> Size { @parens + @brackets }

// The same, for claims.
pub spec fn Side.at(self) -> Int { @parens + @brackets }

// Returns none unless the strings spell a series of whole islands.
pub fn PlanarMap.of(take strings: Strings) -> PlanarMap? {
  Strings { kinds, tree, others } = take strings
  if not (kinds.is_well_formed() and tree.is_well_formed() and others.is_well_formed()) {
    return none
  }

  var map = PlanarMap {
    kinds: Bits(kinds),
    tree: try Parens.of(tree),
    others: try Parens.of(others),
  }

  if map.kinds.ones != map.tree.bits.size { return none }
  if map.kinds.size - map.kinds.ones != map.others.bits.size { return none }

  var start = Side { parens: 0, brackets: 0 }
  while start.position() < map.kinds.size {
    if not map.is_paren(start) { return none }
    end = map.opposite(start)
    if end.position() == start.position() + 1 or map.others.depth(end.brackets) > 0 { return none }
    map.islands += 1
    start = Side { ..end, parens: end.parens + 1 }
  }

  map
}

pub fn PlanarMap.strings(self) -> Strings {
  Strings { kinds: @kinds.packed(), tree: @tree.bits.packed(), others: @others.bits.packed() }
}

pub fn PlanarMap.ring_count(self) -> Size { @tree.bits.ones }

pub fn PlanarMap.border_count(self) -> Int { @kinds.size / 2 - @islands }

pub fn PlanarMap.string_bits(self) -> Int { @kinds.size + @tree.bits.size + @others.bits.size }

pub fn PlanarMap.directory_bits(self) -> Int {
  @kinds.directory_bits() + @tree.directory_bits() + @others.directory_bits()
}

// Spells out the two strings, interleaved.
pub fn PlanarMap.symbols(self) -> Text {
  var text = "", parens = 0
  for at in 0..@kinds.size {
    if @kinds.is_set(at) {
      text.push(if @tree.bits.is_set(parens) { '(' } else { ')' })
      parens += 1
    } else {
      text.push(if @others.bits.is_set(at - parens) { '[' } else { ']' })
    }
  }

  text
}

// Whether a ring is the one at which its island's tour begins.
pub fn PlanarMap.is_root(self, ring: Size) -> Bool { @tree.bits.select(true, ring) == 2 * ring }

pub spec fn PlanarMap.symbol_count(self) -> Int { @kinds.size }

// The ring of the symbol at a position, which is the innermost pair of parentheses around the gap
// before it. The symbol that opens an island has none.
pub spec fn PlanarMap.ring_at(self, at: Int) -> Int? {
  opaque
  gap = @kinds.count(true, at)
  if depth_in(@tree.bits, gap) > 0 { @tree.bits.count(true, @tree.opening(gap)) } else { none }
}

// The pair around an island isn't a border, since only one of its symbols is in a ring.
pub spec fn PlanarMap.is_side_of(self, ring: Int, at: Int) -> Bool {
  @ring_at(at) == ring and @ring_at(@opposite_at(at)) is not none
}

pub fn PlanarMap.ring_of(self, side: Side) -> Size {
  claim if @has(side) { @ring_at(side.at()) == result }

  @tree.bits.rank(@tree.open_before(side.parens))
}

// Whether a side's two counts are those of one of this map's symbols.
pub spec fn PlanarMap.has(self, side: Side) -> Bool {
  side.at() < @kinds.size and side.parens == @kinds.count(true, side.at())
}

// The position of the symbol that's paired with the one at `at`.
pub spec fn PlanarMap.opposite_at(self, at: Int) -> Int {
  opaque
  kind = @kinds.bit(at)
  index = @kinds.count(kind, at)
  @kinds.position_of(kind, if kind { @tree.partner_of(index) } else { @others.partner_of(index) })
}

// Every border has exactly two sides: the opposite of a side's opposite is that side.
pub proof fn PlanarMap.borders_have_two_sides(self, side: Side) {
  require @has(side)
  claim if @opposite(side) returns far and @opposite(far) returns back {
    far != side and back == side
  }

  @opposites_are_mutual(side.at())
}

// Returns the other side of the same border.
pub fn PlanarMap.opposite(self, side: Side) -> Side {
  claim if @has(side) { @has(result) and result.at() == @opposite_at(side.at()) }

  if @is_paren(side) { return @paren_at(@tree.partner(side.parens)) }

  brackets = @others.partner(side.brackets)
  Side { parens: @kinds.select(false, brackets) - brackets, brackets }
}

// Returns the side that follows in the same ring.
fn PlanarMap.next(self, side: Side) -> Side {
  @side_after(if @is_paren(side) { @opposite(side) } else { side })
}

// Returns each side of a ring in order, with the side that's opposite it.
pub fn PlanarMap.sides(self, ring: Size) -> List<(Side, Side)> {
  claim every (side, opposite) in result {
    @has(side)
      and @ring_at(side.at()) == ring
      and @has(opposite)
      and opposite.at() == @opposite_at(side.at())
  }

  // No side is missed, and none comes twice.
  claim every at in 0..@symbol_count() {
    if @is_side_of(ring, at) {
      any (side, _) in result { side.at() == at }
    }
  }

  claim every i in 1..result.size { result[i - 1].0.at() < result[i].0.at() }

  first = @side_after(@paren_at(@tree.bits.select(true, ring)))
  proof @walk_begins(ring)
  var side = first, sides = List<(Side, Side)>()
  loop {
    // The walk stays in its ring, and only moves forward until it's back at the start.
    invariant @has(side) and @ring_at(side.at()) == ring and first.at() <= side.at()
    invariant if sides.last() is some((last, _)) { last.at() < side.at() }
    invariant every at in 0..side.at() {
      if @is_side_of(ring, at) {
        any (passed, _) in sides { passed.at() == at }
      }
    }

    opposite = @opposite(side)
    sides.push((side, opposite))
    proof @walk_skips_nothing(ring, side.at())
    side = @side_after(if @is_paren(side) { opposite } else { side })
    if side == first { return sides }
  }
}

// One closed boundary of some land, which may span several rings. Each side comes with its
// opposite, and has the land on its right hand, so the sides of a hole run counterclockwise.
pub data Outline { is_hole: Bool, sides: List<(Side, Side)> }

// Links sides into the outlines that some rings would have if they were one piece of land. It takes
// all of their sides, except those of the borders between them, in the order of the strings.
pub fn PlanarMap.outlines(self, sides: [(Side, Side)]) -> List<Outline> {
  // No side is lost, and none is added.
  claim every pair: (Side, Side) {
    (any outline in result { outline.sides.has(pair) }) == sides.has(pair)
  }

  var indexes = Map<Side, Size>()
  for index, (side, _) in sides { indexes[side] = index }

  var outlines = List<Outline>(), is_linked = List.filled(sides.size, false)
  for first in 0..sides.size {
    invariant every outline in outlines {
      every pair in outline.sides { sides.has(pair) }
    }

    invariant every i in 0..first { is_linked[i] }

    var index = first, linked = List<(Side, Side)>()
    while not is_linked[index] {
      invariant every pair in linked { sides.has(pair) }
      invariant (index == first or is_linked[first]) and every i in 0..first { is_linked[i] }
      invariant every i, pair in sides {
        if is_linked[i] {
          linked.has(pair) or any outline in outlines { outline.sides.has(pair) }
        }
      }

      is_linked[index] = true
      linked.push(sides[index])
      index = @next_among(sides[index].0, indexes)
    }

    if not linked.is_empty() { outlines.push(@outline_of(linked)) }
  }

  outlines
}

// Turns about the corner where a side ends, past any borders between the rings.
fn PlanarMap.next_among(self, side: Side, indexes: Map<Side, Size>) -> Size {
  var following = @next(side)
  loop {
    if indexes.get(following) is some(index) { return index }
    following = @next(@opposite(following))
  }
}

// `sides` begins with the one that's first in the strings.
fn PlanarMap.outline_of(self, take sides: List<(Side, Side)>) -> Outline {
  claim is_permutation(result.sides, old sides)

  // The tour comes from outside the island, so it meets a hole from our side first, and an outer
  // edge from the far side.
  is_hole = sides.all(((_, opposite)) => sides[0].0.position() < opposite.position())

  // A walk mustn't begin partway along what would be a single border.
  for start in 0..sides.size {
    if not @runs_on(sides[(start - 1).floor_mod(sides.size)].1, sides[start].1) {
      sides.rotate_left(start)
      break
    }
  }

  Outline { is_hole, sides }
}

// Given the opposites of two sides in a row of an outline, says whether no other land reaches the
// point between them. They'd be a single border if the outline were one ring.
pub fn PlanarMap.runs_on(self, earlier: Side, later: Side) -> Bool { @next(later) == earlier }

// Calls `visit` with each ring that reaches the corner between two sides in a row of an outline,
// other than the outline's own there and the two that border it. They come counterclockwise.
pub fn PlanarMap.each_ring_at_corner(self, side: Side, next_opposite: Side, visit: fn(Size)) {
  if next_opposite == side { return }

  // Each step goes from one side that ends at this corner to the next one that does.
  var current = @turn(next_opposite)
  while current != side {
    following = @turn(current)
    if following != side { visit(@ring_of(current)) }
    current = following
  }
}

fn PlanarMap.turn(self, side: Side) -> Side { @opposite(@next(side)) }

fn PlanarMap.is_paren(self, side: Side) -> Bool { @kinds.is_set(side.position()) }

fn PlanarMap.paren_at(self, parens: Size) -> Side {
  Side { parens, brackets: @kinds.select(true, parens) - parens }
}

// Returns the tour's next side. The pair around an island isn't a border, so the tour wraps there.
fn PlanarMap.side_after(self, side: Side) -> Side {
  claim if @has(side) { @has(result) and result.at() == @after_at(side.at()) } by {
    @kinds.count_steps(side.at())
  }

  is_paren = Int(@is_paren(side))
  after = Side { parens: side.parens + is_paren, brackets: side.brackets + 1 - is_paren }
  if @is_paren(after) and not @tree.bits.is_set(after.parens) and @tree.depth(after.parens) == 1 {
    start = @opposite(after)
    return Side { ..start, parens: start.parens + 1 }
  }

  after
}
