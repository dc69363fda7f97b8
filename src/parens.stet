// A balanced string of parentheses, in which a one opens and a zero closes.
//
// Gap g is the place just before symbol g, and its depth is the number of pairs around it. To find
// either end of the innermost such pair, a search scans the gap's own block. If that fails, a tree
// of each block's least depth leads to the nearest block that gets shallow enough.
import ./bits { Bits, block_bits }

part proofs/parens

const fan_out = 16

pub type Parens {
  pub readonly bits: Bits,

  // Level 0 has the least depth in each block, counting the gaps at both ends. An entry of a higher
  // level is the least of 16 in the level below.
  least_depths: List<List<u32>>,
}
  claim depth_in(@bits, @bits.size) == 0 and stays_deep(@bits, 0, @bits.size, 0)
  claim @least_depths.size > 0 and @least_depths[0].size == block_count(@bits)
  claim every level, entries in @least_depths { is_level(entries, level, @bits) }

pub spec fn depth_in(symbols: Bits, gap: Int) -> Int { 2 * symbols.count(true, gap) - gap }

// Whether every gap from `first` to `last` is at least as deep as `floor`.
pub spec fn stays_deep(symbols: Bits, first: Int, last: Int, floor: Int) -> Bool {
  every gap in first..=last { depth_in(symbols, gap) >= floor }
}

// Going forward from a gap, the symbol `at` is the first to take the depth below `floor`.
pub spec fn falls_after(symbols: Bits, gap: Int, at: Int, floor: Int) -> Bool {
  gap <= at and stays_deep(symbols, gap, at, floor) and depth_in(symbols, at + 1) < floor
}

// The same, going backward.
pub spec fn falls_before(symbols: Bits, gap: Int, at: Int, floor: Int) -> Bool {
  0 <= at < gap and stays_deep(symbols, at + 1, gap, floor) and depth_in(symbols, at) < floor
}

// Returns none unless the string is balanced.
pub fn Parens.of(take packed: bits.Packed) -> Parens? {
  symbols = Bits(packed)
  if 2 * symbols.ones != symbols.size { return none }

  var level = List<u32>(), least_depths = List<List<u32>>()
  for block in 0..symbols.size.ceil_div(block_bits) {
    invariant level.size == block
      and every done in 0..block { level[done] <= least_in_block(symbols, done) }

    level.push(try u32.of(least_depth(symbols, block)))
  }

  proof never_too_shallow(symbols)
  while level.size > fan_out {
    above = level.chunks(fan_out).map(group => group.min() else panic("a chunk isn't empty"))
    prove every i in 0..level.size { i / fan_out < above.size and above[i / fan_out] <= level[i] }
    least_depths.push(replace(edit level, above))
  }

  least_depths.push(level)
  Parens { bits: symbols, least_depths }
}

fn least_depth(symbols: Bits, block: Size) -> Int {
  claim result <= least_in_block(symbols, block)

  (start, end) = (block * block_bits, min((block + 1) * block_bits, symbols.size))
  var depth = 2 * symbols.rank(start) - start, least = depth
  for index in start / 8..(end + 7) / 8 {
    invariant 8 * index > end or depth == depth_in(symbols, 8 * index)
    invariant stays_deep(symbols, start, min(8 * index, end), least)

    at = 8 * index
    var byte = u8.wrap(symbols.word(at / 64) >> (at % 64))
    if symbols.size - at < 8 { byte |= u8(0xff) <<% (symbols.size - at) }
    spec count = min(symbols.size - at, 8)
    proof depths_ahead(symbols, at, count, byte, 8)
    proof byte_summary_is_right(byte)
    least = min(least, depth - byte_table[byte].unmatched)
    depth += byte_table[byte].depth_change
  }

  proof least_is_greatest_floor(symbols, start, end, least)
  least
}

pub fn Parens.directory_bits(self) -> Int {
  @bits.directory_bits() + 32 * @least_depths.sum(level => level.size)
}

pub fn Parens.depth(self, gap: Size) -> Int {
  claim gap <= @bits.size and result == depth_in(@bits, gap)

  2 * @bits.rank(gap) - gap
}

// Where the innermost pair around a gap opens.
pub spec fn Parens.opening(self, gap: Int) -> Int {
  opaque
  spec depth = depth_in(@bits, gap)
  claim if gap >= 0 and depth > 0 { falls_before(@bits, gap, result, depth) }

  search_backward(@bits, gap, depth_in(@bits, gap))
}

// Where it closes.
pub spec fn Parens.closing(self, gap: Int) -> Int {
  opaque
  spec depth = depth_in(@bits, gap)
  claim if gap <= @bits.size and depth > 0 {
    result < @bits.size and falls_after(@bits, gap, result, depth)
  }

  search_forward(@bits, gap, depth_in(@bits, gap))
}

pub spec fn Parens.partner_of(self, at: Int) -> Int {
  if @bits.bit(at) { @closing(at + 1) } else { @opening(at) }
}

// An open's partner is a later close, a close's is an earlier open, and each is the other's.
pub proof fn Parens.partners_are_mutual(self, at: Int) {
  require 0 <= at < @bits.size

  spec partner = @partner_of(at)
  claim 0 <= partner < @bits.size and @partner_of(partner) == at
  claim @bits.bit(partner) != @bits.bit(at) and (at < partner) == @bits.bit(at)

  // Just outside the pair, the depth is the same at both ends, and all of the inside is deeper.
  spec outside = depth_in(@bits, min(at, partner))
  claim depth_in(@bits, max(at, partner) + 1) == outside
  claim stays_deep(@bits, min(at, partner) + 1, max(at, partner), outside + 1)

  depth_steps(@bits, at)
  prove depth_in(@bits, at) >= 0 and depth_in(@bits, at + 1) >= 0
  depth_steps(@bits, partner)
}

// Returns the position of a symbol's partner.
pub fn Parens.partner(self, at: Size) -> Size {
  claim at < @bits.size and result == @partner_of(at)

  if @bits.is_set(at) { @close_after(at + 1) } else { @open_before(at) }
}

// Returns where the innermost pair around a gap closes. There has to be such a pair.
pub fn Parens.close_after(self, gap: Size) -> Size {
  claim falls_after(@bits, gap, result, depth_in(@bits, gap))

  if @scan_forward(gap, 0) is some(found) { return found }

  depth = @depth(gap)
  start = @nearest_block_below(depth, gap / block_bits, 1) * block_bits
  proof blocks_stay_deep(@bits, gap / block_bits + 1, start / block_bits, depth)
  @scan_forward(start, @depth(start) - depth) else panic("the block gets that shallow")
}

// Returns where the innermost pair around a gap opens. There has to be such a pair.
pub fn Parens.open_before(self, gap: Size) -> Size {
  claim falls_before(@bits, gap, result, depth_in(@bits, gap))

  if @scan_backward(gap - 1, 0) is some(found) { return found }

  depth = @depth(gap)
  end = (@nearest_block_below(depth, (gap - 1) / block_bits, -1) + 1) * block_bits
  proof blocks_stay_deep(@bits, end / block_bits, (gap - 1) / block_bits, depth)
  @scan_backward(end - 1, @depth(end) - depth) else panic("the block gets that shallow")
}

// Reads from `first` to the end of its block, passes `skip` unmatched closes, and finds the next.
fn Parens.scan_forward(self, first: Size, skip: Size) -> Size? {
  spec floor = depth_in(@bits, first) - skip
  claim if result is some(found) {
    falls_after(@bits, first, found, floor)
  } else {
    stays_deep(@bits, first, (first / block_bits + 1) * block_bits, floor)
  }

  var at = first, left = skip
  loop {
    invariant first <= at and at / block_bits == first / block_bits
    invariant left == depth_in(@bits, at) - floor and stays_deep(@bits, first, at, floor)

    // The bits that are shifted in are opens, which can't be the answer.
    offset = at % 64
    word = ~(~@bits.word(at / 64) >> offset)
    proof depths_ahead(@bits, at, 64 - offset, word, 64)
    proof bits.whole_word_count(word)
    if unmatched_close(word, left) is some(distance) { return at + distance }
    left += 2 * word.count_ones() - 64 - offset
    at += 64 - offset
    if at % block_bits == 0 { return none }
  }
}

// The mirror image of `scan_forward`. A word that's reversed and inverted has closes for its opens.
fn Parens.scan_backward(self, first: Size, skip: Size) -> Size? {
  spec floor = depth_in(@bits, first + 1) - skip
  claim if result is some(found) {
    falls_before(@bits, first + 1, found, floor)
  } else {
    stays_deep(@bits, first / block_bits * block_bits, first + 1, floor)
  }

  var at: Int = first, left = skip
  loop {
    invariant 0 <= at <= first and at / block_bits == first / block_bits
    invariant left == depth_in(@bits, at + 1) - floor
      and stays_deep(@bits, at + 1, first + 1, floor)

    offset = 63 - at % 64
    word = ~(@bits.word(at / 64).reverse_bits() >> offset)
    prove every i in 0..64 {
      has_bit(word, i) == (i >= 64 - offset or not @bits.bit(at - i))
    } by {
      mirrored_bit(@bits.word(at / 64), offset, i)
    }

    proof depths_behind(@bits, at + 1, 64 - offset, word, 64)
    proof bits.whole_word_count(word)
    if unmatched_close(word, left) is some(distance) { return at - distance }
    left += 2 * word.count_ones() - 64 - offset
    at -= 64 - offset
    if (at + 1) % block_bits == 0 { return none }
  }
}

// Finds the nearest block with a gap that's shallower than `depth`, after `block` if `step` is 1,
// and before it if `step` is -1.
inline fn Parens.nearest_block_below(self, depth: Int, block: Size, step: Int) -> Size {
  proved require step == 1 or step == -1
  claim result < block_count(@bits) and has_searched(@bits, depth, block, step, 0, result)

  first_in_group = if step > 0 { 0 } else { fan_out - 1 }
  var level = 0, at = block + step
  while @least_depths[level][at] >= depth {
    // It climbs only at the start of a group, so the entry above covers nothing that it has passed.
    invariant has_searched(@bits, depth, block, step, level, at)

    at += step
    if at % fan_out == first_in_group and level + 1 < @least_depths.size {
      at /= fan_out
      level += 1
    }
  }

  for lower, depths in reverse @least_depths[..level] {
    invariant at < @least_depths[lower].size and has_searched(@bits, depth, block, step, lower, at)

    at = at * fan_out + first_in_group
    while depths[at] >= depth { at += step }
  }

  at
}

// Finds the close that follows `skip` others whose opens aren't in the word either.
inline fn unmatched_close(word: u64, skip: Size) -> Size? {
  claim if result is some(at) {
    at < 64 and word_stays_deep(word, at, -skip) and word_depth(word, at + 1) < -skip
  } else {
    word_stays_deep(word, 64, -skip)
  }

  proof bits.whole_word_count(~word)
  proof depth_falls_by_closes(word, 64)
  if skip >= (~word).count_ones() { return none }

  var left: Int = skip
  for index in 0..8 {
    invariant left == skip + word_depth(word, 8 * index) and word_stays_deep(word, 8 * index, -skip)

    byte = u8.wrap(word >> (8 * index))
    summary = byte_table[byte]
    proof depths_in_byte(word, 8 * index, 8 * index + 8)
    proof byte_summary_is_right(byte)
    if left < summary.unmatched {
      proof byte_position_is_right(byte, left)
      return 8 * index + summary.positions[left]
    }

    left += summary.depth_change
  }

  none
}

// What eight symbols do to the depth. `unmatched` counts the closes that have no open among them,
// and `positions` says where those are.
type ByteSummary { depth_change: i8 = 0, unmatched: u8 = 0, positions: [u8; 8] = [0; 8] }

const byte_table: [ByteSummary; 256] = summarize_bytes()

fn summarize_bytes() -> [ByteSummary; 256] {
  var summaries = [ByteSummary {}; 256]
  for byte, edit summary in summaries {
    for bit in 0..8 {
      summary.depth_change += if (byte >> bit) & 1 == 1 { 1 } else { -1 }
      if Int(summary.depth_change) + summary.unmatched < 0 {
        summary.positions[summary.unmatched] = u8(bit)
        summary.unmatched += 1
      }
    }
  }

  summaries
}
