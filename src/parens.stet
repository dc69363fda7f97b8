// A balanced string of parentheses, in which a one opens and a zero closes.
//
// Gap g is the place just before symbol g, and its depth is the number of pairs around it. To find
// either end of the innermost such pair, a search scans the gap's own block. If that fails, a tree
// of each block's least depth leads to the nearest block that gets shallow enough.
import ./bits { Bits, block_bits }

const fan_out = 16

pub type Parens {
  pub readonly bits: Bits,

  // Level 0 has the least depth in each block, counting the gaps at both ends. An entry of a higher
  // level is the least of 16 in the level below.
  least_depths: List<List<u32>>,
}

// Returns none unless the string is balanced.
pub fn Parens.of(take packed: bits.Packed) -> Parens? {
  symbols = Bits(packed)
  if 2 * symbols.ones != symbols.size { return none }

  var level = List<u32>(), least_depths = List<List<u32>>()
  for start in 0..symbols.size by block_bits { level.push(try u32.of(least_depth(symbols, start))) }
  while level.size > fan_out {
    above = level.chunks(fan_out).map(group => group.min() else panic("a chunk isn't empty"))
    least_depths.push(replace(edit level, above))
  }

  least_depths.push(level)
  Parens { bits: symbols, least_depths }
}

// Returns the least depth in the block that begins at `start`.
fn least_depth(symbols: Bits, start: Size) -> Int {
  var depth = 2 * symbols.rank(start) - start, least = depth
  for at in start..min(start + block_bits, symbols.size) by 8 {
    var byte = u8.wrap(symbols.word(at / 64) >> (at % 64))
    if symbols.size - at < 8 { byte |= u8(0xff) <<% (symbols.size - at) }
    least = min(least, depth - byte_table[byte].unmatched)
    depth += byte_table[byte].depth_change
  }

  least
}

pub fn Parens.directory_bits(self) -> Int {
  @bits.directory_bits() + 32 * @least_depths.sum(level => level.size)
}

pub fn Parens.depth(self, gap: Size) -> Int { 2 * @bits.rank(gap) - gap }

// Returns the position of a symbol's partner.
pub fn Parens.partner(self, at: Size) -> Size {
  if @bits.is_set(at) { @close_after(at + 1) } else { @open_before(at) }
}

// Returns where the innermost pair around a gap closes. There has to be such a pair.
pub fn Parens.close_after(self, gap: Size) -> Size {
  if @scan_forward(gap, 0) is some(found) { return found }

  depth = @depth(gap)
  start = @nearest_block_below(depth, gap / block_bits, 1) * block_bits
  @scan_forward(start, @depth(start) - depth) else panic("the block gets that shallow")
}

// Returns where the innermost pair around a gap opens. There has to be such a pair.
pub fn Parens.open_before(self, gap: Size) -> Size {
  if @scan_backward(gap - 1, 0) is some(found) { return found }

  depth = @depth(gap)
  end = (@nearest_block_below(depth, (gap - 1) / block_bits, -1) + 1) * block_bits
  @scan_backward(end - 1, @depth(end) - depth) else panic("the block gets that shallow")
}

// Reads from `first` to the end of its block, passes `skip` unmatched closes, and finds the next.
fn Parens.scan_forward(self, first: Size, skip: Size) -> Size? {
  var at = first, left = skip
  loop {
    // The bits that are shifted in are opens, which can't be the answer.
    offset = at % 64
    word = ~(~@bits.word(at / 64) >> offset)
    if unmatched_close(word, left) is some(distance) { return at + distance }
    left += 2 * word.count_ones() - 64 - offset
    at += 64 - offset
    if at % block_bits == 0 { return none }
  }
}

// The mirror image of `scan_forward`. A word that's reversed and inverted has closes for its opens.
fn Parens.scan_backward(self, first: Size, skip: Size) -> Size? {
  var at: Int = first, left = skip
  loop {
    offset = 63 - at % 64
    word = ~(@bits.word(at / 64).reverse_bits() >> offset)
    if unmatched_close(word, left) is some(distance) { return at - distance }
    left += 2 * word.count_ones() - 64 - offset
    at -= 64 - offset
    if (at + 1) % block_bits == 0 { return none }
  }
}

// Finds the nearest block with a gap that's shallower than `depth`, after `block` if `step` is 1,
// and before it if `step` is -1.
inline fn Parens.nearest_block_below(self, depth: Int, block: Size, step: Int) -> Size {
  first_in_group = if step > 0 { 0 } else { fan_out - 1 }
  var level = 0, at = block + step
  while @least_depths[level][at] >= depth {
    at += step
    if at % fan_out == first_in_group and level + 1 < @least_depths.size {
      at /= fan_out
      level += 1
    }
  }

  for depths in reverse @least_depths[..level] {
    at = at * fan_out + first_in_group
    while depths[at] >= depth { at += step }
  }

  at
}

// Finds the close that follows `skip` others whose opens aren't in the word either.
inline fn unmatched_close(word: u64, skip: Size) -> Size? {
  if skip >= (~word).count_ones() { return none }

  var left: Int = skip
  for shift in 0..64 by 8 {
    byte = byte_table[u8.wrap(word >> shift)]
    if left < byte.unmatched { return shift + byte.positions[left] }
    left += byte.depth_change
  }

  none
}

// What eight symbols do to the depth. `unmatched` counts the closes that have no open among them,
// and `positions` says where those are.
type ByteSummary { depth_change: i8 = 0, unmatched: u8 = 0, positions: [u8; 8] = [0; 8] }

const byte_table: [ByteSummary; 256] = summarize_bytes()

fn summarize_bytes() -> [ByteSummary; 256] {
  var summaries = [ByteSummary {}; 256]
  for byte, edit summary in summaries {
    for bit in 0..8 {
      summary.depth_change += if (byte >> bit) & 1 == 1 { 1 } else { -1 }
      if Int(summary.depth_change) + summary.unmatched < 0 {
        summary.positions[summary.unmatched] = u8(bit)
        summary.unmatched += 1
      }
    }
  }

  summaries
}
