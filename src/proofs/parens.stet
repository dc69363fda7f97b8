// Why reading a byte, a word or a block at a time finds what reading each symbol would.
part of parens

// How much a word's first symbols change the depth.
spec fn word_depth(word: u64, end: Int) -> Int { 2 * bits.ones_below(word, end) - end }

spec fn word_stays_deep(word: u64, last: Int, floor: Int) -> Bool {
  every gap in 0..=last { word_depth(word, gap) >= floor }
}

// The same as `word_depth`, in a form that a proof by bits can follow.
spec fn byte_depth(byte: u8, end: Int) -> Int {
  require 0 <= end <= 8

  2 * (u64(byte) & u64((u64(1) << end) - 1)).count_ones() - end
}

proof fn byte_summary_is_right(byte: u8) {
  spec summary = byte_table[byte]
  claim summary.depth_change == word_depth(byte, 8)
  claim summary.unmatched <= 8 and word_stays_deep(byte, 8, -Int(summary.unmatched))
}

proof fn byte_position_is_right(byte: u8, skip: Int) {
  require 0 <= skip < 8, skip < byte_table[byte].unmatched

  spec at = Int(byte_table[byte].positions[skip])
  claim at < 8 and word_stays_deep(byte, at, -skip) and word_depth(byte, at + 1) < -skip

  prove every end in 0..9 { word_depth(byte, end) == byte_depth(byte, end) }

  prove byte_depth(byte, at + 1) < -skip by bits
  prove every end in 0..9 { end > at or byte_depth(byte, end) >= -skip } by bits
}

proof fn depths_in_byte(word: u64, shift: Int, last: Int) {
  require 0 <= shift <= 56, shift <= last <= shift + 8

  spec byte = u8.wrap(word >> shift)
  claim every gap in shift..=last {
    word_depth(word, gap) == word_depth(word, shift) + word_depth(byte, gap - shift)
  }

  if last > shift {
    depths_in_byte(word, shift, last - 1)
    prove has_bit(word, last - 1) == has_bit(byte, last - 1 - shift) by bits
  }
}

proof fn depth_falls_by_closes(word: u64, last: Int) {
  require 0 <= last <= 64
  claim word_depth(word, last) == last - 2 * bits.ones_below(~word, last)
  claim word_stays_deep(word, last, -bits.ones_below(~word, last))

  if last > 0 {
    depth_falls_by_closes(word, last - 1)
    prove has_bit(~word, last - 1) != has_bit(word, last - 1) by bits
  }
}

// `word` has the `count` symbols from `start` on, and then opens up to `width`.
proof fn depths_ahead(symbols: Bits, start: Int, count: Int, word: u64, width: Int) {
  require 0 <= start, 0 <= count, 0 <= width
  require every at in 0..width {
    has_bit(word, at) == (at >= count or symbols.bit(start + at))
  }

  claim every gap in start..=start + min(count, width) {
    depth_in(symbols, gap) == depth_in(symbols, start) + word_depth(word, gap - start)
  }

  claim every end in count..=width {
    word_depth(word, end) == word_depth(word, count) + end - count
  }

  if width > 0 { depths_ahead(symbols, start, count, word, width - 1) }
}

// `word` mirrors the `count` symbols before `end`, and then opens up to `width`.
proof fn depths_behind(symbols: Bits, end: Int, count: Int, word: u64, width: Int) {
  require 0 <= count <= end, 0 <= width
  require every at in 0..width {
    has_bit(word, at) == (at >= count or not symbols.bit(end - 1 - at))
  }

  claim every gap in end - min(count, width)..=end {
    depth_in(symbols, gap) == depth_in(symbols, end) + word_depth(word, end - gap)
  }

  claim every last in count..=width {
    word_depth(word, last) == word_depth(word, count) + last - count
  }

  if width > 0 { depths_behind(symbols, end, count, word, width - 1) }
}

proof fn mirrored_bit(word: u64, offset: Int, at: Int) {
  require 0 <= offset < 64, 0 <= at < 64
  claim has_bit(~(word.reverse_bits() >> offset), at)
    == (at + offset >= 64 or not has_bit(word, 63 - offset - at)) by bits
}

// The entry that covers a block, in a level of the tree.
spec fn ancestor(block: Int, level: Int) -> Int {
  claim block < 0 or result >= 0

  if level <= 0 { block } else { ancestor(block, level - 1) / fan_out }
}

spec fn block_count(symbols: Bits) -> Int { (symbols.size + block_bits - 1) / block_bits }

// The least depth of the gaps from `first` to `last`.
spec fn least_between(symbols: Bits, first: Int, last: Int) -> Int {
  decreases last - first
  claim stays_deep(symbols, first, last, result)

  if last <= first { return depth_in(symbols, first) }
  min(least_between(symbols, first, last - 1), depth_in(symbols, last))
}

proof fn least_is_greatest_floor(symbols: Bits, first: Int, last: Int, floor: Int) {
  require first <= last, stays_deep(symbols, first, last, floor)
  decreases last - first
  claim floor <= least_between(symbols, first, last)

  if last > first { least_is_greatest_floor(symbols, first, last - 1, floor) }
}

spec fn least_in_block(symbols: Bits, block: Int) -> Int {
  opaque
  least_between(symbols, block * block_bits, min((block + 1) * block_bits, symbols.size))
}

// No block is shallower than the entry that covers it, so a search can't skip its answer.
spec fn is_level(entries: [u32], level: Int, symbols: Bits) -> Bool {
  every block in 0..block_count(symbols) {
    ancestor(block, level) < entries.size
      and entries[ancestor(block, level)] <= least_in_block(symbols, block)
  }
}

spec fn precedes(a: Int, b: Int, step: Int) -> Bool {
  if step > 0 { a < b } else { a > b }
}

// A search from `block` has come to entry `at` of a level, and has passed only deep blocks.
spec fn has_searched(
  symbols: Bits,
  depth: Int,
  block: Int,
  step: Int,
  level: Int,
  at: Int,
) -> Bool {
  precedes(ancestor(block, level), at, step) and every passed in 0..block_count(symbols) {
    if precedes(block, passed, step) and precedes(ancestor(passed, level), at, step) {
      least_in_block(symbols, passed) >= depth
    }
  }
}

proof fn blocks_stay_deep(symbols: Bits, start: Int, end: Int, depth: Int) {
  require 0 <= start <= end, start == end or end * block_bits <= symbols.size
  require every block in start..end { least_in_block(symbols, block) >= depth }
  claim start == end or stays_deep(symbols, start * block_bits, end * block_bits, depth)

  if end > start { blocks_stay_deep(symbols, start, end - 1, depth) }
}

proof fn never_too_shallow(symbols: Bits) {
  require every block in 0..block_count(symbols) { least_in_block(symbols, block) >= 0 }
  claim every gap in 0..symbols.size { depth_in(symbols, gap) >= 0 } by {
    unfold least_in_block(symbols, gap / block_bits)
  }
}

pub proof fn depth_steps(symbols: Bits, at: Int) {
  require at >= 0
  claim depth_in(symbols, at + 1) == depth_in(symbols, at) + if symbols.bit(at) { 1 } else { -1 }
}

spec fn search_backward(symbols: Bits, gap: Int, floor: Int) -> Int {
  claim if gap >= 0 and 0 < floor <= depth_in(symbols, gap) {
    falls_before(symbols, gap, result, floor)
  }

  if gap <= 0 or depth_in(symbols, gap - 1) < floor { return gap - 1 }
  search_backward(symbols, gap - 1, floor)
}

spec fn search_forward(symbols: Bits, gap: Int, floor: Int) -> Int {
  decreases symbols.size - gap
  claim if gap <= symbols.size
      and depth_in(symbols, symbols.size) < floor <= depth_in(symbols, gap) {
    result < symbols.size and falls_after(symbols, gap, result, floor)
  }

  if gap >= symbols.size or depth_in(symbols, gap + 1) < floor { return gap }
  search_forward(symbols, gap + 1, floor)
}
