// Why counting a word at a time gives the same as counting a bit at a time.
part of bits

spec fn byte_of(word: u64, index: Int) -> u8 {
  require 0 <= index < 8

  u8.wrap(word >> (8 * index))
}

pub proof fn whole_word_count(word: u64) { claim word.count_ones() == ones_below(word, 64) }

pub proof fn masked_count(word: u64, end: Int) {
  require 0 <= end < 64
  claim (word & u64((u64(1) << end) - 1)).count_ones() == ones_below(word, end)

  if end > 0 {
    masked_count(word, end - 1)
    prove (word & u64((u64(1) << end) - 1)).count_ones()
        == (word & u64((u64(1) << (end - 1)) - 1)).count_ones() + Int(has_bit(word, end - 1)) by {
      cases end
    }
  }
}

proof fn count_within_byte(word: u64, index: Int, end: Int) {
  require 0 <= index < 8, 0 <= end <= 8
  claim ones_below(word, 8 * index + end)
    == ones_below(word, 8 * index) + ones_below(byte_of(word, index), end)

  if end > 0 {
    count_within_byte(word, index, end - 1)
    prove has_bit(word, 8 * index + end - 1) == has_bit(byte_of(word, index), end - 1) by bits
  }
}

proof fn count_through_byte(word: u64, index: Int) {
  require 0 <= index < 8
  claim ones_below(word, 8 * index + 8)
    == ones_below(word, 8 * index) + byte_of(word, index).count_ones()

  count_within_byte(word, index, 8)
}

proof fn byte_table_is_right(byte: u8, n: Int) {
  require 0 <= n < byte.count_ones(), n < 8

  spec at = select_in_byte[8 * Int(byte) + n]
  claim at < 8 and has_bit(byte, at) and ones_below(byte, at) == n

  prove at < 8
    and has_bit(byte, at)
    and (u64(byte) & u64((u64(1) << at) - 1)).count_ones() == n by bits
  masked_count(byte, at)
}

spec fn rises_to_64(totals: u64) -> Bool {
  byte_of(totals, 7) <= 64 and every i in 1..8 { byte_of(totals, i - 1) <= byte_of(totals, i) }
}

proof fn subtraction_compares_bytes(a: u64, b: u64) {
  require every i in 0..8 { byte_of(a, i) <= 64 and byte_of(b, i) <= 64 }
  claim every i in 0..8 {
    has_bit(((a | high_bits) -% b) & high_bits, 8 * i + 7) == (byte_of(b, i) <= byte_of(a, i))
  } by bits
}

proof fn flags_count(flags: u64) {
  require flags & high_bits == flags
  claim flags.count_ones()
    == Int(has_bit(flags, 7))
      + Int(has_bit(flags, 15))
      + Int(has_bit(flags, 23))
      + Int(has_bit(flags, 31))
      + Int(has_bit(flags, 39))
      + Int(has_bit(flags, 47))
      + Int(has_bit(flags, 55))
      + Int(has_bit(flags, 63)) by bits
}

spec fn are_block_counts(counts: [u32], words: [u64]) -> Bool {
  opaque
  every block in 0..counts.size { counts[block] == ones_in(words, block * block_bits) }
}

proof fn count_within_word(words: [u64], index: Int, end: Int) {
  require 0 <= index < words.size, 0 <= end <= 64
  claim ones_in(words, 64 * index + end)
    == ones_in(words, 64 * index) + ones_below(words[index], end)

  if end > 0 { count_within_word(words, index, end - 1) }
}

proof fn count_over_words(words: [u64], start: Int, end: Int) {
  require 0 <= start <= end <= words.size
  claim ones_in(words, 64 * end)
    == ones_in(words, 64 * start) + words[start..end].sum(word => word.count_ones())

  if end > start {
    count_over_words(words, start, end - 1)
    count_within_word(words, end - 1, 64)
  }
}

// `matches` has a one wherever the word at `index` has `bit`.
proof fn count_matches(words: [u64], bit: Bool, index: Int, matches: u64, end: Int) {
  require 0 <= index < words.size, 0 <= end <= 64
  require matches == if bit { words[index] } else { ~words[index] }
  claim count_in(words, bit, 64 * index + end)
    == count_in(words, bit, 64 * index) + ones_below(matches, end)
  claim if end < 64 {
    has_bit(matches, end) == (bit_in(words, 64 * index + end) == bit)
  }

  word = words[index]
  prove every at in 0..64 { has_bit(~word, at) != has_bit(word, at) } by bits
  if end > 0 { count_matches(words, bit, index, matches, end - 1) }
}

proof fn padding_is_empty(words: [u64], size: Int, end: Int) {
  require 0 <= size <= end <= 64 * words.size
  require size % 64 == 0 or words[size / 64] >> (size % 64) == 0
  require every i in (size + 63) / 64..words.size { words[i] == 0 }
  claim ones_in(words, end) == ones_in(words, size)

  if end > size { padding_is_empty(words, size, end - 1) }
}

pub proof fn Bits.count_grows(self, bit: Bool, start: Int, end: Int) {
  require 0 <= start <= end
  claim 0 <= @count(bit, end) - @count(bit, start) <= end - start

  if end > start { @count_grows(bit, start, end - 1) }
}

spec fn Bits.position_before(self, bit: Bool, n: Int, end: Int) -> Int {
  claim if end >= 0 and 0 <= n < @count(bit, end) {
    0 <= result < end and @bit(result) == bit and @count(bit, result) == n
  }

  if end <= 0 or @count(bit, end - 1) <= n { end - 1 } else { @position_before(bit, n, end - 1) }
}

pub proof fn Bits.count_steps(self, at: Int) {
  require at >= 0
  claim @count(true, at + 1) == @count(true, at) + Int(@bit(at))
}

pub proof fn Bits.position_undoes_count(self, at: Int) {
  require 0 <= at < @size

  spec bit = @bit(at)
  spec found = @position_of(bit, @count(bit, at))
  claim @count(bit, at) < @count(bit, @size) and found == at

  @count_grows(bit, at + 1, @size)
  if found != at { @count_grows(bit, min(at, found) + 1, max(at, found)) }
}
