// A string of bits that can count its ones up to any position (rank), and find its nth one or zero
// (select). The directories for both add about a tenth to its size.
part proofs/bits

pub const block_bits = 512
const block_words = block_bits / 64
const sample_gap = 1024

// Bits with no directory. The first is the lowest bit of the first word.
pub data Packed { words: List<u64> = [], size: Size = 0 }

pub fn Packed.push(edit self, bit: Bool) {
  if @size % 64 == 0 { @words.push(0) }
  @words[@size / 64] |= u64(Int(bit)) << (@size % 64)
  @size += 1
}

// Whether there are just enough words, with nothing set past the end.
pub fn Packed.is_well_formed(self) -> Bool {
  @words.size == (@size + 63) / 64 and (@size % 64 == 0 or @words[@size / 64] >> (@size % 64) == 0)
}

pub type Bits {
  pub readonly size: Size,
  pub readonly ones: Size,
  words: List<u64>,         // Padded to whole blocks, with room for position `size`.
  ones_before: List<u32>,   // For each block, how many ones come before it.
  samples: [List<u32>; 2],  // The block of every 1,024th zero, and of every 1,024th one.
}
  claim @words.size == (@size / block_bits + 1) * block_words
  claim @ones_before.size == @size / block_bits + 1
  claim @ones == ones_in(@words, @size)
  claim are_block_counts(@ones_before, @words)

spec fn bit_in(words: [u64], at: Int) -> Bool {
  0 <= at < 64 * words.size and has_bit(words[at / 64], at % 64)
}

// Counts the ones before a position, a bit at a time.
spec fn ones_in(words: [u64], end: Int) -> Int {
  claim 0 <= result <= max(end, 0)

  if end <= 0 { 0 } else { ones_in(words, end - 1) + Int(bit_in(words, end - 1)) }
}

spec fn count_in(words: [u64], bit: Bool, end: Int) -> Int {
  if bit { ones_in(words, end) } else { end - ones_in(words, end) }
}

pub spec fn Bits.bit(self, at: Int) -> Bool { bit_in(@words, at) }

// How many of the bits before a position equal `bit`.
pub spec fn Bits.count(self, bit: Bool, end: Int) -> Int { count_in(@words, bit, end) }

// The position of the bit that equals `bit`, and has n such bits before it.
pub spec fn Bits.position_of(self, bit: Bool, n: Int) -> Int {
  opaque

  claim if 0 <= n < @count(bit, @size) {
    0 <= result < @size and @bit(result) == bit and @count(bit, result) == n
  }

  @position_before(bit, n, @size)
}

pub fn Bits.new(take packed: Packed) -> Bits {
  require packed.is_well_formed()

  size = packed.size
  block_count = size / block_bits + 1
  var words = take packed.words
  words.grow_to(block_count * block_words, 0)

  var ones = 0, ones_before = List<u32>(), samples = [List<u32>(), List<u32>()]
  for block in 0..block_count {
    invariant ones == ones_in(words, block * block_bits)
    invariant ones_before.size == block and are_block_counts(ones_before, words)

    ones_before.push(u32(ones))
    proof count_over_words(words, block * block_words, (block + 1) * block_words)
    ones += words[block * block_words..(block + 1) * block_words].sum(word => word.count_ones())
    zeros = min((block + 1) * block_bits, size) - ones
    while samples[0].size * sample_gap < zeros { samples[0].push(u32(block)) }
    while samples[1].size * sample_gap < ones { samples[1].push(u32(block)) }
  }

  // A last sample gives every search an upper end.
  for edit blocks in samples { blocks.push(u32(block_count - 1)) }
  proof padding_is_empty(words, size, block_count * block_bits)
  Bits { size, ones, words, ones_before, samples }
}

pub fn Bits.packed(self) -> Packed { Packed { words: @words[..(@size + 63) / 64], size: @size } }

pub fn Bits.directory_bits(self) -> Int {
  32 * (@ones_before.size + @samples[0].size + @samples[1].size)
}

pub fn Bits.is_set(self, at: Size) -> Bool {
  require at < @size
  claim result == @bit(at)

  (@words[at / 64] >> (at % 64)) & 1 == 1
}

// Returns bits 64 * index to 64 * index + 63. Those past the end are zeros.
pub fn Bits.word(self, index: Size) -> u64 {
  claim every at in 64 * index..64 * index + 64 { @bit(at) == has_bit(result, at - 64 * index) }

  @words[index]
}

// Counts the ones before a position.
pub fn Bits.rank(self, at: Size) -> Size {
  require at <= @size
  claim result == @count(true, at)

  block = at / block_bits
  var count = Int(@ones_before[block])
  for word in @words[block * block_words..at / 64] { count += word.count_ones() }
  proof count_over_words(@words, block * block_words, at / 64)
  proof count_within_word(@words, at / 64, at % 64)
  proof masked_count(@words[at / 64], at % 64)
  count + (@words[at / 64] & ((u64(1) << (at % 64)) - 1)).count_ones()
}

// Returns the position of the bit that equals `bit`, and has n such bits before it.
pub inline fn Bits.select(self, bit: Bool, n: Size) -> Size {
  require n < if bit { @ones } else { @size - @ones }
  claim result < @size and @bit(result) == bit and @count(bit, result) == n
  claim result == @position_of(bit, n) by { @position_undoes_count(result) }

  // The claim doesn't depend on the samples. A wrong one could only cost time, or cause a panic.
  samples = @samples[Int(bit)]
  var low = Int(samples[n / sample_gap]), high = Int(samples[n / sample_gap + 1])
  while low < high {
    middle = (low + high + 1) / 2
    if @count_before(bit, middle) <= n { low = middle } else { high = middle - 1 }
  }

  var index = low * block_words, left = n - @count_before(bit, low)
  loop {
    invariant left == n - @count(bit, 64 * index)

    word = if bit { @words[index] } else { ~@words[index] }
    proof count_matches(@words, bit, index, word, 64)
    proof whole_word_count(word)
    if left < word.count_ones() {
      at = 64 * index + select_in_word(word, left)
      proof count_matches(@words, bit, index, word, at - 64 * index)
      proof if at >= @size { @count_grows(bit, @size, at) }
      return at
    }

    left -= word.count_ones()
    index += 1
  }
}

fn Bits.count_before(self, bit: Bool, block: Size) -> Int {
  ones = Int(@ones_before[block])
  if bit { ones } else { block * block_bits - ones }
}

const low_bits: u64 = 0x0101_0101_0101_0101
const high_bits: u64 = 0x8080_8080_8080_8080

// Entry 8 * byte + n is the position of that byte's nth one.
const select_in_byte: [u8; 2048] = byte_positions()

fn byte_positions() -> [u8; 2048] {
  var positions = [u8(0); 2048]
  for byte in 0..256 {
    var n = 0
    for bit in 0..8 {
      if (byte >> bit) & 1 == 0 { continue }
      positions[8 * byte + n] = u8(bit)
      n += 1
    }
  }

  positions
}

// Counts the ones among a word's lowest bits.
pub spec fn ones_below(word: u64, end: Int) -> Int {
  claim 0 <= result <= max(end, 0)

  if end <= 0 { 0 } else { ones_below(word, end - 1) + Int(has_bit(word, end - 1)) }
}

// Finds a word's nth one with no branches.
fn select_in_word(word: u64, n: Size) -> Size {
  require n < word.count_ones()
  claim has_bit(word, result) and ones_below(word, result) == n

  totals = running_totals(word)
  index = totals_at_most(totals, n)
  passed = Int(u8.wrap((totals <<% 8) >> (8 * index)))
  prove passed == if index == 0 { 0 } else { Int(byte_of(totals, index - 1)) } by bits
  prove passed == ones_below(word, 8 * index)
  byte = u8.wrap(word >> (8 * index))
  proof count_through_byte(word, index)
  proof byte_table_is_right(byte, n - passed)
  at = select_in_byte[8 * Int(byte) + n - passed]
  proof count_within_byte(word, index, at)
  8 * index + at
}

// Each byte of the result counts the word's ones up to that byte's end.
inline fn running_totals(word: u64) -> u64 {
  claim every i in 0..8 { byte_of(result, i) == ones_below(word, 8 * i + 8) }
  claim rises_to_64(result)

  pairs = word -% ((word >> 1) & 0x5555_5555_5555_5555)
  nibbles = (pairs & 0x3333_3333_3333_3333) + ((pairs >> 2) & 0x3333_3333_3333_3333)
  counts = (nibbles + (nibbles >> 4)) & 0x0f0f_0f0f_0f0f_0f0f
  counts *% low_bits
}

// Counts the totals that are at most n. One subtraction compares all eight.
inline fn totals_at_most(totals: u64, n: Size) -> Int {
  proved require rises_to_64(totals) and n < byte_of(totals, 7)
  claim 0 <= result < 8
    and n < byte_of(totals, result)
    and (result == 0 or byte_of(totals, result - 1) <= n)

  copies = u64(n) *% low_bits
  prove every i in 0..8 { byte_of(copies, i) == n } by bits
  flags = ((copies | high_bits) -% totals) & high_bits
  proof subtraction_compares_bytes(copies, totals)
  proof flags_count(flags)
  flags.count_ones()
}
