// A string of bits that can count its ones up to any position (rank), and find its nth one or zero
// (select). The directories for both add about a tenth to its size.

pub const block_bits = 512
const block_words = block_bits / 64
const sample_gap = 1024

// Bits with no directory. The first is the lowest bit of the first word.
pub data Packed { words: List<u64> = [], size: Size = 0 }

pub fn Packed.push(edit self, bit: Bool) {
  if @size % 64 == 0 { @words.push(0) }
  @words[@size / 64] |= u64(Int(bit)) << (@size % 64)
  @size += 1
}

// Whether there are just enough words, with nothing set past the end.
pub fn Packed.is_well_formed(self) -> Bool {
  @words.size == (@size + 63) / 64 and (@size % 64 == 0 or @words[@size / 64] >> (@size % 64) == 0)
}

pub type Bits {
  pub readonly size: Size,
  pub readonly ones: Size,
  words: List<u64>,         // Padded to whole blocks, with room for position `size`.
  ones_before: List<u32>,   // For each block, how many ones come before it.
  samples: [List<u32>; 2],  // The block of every 1,024th zero, and of every 1,024th one.
}

pub fn Bits.new(take packed: Packed) -> Bits {
  require packed.is_well_formed()

  size = packed.size
  block_count = size / block_bits + 1
  var words = take packed.words
  words.grow_to(block_count * block_words, 0)

  var ones = 0, ones_before = List<u32>(), samples = [List<u32>(), List<u32>()]
  for block in 0..block_count {
    ones_before.push(u32(ones))
    ones += words[block * block_words..(block + 1) * block_words].sum(word => word.count_ones())
    zeros = min((block + 1) * block_bits, size) - ones
    while samples[0].size * sample_gap < zeros { samples[0].push(u32(block)) }
    while samples[1].size * sample_gap < ones { samples[1].push(u32(block)) }
  }

  // A last sample gives every search an upper end.
  for edit blocks in samples { blocks.push(u32(block_count - 1)) }
  Bits { size, ones, words, ones_before, samples }
}

pub fn Bits.packed(self) -> Packed { Packed { words: @words[..(@size + 63) / 64], size: @size } }

pub fn Bits.directory_bits(self) -> Int {
  32 * (@ones_before.size + @samples[0].size + @samples[1].size)
}

pub fn Bits.is_set(self, at: Size) -> Bool {
  require at < @size

  (@words[at / 64] >> (at % 64)) & 1 == 1
}

// Returns bits 64 * index to 64 * index + 63. Those past the end are zeros.
pub fn Bits.word(self, index: Size) -> u64 { @words[index] }

// Counts the ones before a position.
pub fn Bits.rank(self, at: Size) -> Size {
  require at <= @size

  block = at / block_bits
  var count = Int(@ones_before[block])
  for word in @words[block * block_words..at / 64] { count += word.count_ones() }
  count + (@words[at / 64] & ((u64(1) << (at % 64)) - 1)).count_ones()
}

// Returns the position of the bit that equals `bit`, and has n such bits before it.
pub inline fn Bits.select(self, bit: Bool, n: Size) -> Size {
  require n < if bit { @ones } else { @size - @ones }

  samples = @samples[Int(bit)]
  var low = Int(samples[n / sample_gap]), high = Int(samples[n / sample_gap + 1])
  while low < high {
    middle = (low + high + 1) / 2
    if @count_before(bit, middle) <= n { low = middle } else { high = middle - 1 }
  }

  var index = low * block_words, left = n - @count_before(bit, low)
  loop {
    word = if bit { @words[index] } else { ~@words[index] }
    if left < word.count_ones() { return 64 * index + select_in_word(word, left) }
    left -= word.count_ones()
    index += 1
  }
}

fn Bits.count_before(self, bit: Bool, block: Size) -> Int {
  ones = Int(@ones_before[block])
  if bit { ones } else { block * block_bits - ones }
}

const low_bits: u64 = 0x0101_0101_0101_0101
const high_bits: u64 = 0x8080_8080_8080_8080

// Entry 8 * byte + n is the position of that byte's nth one.
const select_in_byte: [u8; 2048] = byte_positions()

fn byte_positions() -> [u8; 2048] {
  var positions = [u8(0); 2048]
  for byte in 0..256 {
    var n = 0
    for bit in 0..8 {
      if (byte >> bit) & 1 == 0 { continue }
      positions[8 * byte + n] = u8(bit)
      n += 1
    }
  }

  positions
}

// Finds a word's nth one with no branches. Each byte of `totals` counts the ones up to its own end,
// and one subtraction compares all eight with n.
fn select_in_word(word: u64, n: Size) -> Size {
  require n < word.count_ones()
  tested claim (word >> result) & 1 == 1 and (word >> result).count_ones() == word.count_ones() - n

  pairs = word -% ((word >> 1) & 0x5555_5555_5555_5555)
  nibbles = (pairs & 0x3333_3333_3333_3333) + ((pairs >> 2) & 0x3333_3333_3333_3333)
  totals = ((nibbles + (nibbles >> 4)) & 0x0f0f_0f0f_0f0f_0f0f) *% low_bits
  shift = 8 * ((((u64(n) *% low_bits) | high_bits) -% totals) & high_bits).count_ones()
  passed = Int(u8.wrap((totals <<% 8) >> shift))
  shift + select_in_byte[8 * Int(u8.wrap(word >> shift)) + n - passed]
}
