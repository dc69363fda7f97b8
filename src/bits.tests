import random

fn expect_matches_counting(plain: [Bool]) {
  var packed = Packed {}
  for bit in plain { packed.push(bit) }
  bits = Bits(packed)
  expect bits.packed() == packed

  var ones = 0
  for at, bit in plain {
    expect bits.is_set(at) == bit
    expect bits.rank(at) == ones
    expect bits.select(bit, if bit { ones } else { at - ones }) == at
    ones += Int(bit)
  }

  expect bits.rank(plain.size) == ones and bits.ones == ones
}

test "rank and select match counting" (plain: List<Bool>) { expect_matches_counting(plain) }

test "at the edges of words, blocks and samples, from all zeros to all ones" {
  size = each(0, 63, 64, 65, 511, 512, 513, 1024, 1025, 9000)
  ones_per_thousand = each(0, 2, 500, 998, 1000)
  var rng = random.new(1)
  expect_matches_counting(List.filled_by(size, _ => rng.below(1000) < ones_per_thousand))
}

test "missing words, spare words and stray bits are noticed" {
  expect Packed { words: [0b111], size: 3 }.is_well_formed()
  expect not Packed { words: [0b1111], size: 3 }.is_well_formed()
  expect not Packed { words: [0], size: 65 }.is_well_formed()
  expect not Packed { words: [0, 0], size: 64 }.is_well_formed()
}
