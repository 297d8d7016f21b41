// What the cutter's packed letters, bitmaps and rows mean.
part of cutter

spec fn is_set(bitmap: Bitmap, at: Int) -> Bool {
  opaque

  0 <= at < 8 * bitmap_bytes and has_bit(bitmap[at / 8], at % 8)
}

proof fn loaded_bits(bitmap: Bitmap, byte: Int) {
  require 0 <= byte <= bitmap_bytes - 8
  claim every at in 8 * byte..8 * byte + 64 {
    is_set(bitmap, at) == has_bit(bitmap.load_le64(byte), at - 8 * byte)
  }

  prove every at in 8 * byte..8 * byte + 64 {
    is_set(bitmap, at) == has_bit(bitmap.load_le64(byte), at - 8 * byte)
  } by {
    loaded_byte(bitmap, byte, at / 8 - byte)
  }
}

proof fn loaded_byte(bytes: [u8], start: Int, at: Int) {
  require 0 <= start <= bytes.size - 8, 0 <= at < 8
  claim u8.wrap(bytes.load_le64(start) >> (8 * at)) == bytes[start + at]
}

// Its first `count` letters have been packed, on both strands.
spec fn is_packed(packed: Packed, letters: [u8], count: Int) -> Bool {
  count <= block_letters and letters.size == block_letters and every byte in 0..count / 4 {
    packed[byte] == forward_byte(four_codes(letters, byte))
      and packed[2 * packed_bytes - 1 - byte] == opposite_byte(four_codes(letters, byte))
  }
}

spec fn code_in(packed: Packed, at: Int) -> u64 {
  opaque

  claim result < 4

  if 0 <= at < 4 * packed.size { dna.code_at(packed[at / 4], at % 4) } else { 0 }
}

// Each letter is packed in its place, and so is the one that pairs with it on the opposite strand.
pub proof fn packed_letter(packed: Packed, letters: [u8], at: Int) {
  require is_packed(packed, letters, block_letters), 0 <= at < block_letters
  claim code_in(packed, at) == dna.code_of(letters[at])
  claim code_in(packed, 2 * block_letters - 1 - at) == 3 - dna.code_of(letters[at])

  (byte, place, four) = (at / 4, at % 4, letters.load_le32(at / 4 * 4))
  prove u8.wrap(four >> (8 * place)) == letters[at] by { cases place }
  packed_byte(four, place)
}

proof fn packed_byte(four: u32, at: Int) {
  require 0 <= at < 4

  spec codes = ((four >> 1) ^ (four >> 2)) & 0x0303_0303
  spec code = dna.code_of(u8.wrap(four >> (8 * at)))
  claim dna.code_at(forward_byte(codes), at) == code
  claim dna.code_at(opposite_byte(codes), 3 - at) == 3 - code
}

proof fn loaded_letters(packed: Packed, byte: Int) {
  require 0 <= byte <= packed.size - 8
  claim every at in 0..32 {
    dna.code_at(packed.load_le64(byte), at) == code_in(packed, 4 * byte + at)
  }
}

// The `size` packed letters from `start` on.
spec fn strand_in(packed: Packed, start: Int, size: Length) -> Strand {
  opaque

  claim every at in 0..32 {
    dna.code_at(result, at) == if at < size { code_in(packed, start + at) } else { 0 }
  }

  dna.strand_of(range_list(0, size).map(at => code_in(packed, start + at)))
}

spec fn rank_in(packed: Packed, at: Int, length: Length) -> Rank {
  opaque

  minimizers.seed_rank(strand_in(packed, at, minimizers.seed_size(length)), length)
}

proof fn loaded_seed(packed: Packed, byte: Int, at: Int, length: Length) {
  require 0 <= byte <= packed.size - 8, 0 <= at < 16

  spec letters = minimizers.joined(packed.load_le32(byte), packed.load_le32(byte + 4))
  claim minimizers.seed_rank(minimizers.seed_at(letters, at, length), length)
    == rank_in(packed, 4 * byte + at, length)

  size = minimizers.seed_size(length)
  loaded_letters(packed, byte)
  dna.letters_of_part(letters, at, size)
  dna.same_letters(minimizers.seed_at(letters, at, length), strand_in(packed, 4 * byte + at, size))
}

spec fn have_ranks(rows: [Row], packed: Packed, length: Length, count: Int) -> Bool {
  count <= rows.size and every i in 0..count {
    every k in 0..lanes { rows[i][k] == rank_in(packed, k * stretch + i, length) }
  }
}

// The lowest number in one lane of some rows.
spec fn least(rows: [Row], lane: Int, start: Int, end: Int) -> Rank {
  if not (0 <= start < end <= rows.size and 0 <= lane < lanes) { return Rank.max_value() }
  min(least(rows, lane, start, end - 1), rows[end - 1][lane])
}

proof fn least_splits(rows: [Row], lane: Int, start: Int, middle: Int, end: Int) {
  require 0 <= start <= middle <= end <= rows.size
  claim least(rows, lane, start, end)
    == min(least(rows, lane, start, middle), least(rows, lane, middle, end))

  if middle < end { least_splits(rows, lane, start, middle, end - 1) }
}

spec fn have_least(rows: [Row], ranks: [Row], width: Int, count: Int) -> Bool {
  count <= rows.size and every i in 0..count {
    every k in 0..lanes { rows[i][k] == least(ranks, k, i, i + width) }
  }
}
