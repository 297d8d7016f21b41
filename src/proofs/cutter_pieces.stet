// Why the runs of a block have each of its wanted windows once.
part of cutter

spec fn is_flagged(
  wanted: Bitmap,
  ends: Bitmap,
  at: Int,
  rows: [Row],
  first: Key,
  reach: u32,
) -> Bool {
  require 0 <= at < block_windows, rows.size == row_count

  minimizer = rows[at % stretch][at / stretch]
  is_set(wanted, at) == is_wanted(minimizer, first, reach)
    and is_set(ends, at) == (minimizer != rows[at % stretch + 1][at / stretch])
}

spec fn have_flags(
  wanted: Row,
  ends: Row,
  count: Int,
  rows: [Row],
  start: Int,
  first: Key,
  reach: u32,
) -> Bool {
  require 0 <= start <= stretch - 32, rows.size == row_count

  every k in 0..lanes {
    every bit in 0..32 {
      has_bit32(wanted[k], bit) == (bit < count and is_wanted(rows[start + bit][k], first, reach))
        and has_bit32(ends[k], bit)
          == (bit < count and rows[start + bit][k] != rows[start + bit + 1][k])
    }
  }
}

proof fn bits_of_pair(low: u64, high: u64, shift: Int) {
  require 0 <= shift < 64
  claim every bit in 0..64 {
    has_bit((low >> shift) | (high <<% 1 <<% (63 - shift)), bit)
      == if shift + bit < 64 { has_bit(low, shift + bit) } else { has_bit(high, shift + bit - 64) }
  }
}

proof fn first_bit_from(word: u64, start: Int) {
  require 0 <= start < 8

  spec found = start + (word >> start).trailing_zeros()
  claim found >= 64 or has_bit(word, found)
  claim every bit in 0..64 {
    if start <= bit < found { not has_bit(word, bit) }
  }
}

spec fn any_set(bitmap: Bitmap, start: Int, size: Int) -> Bool {
  opaque

  claim if size == 1 { result == is_set(bitmap, start) }

  any at in start..start + size { is_set(bitmap, at) }
}

spec fn is_end(changes: Bitmap, unknown: Bitmap, at: Int) -> Bool {
  is_set(changes, at) or is_set(unknown, at) or is_set(unknown, at + 1)
}

spec fn is_start(changes: Bitmap, unknown: Bitmap, wanted: Bitmap, at: Int) -> Bool {
  is_set(wanted, at) and not is_set(unknown, at) and (at == 0 or is_end(changes, unknown, at - 1))
}

// The list has each start before `end` once, and nothing else.
spec fn are_starts(
  list: [u16],
  changes: Bitmap,
  unknown: Bitmap,
  wanted: Bitmap,
  end: Int,
) -> Bool {
  opaque

  every at: u16 {
    list.count_of(at) == Int(at < end and is_start(changes, unknown, wanted, at))
  }
}

proof fn more_starts(
  list: [u16],
  changes: Bitmap,
  unknown: Bitmap,
  wanted: Bitmap,
  end: Int,
  starts: u64,
) {
  require 0 <= end <= block_windows - 64, are_starts(list, changes, unknown, wanted, end)
  require every bit in 0..64 {
    has_bit(starts, bit) == is_start(changes, unknown, wanted, end + bit)
  }

  claim are_starts(list + positions(starts, end), changes, unknown, wanted, end + 64)
}

spec fn positions(bits: u64, offset: Int) -> [u16] {
  opaque

  require 0 <= offset <= 60_000
  decreases bits
  claim result.size == bits.count_ones() and (result.size == 0) == (bits == 0) by {
    lowest_bit_goes(bits)
  }

  claim every at: u16 { result.count_of(at) == Int(has_bit(bits, at - offset)) } by {
    lowest_bit_goes(bits)
  }

  if bits == 0 {
    []
  } else {
    [u16(offset + bits.trailing_zeros())] + positions(bits & (bits -% 1), offset)
  }
}

proof fn lowest_bit_goes(bits: u64) {
  spec rest = bits & (bits -% 1)
  claim if bits == 0 {
    bits.count_ones() == 0
  } else {
    has_bit(bits, bits.trailing_zeros()) and rest.count_ones() == bits.count_ones() - 1
  }

  claim every bit in 0..64 {
    has_bit(rest, bit) == (has_bit(bits, bit) and bit != bits.trailing_zeros())
  }
}

// The list has the first `done` of all the positions, and `rest` has the others.
spec fn is_listing(list: [u16], done: Int, rest: u64, offset: Int, all: [u16]) -> Bool {
  require 0 <= offset <= 60_000

  0 <= done
    and all.size <= list.size
    and (every i in 0..min(done, all.size) { list[i] == all[i] })
    and positions(rest, offset) == all[min(done, all.size)..]
}

proof fn one_more_listed(
  before: [u16],
  list: [u16],
  done: Int,
  rest: u64,
  offset: Int,
  all: [u16],
) {
  require 0 <= offset <= 60_000,
    0 <= done < before.size,
    is_listing(before, done, rest, offset, all)
  require list == before.with_item_at(done, u16(offset + rest.trailing_zeros()))
  claim is_listing(list, done + 1, rest & (rest -% 1), offset, all)
}

spec fn Piece.is_unbroken(self, ends: Bitmap) -> Bool {
  0 < @size
    and @start + @size <= block_windows
    and every at in Int(@start)..@start + @size - 1 { not is_set(ends, at) }
}

spec fn are_measured(
  pieces: [Piece],
  starts: [u16],
  sizes: [RunSize],
  keys: [Key],
  rows: [Row],
) -> Bool {
  pieces.size <= min(starts.size, min(sizes.size, keys.size))
    and rows.size == row_count
    and every i, piece in pieces {
      piece.start < block_windows
        and starts[i] == piece.start
        and sizes[i] == piece.size
        and keys[i] == rows[piece.start % stretch][piece.start / stretch]
    }
}

spec fn times_cut(pieces: [Piece], at: Int) -> Int {
  pieces.count(piece => piece.start <= at < piece.start + piece.size)
}

// The first window from which no end comes before this one.
spec fn origin(ends: Bitmap, at: Int) -> Int {
  opaque

  claim if at >= 0 { 0 <= result <= at }
  claim result <= 0 or is_set(ends, result - 1)
  claim every i in result..at { not is_set(ends, i) }

  if at <= 0 or is_set(ends, at - 1) { at } else { origin(ends, at - 1) }
}

spec fn leading_to(starts: [u16], ends: Bitmap, at: Int) -> Int {
  starts.count(start => origin(ends, at) <= start <= at)
}

proof fn one_more_piece(
  pieces: [Piece],
  piece: Piece,
  waiting: [u16],
  still_waiting: [u16],
  ends: Bitmap,
) {
  spec next = piece.start + piece.size

  require piece.is_unbroken(ends), waiting.size > 0, waiting[0] == piece.start
  require if is_set(ends, next - 1) {
    still_waiting == waiting[1..]
  } else {
    still_waiting == waiting[1..] + [u16(next)]
  }

  claim every at in 0..block_windows {
    times_cut(pieces + [piece], at) + leading_to(still_waiting, ends, at)
      == times_cut(pieces, at) + leading_to(waiting, ends, at)
  }
}
