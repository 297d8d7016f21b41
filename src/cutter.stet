// Cuts letters into runs of windows that have the same key.
//
// It works on a block at a time. The block is divided into 16 stretches, and a vector slides a
// window along all of them at once, with a stretch in each lane.
import masks
import ./dna { Length, Strand, Word }
import ./minimizers { Key, Rank, Row, each_rank, key_of, lanes, lower, seeds_in_window }
import ./owners { Variety }
import ./runs { Run, RunSize }

part proofs/cutter_letters, proofs/cutter_pieces, proofs/cutter_runs

const stretch = 256
const block_windows = lanes * stretch

// A block's last window reaches past the block, and letters are read 64 at a time.
const block_letters = block_windows + 64
const packed_bytes = block_letters / 4

// A lane ranks the seeds of its stretch, and then those of the next stretch's first window.
const steps = stretch + 32
const row_count = steps + 32

// A bit for each window or letter of a block, with room to read a whole word at any of them.
const bitmap_bytes = block_letters / 8 + 8
type Bitmap = [u8; bitmap_bytes]

// The block's packed letters, followed by those of its opposite strand.
type Packed = [u8; 2 * packed_bytes + 16]

type WindowStart = u16 where it < block_windows

// The windows that one run has.
data Piece { start: u16, size: RunSize }

pub type Cutter {
  pub readonly length: Length,
  // A row has a number for each stretch. They're in a list of their own so that each is a whole
  // cache line.
  rows: List<Row> where it.size == row_count = List.filled(row_count, [0; lanes]),
  packed: Packed = [0; 2 * packed_bytes + 16],
  unknown: Bitmap = [0; bitmap_bytes],
  wanted: Bitmap = [0; bitmap_bytes],
  ends: Bitmap = [0; bitmap_bytes],  // the windows that are the last of a run
  // These have an item for each run of the block. `starts` is first its window's position, and
  // then its position in `packed`. `keys` is first its minimizer.
  starts: [u16; block_windows + 8] = [0; block_windows + 8],
  sizes: [RunSize; block_windows] = [0; block_windows],
  keys: [Key; block_windows] = [0; block_windows],
  lows: [u64; block_windows] = [0; block_windows],
  highs: [u64; block_windows] = [0; block_windows],
  pieces: ProofOnly<List<Piece>> = proof_only([]),
}

pub fn Cutter.new(length: Length) -> Cutter { Cutter { length } }

pub data Cut { run: Run, key: Key }

// It's one sighting, by this variety, of windows that all have its key.
pub spec fn Cut.is_sighting(self, variety: Variety, length: Length) -> Bool {
  opaque

  @run.is_valid(length)
    and @run.count() == 1
    and @run.owner() == variety
    and every word in @run.words(length) { minimizers.word_key(word, length) == @key }
}

pub spec fn times_among(cuts: [Cut], word: Word, length: Length) -> Int {
  cuts.sum(cut => cut.run.words(length).count_of(word))
}

// Visits runs, each with its key. It returns what it visited, for claims.
pub inline fn Cutter.cut(
  edit self,
  letters: [u8],
  variety: Variety,
  first: Key,
  last: Key,
  visit: fn(Run, Key),
) -> ProofOnly<List<Cut>> {
  require first <= last
  claim are_cut_from(result, letters, letters.size, variety, first, last, @length)

  spec var visited = List<Cut>()
  var start = 0
  while start + @length <= letters.size {
    block = letters[start..].first_items(block_letters)
    count = @cut_block(block, variety, first, last)
    spec earlier = visited
    for i in 0..count {
      invariant visited == earlier + @cuts(i)

      cut = @cut_at(i)
      visit(cut.run, cut.key)
      spec visited = visited + [cut]
    }

    proof one_more_block(earlier, @cuts(count), letters, start, variety, first, last, @length)
    start += block_windows
  }

  proof no_more_windows(visited, letters, start, variety, first, last, @length)
  proof_only(visited)
}

// Between them they have each of the first `end` windows that has no unknown letter, and whose key
// is from `first` to `last`. They have it once, and have nothing else.
pub spec fn are_cut_from(
  cuts: [Cut],
  letters: [u8],
  end: Int,
  variety: Variety,
  first: Key,
  last: Key,
  length: Length,
) -> Bool {
  opaque

  (every cut in cuts { cut.is_sighting(variety, length) }) and every word: Word {
    times_among(cuts, word, length)
      == if first <= minimizers.word_key(word, length) <= last {
        dna.times_in(letters, end, word, length)
      } else {
        0
      }
  }
}

inline fn Cutter.cut_at(self, i: Int) -> Cut {
  Cut { run: Run { low: @lows[i], high: @highs[i] }, key: @keys[i] }
}

// Returns how many runs it has cut.
inline fn Cutter.cut_block(edit self, block: [u8], variety: Variety, first: Key, last: Key) -> Int {
  require first <= last, block.size <= block_letters
  claim 0 <= result <= block_windows
  claim are_cut_from(@cuts(result), block, block_windows, variety, first, last, @length)

  if block.size == block_letters {
    @pack(block)
    proof padding_is_unknown(@packed, @unknown, block, block)
  } else {
    var padded = [u8('N'); block_letters]
    padded[..block.size].copy_from(block)
    @pack(padded)

    // So no window that's cut reaches past the last letter.
    proof padding_is_unknown(@packed, @unknown, block, padded)
  }

  rank_seeds(@packed, @length, edit @rows)
  spec ranks = @rows
  find_minimizers(@length, edit @rows)
  proof least_ranks_are_minimizers(@rows, ranks, @packed, @length)
  @flag_windows(first, last - first)
  spec unknown_letters = @unknown
  @spread_unknown()
  proof known_windows_are_words(@packed, unknown_letters, @unknown, block, @length)
  spec changes = @ends
  start_count = @find_starts()
  spec starts = @starts[..start_count]
  count = @measure_runs(start_count)
  proof pieces_cover(self, starts, changes, first, last)
  spec measured = self
  @make_runs(count, variety)
  proof runs_cover(self, measured.keys, block, variety, first, last)
  count
}

simd fn Cutter.pack(edit self, letters: [u8]) {
  require letters.size == block_letters
  claim is_packed(@packed, letters, block_letters)
  claim every at in 0..block_letters { is_set(@unknown, at) == not dna.is_known(letters[at]) }

  for part in 0..block_letters / 64 {
    at = 64 * part
    store_64(edit @unknown, at, masks.bitmask_x64(k => not dna.is_known(letters[at + k])))
    pack_64(letters, part, edit @packed)
  }
}

inline fn pack_64(letters: [u8], part: Int, edit packed: Packed) {
  require letters.size == block_letters, 0 <= part < block_letters / 64
  proved require is_packed(packed, letters, 64 * part)
  claim is_packed(packed, letters, 64 * part + 64)

  var codes: Row = [0; lanes]
  for k in 0..lanes { codes[k] = four_codes(letters, lanes * part + k) }

  (ahead, behind) = (lanes * part, 2 * packed_bytes - lanes * (part + 1))
  for k in 0..lanes { packed[ahead + k] = forward_byte(codes[k]) }
  for k in 0..lanes { packed[behind + k] = opposite_byte(codes[lanes - 1 - k]) }
}

// Two bits of a letter give its code, and a product then moves four codes into its top byte.
inline fn four_codes(letters: [u8], byte: Int) -> u32 {
  require 0 <= byte < letters.size / 4

  four = letters.load_le32(4 * byte)
  ((four >> 1) ^ (four >> 2)) & 0x0303_0303
}

inline fn forward_byte(codes: u32) -> u8 { u8((codes *% 0x0104_1040) >> 24) }
inline fn opposite_byte(codes: u32) -> u8 { u8(((codes ^ 0x0303_0303) *% 0x4010_0401) >> 24) }

inline fn store_64(edit bitmap: Bitmap, start: Int, bits: u64) {
  require 0 <= start <= block_letters - 64, start % 64 == 0
  claim every at in 0..block_letters {
    is_set(bitmap, at)
      == if start <= at < start + 64 { has_bit(bits, at - start) } else { is_set(old bitmap, at) }
  }

  bitmap.store_le64(start / 8, bits)
  proof loaded_bits(bitmap, start / 8)
}

// Row i gets the rank of each stretch's seed i.
simd fn rank_seeds(packed: Packed, length: Length, edit rows: [Row]) {
  require rows.size == row_count
  claim have_ranks(rows, packed, length, steps)

  var letters: Row = [0; lanes]
  for k in 0..lanes { letters[k] = packed.load_le32(k * stretch / 4) }
  for word in 0..steps / 16 {
    invariant every k in 0..lanes { letters[k] == packed.load_le32(k * stretch / 4 + 4 * word) }

    var next: Row = [0; lanes]
    for k in 0..lanes { next[k] = packed.load_le32(k * stretch / 4 + 4 * word + 4) }
    each_rank(letters, next, length, (seed, ranks) => {
      invariant have_ranks(rows, packed, length, 16 * word + seed)

      prove every k in 0..lanes {
        ranks[k] == rank_in(packed, k * stretch + 16 * word + seed, length)
      } by {
        loaded_seed(packed, k * stretch / 4 + 4 * word, seed, length)
      }

      rows[16 * word + seed] = ranks
    })

    letters = next
  }
}

// Row i gets the minimizer of each stretch's window i. The ranks are taken in groups as wide as a
// window, so a window has the end of one group and the start of the next.
simd fn find_minimizers(length: Length, edit rows: [Row]) {
  require rows.size == row_count
  claim have_least(rows, old rows, seeds_in_window(length), stretch + 1)

  width = seeds_in_window(length)
  var at = 0
  while at <= stretch {
    invariant every i in at..row_count { rows[i] == (old rows)[i] }

    var lowest: Row = [Rank.max_value(); lanes]
    spec before = rows
    for i in reverse at..at + width {
      invariant every j in 0..row_count { i <= j < at + width or rows[j] == before[j] }
      invariant every j in i..at + width {
        every k in 0..lanes { rows[j][k] == least(old rows, k, j, at + width) }
      }

      lower(edit lowest, rows[i])
      prove every k in 0..lanes { lowest[k] == least(old rows, k, i, at + width) } by {
        least_splits(old rows, k, i, i + 1, at + width)
      }

      rows[i] = lowest
    }

    var ahead: Row = [Rank.max_value(); lanes]
    for i in at..at + width {
      invariant every k in 0..lanes { ahead[k] == least(old rows, k, at + width, i + width) }
      invariant have_least(rows, old rows, width, i)

      var row = rows[i]
      lower(edit row, ahead)
      prove every k in 0..lanes { row[k] == least(old rows, k, i, i + width) } by {
        least_splits(old rows, k, i, at + width, i + width)
      }

      lower(edit ahead, rows[i + width])
      rows[i] = row
    }

    at += width
  }
}

// Flags the windows whose key is at most `reach` past `first`, and those where a minimizer ends.
simd fn Cutter.flag_windows(edit self, first: Key, reach: u32) {
  claim every at in 0..block_windows { is_flagged(@wanted, @ends, at, @rows, first, reach) }

  for word in 0..stretch / 32 {
    (wanted, ends) = flag_rows(@rows, 32 * word, first, reach)
    for k in 0..lanes {
      invariant every at in 0..block_windows {
        if at % stretch < 32 * word or (at % stretch < 32 * word + 32 and at < k * stretch) {
          is_flagged(@wanted, @ends, at, @rows, first, reach)
        }
      }

      store_32(edit @wanted, k * stretch + 32 * word, wanted[k])
      store_32(edit @ends, k * stretch + 32 * word, ends[k])
    }
  }
}

// Returns both kinds of flag for 32 windows of each stretch.
inline fn flag_rows(rows: [Row], start: Int, first: Key, reach: u32) -> (Row, Row) {
  require 0 <= start <= stretch - 32, rows.size == row_count
  claim have_flags(result.0, result.1, 32, rows, start, first, reach)

  var wanted: Row = [0; lanes], ends: Row = [0; lanes]
  for bit in 0..32 {
    at = start + bit
    set_where(edit wanted, bit, k => is_wanted(rows[at][k], first, reach))
    set_where(edit ends, bit, k => rows[at][k] != rows[at + 1][k])
  }

  (wanted, ends)
}

inline fn is_wanted(minimizer: Rank, first: Key, reach: u32) -> Bool {
  key_of(minimizer) -% first <= reach
}

inline fn set_where(edit flags: Row, bit: Int, is_true: fn(masks.Lane16) -> Bool) {
  require 0 <= bit < 32
  claim every k in 0..lanes {
    every at in 0..32 {
      has_bit32(flags[k], at) == (has_bit32((old flags)[k], at) or (at == bit and is_true(k)))
    }
  }

  for k in 0..lanes {
    is_on = is_true(k)
    flags[k] |= if is_on { u32(1) <<% bit } else { 0 }
  }
}

inline fn store_32(edit bitmap: Bitmap, start: Int, bits: u32) {
  require 0 <= start <= block_letters - 32, start % 32 == 0
  claim every at in 0..block_letters {
    is_set(bitmap, at)
      == if start <= at < start + 32 { has_bit32(bits, at - start) } else { is_set(old bitmap, at) }
  }

  bitmap.store_le32(start / 8, bits)
  proof loaded_bits(bitmap, start / 8)
}

// Returns the 64 bits that begin `shift` after `start`.
inline fn load_64(bitmap: Bitmap, start: Int, shift: Int = 0) -> u64 {
  require 0 <= start <= block_letters - 64, start % 64 == 0, 0 <= shift < 64
  claim every bit in 0..64 { has_bit(result, bit) == is_set(bitmap, start + shift + bit) }

  (low, high) = (bitmap.load_le64(start / 8), bitmap.load_le64(start / 8 + 8))
  proof loaded_bits(bitmap, start / 8)
  proof loaded_bits(bitmap, start / 8 + 8)
  proof bits_of_pair(low, high, shift)
  (low >> shift) | (high <<% 1 <<% (63 - shift))
}

// Turns the flag for each unknown letter into flags for the windows that have it.
simd fn Cutter.spread_unknown(edit self) {
  claim every at in 0..block_windows { is_set(@unknown, at) == any_set(old @unknown, at, @length) }

  var reach = 1
  while reach < @length {
    shift = min(reach, @length - reach)
    before = @unknown
    for word in 0..block_letters / 64 {
      invariant every at in 0..64 * word {
        is_set(@unknown, at) == (is_set(before, at) or is_set(before, at + shift))
      }

      (bits, later) = (load_64(before, 64 * word), load_64(before, 64 * word, shift))
      store_64(edit @unknown, 64 * word, bits | later)
    }

    prove every at in 0..block_letters - reach - shift {
      is_set(@unknown, at) == any_set(old @unknown, at, reach + shift)
    }

    reach += shift
  }
}

// Lists where the wanted runs start, and returns how many there are.
simd fn Cutter.find_starts(edit self) -> Int {
  claim every at in 0..block_windows {
    is_set(@ends, at) == (is_end(old @ends, @unknown, at) or at == block_windows - 1)
  }

  claim 0 <= result <= block_windows
  claim are_starts(@starts[..result], old @ends, @unknown, @wanted, block_windows)

  var count = 0, is_after_end: u64 = 1
  for word in 0..block_windows / 64 {
    invariant every i in 0..block_windows {
      is_set(@ends, i)
        == if i < 64 * word { is_end(old @ends, @unknown, i) } else { is_set(old @ends, i) }
    }

    invariant is_after_end == Int(word == 0 or is_end(old @ends, @unknown, 64 * word - 1))

    at = 64 * word
    (skipped, before_skipped) = (load_64(@unknown, at), load_64(@unknown, at, 1))
    (starts, ends) = starts_and_ends(
      load_64(@wanted, at),
      load_64(@ends, at),
      skipped,
      before_skipped,
      is_after_end,
    )

    store_64(edit @ends, at, ends)
    is_after_end = ends >> 63
    proof more_starts(@starts[..count], old @ends, @unknown, @wanted, at, starts)
    list_bits(starts, at, edit @starts, count)
    count += starts.count_ones()
  }

  last_ends = load_64(@ends, block_windows - 64)
  store_64(edit @ends, block_windows - 64, last_ends | (1 << 63))
  count
}

// For 64 windows, flags those that start a wanted run, and those that can't have another after them
// in a run.
inline fn starts_and_ends(
  wanted: u64,
  changes: u64,
  skipped: u64,
  before_skipped: u64,
  is_after_end: u64,
) -> (u64, u64) {
  proved require is_after_end <= 1
  claim every bit in 0..64 {
    has_bit(result.1, bit)
      == (has_bit(changes, bit) or has_bit(skipped, bit) or has_bit(before_skipped, bit))
  }

  claim every bit in 0..64 {
    has_bit(result.0, bit)
      == (has_bit(wanted, bit)
        and not has_bit(skipped, bit)
        and if bit == 0 { is_after_end == 1 } else { has_bit(result.1, bit - 1) })
  }

  ends = changes | skipped | before_skipped
  (((ends <<% 1) | is_after_end) & ~skipped & wanted, ends)
}

// Writes the position of each bit that's set, after the first `count` items of the list.
inline fn list_bits(bits: u64, offset: Int, edit list: [u16; block_windows + 8], count: Int) {
  require 0 <= count <= offset <= block_windows - 64
  claim list[..count + bits.count_ones()] == (old list)[..count] + positions(bits, offset)

  // How many there are can't be predicted, so it stores eight, and later ones overwrite the rest.
  var rest = bits, at = count
  spec all = (old list)[..count] + positions(bits, offset)
  loop {
    invariant count <= at <= all.size and is_listing(list, at, rest, offset, all)

    for i in 0..8 {
      invariant is_listing(list, at + i, rest, offset, all)

      spec before = list
      list[at + i] = u16(offset + rest.trailing_zeros())
      proof one_more_listed(before, list, at + i, rest, offset, all)
      rest &= rest -% 1
    }

    at += 8
    if rest == 0 { break }
  }
}

// Finds each run's size and minimizer, and returns how many runs there are. Where a seed is
// repeated, a minimizer can last for more windows than a run holds, and the rest become another.
simd fn Cutter.measure_runs(edit self, start_count: Int) -> Int {
  proved require 0 <= start_count <= block_windows, is_set(@ends, block_windows - 1)
  claim result == @pieces.size and are_measured(@pieces, @starts, @sizes, @keys, @rows)
  claim every piece in @pieces {
    piece.is_unbroken(@ends) and piece.size <= seeds_in_window(@length)
  }

  // The runs have each window once for each start that leads to it.
  claim every at in 0..block_windows {
    times_cut(@pieces, at) == leading_to((old @starts)[..start_count], @ends, at)
  }

  max_size = seeds_in_window(@length)
  var count = start_count, i = 0
  spec var pieces = List<Piece>()
  while i < count {
    invariant every at in 0..block_windows {
      times_cut(pieces, at) + leading_to(@starts[i..count], @ends, at)
        == leading_to((old @starts)[..start_count], @ends, at)
    }

    spec waiting = @starts[i..count]
    start = Int(WindowStart(@starts[i]))
    var size = windows_to_end(@ends, start)
    if size > max_size {
      size = max_size
      @starts[count] = u16(start + size)
      count += 1
    }

    @sizes[i] = RunSize(u8(size))
    @keys[i] = @rows[start % stretch][start / stretch]
    spec piece = Piece { start: @starts[i], size: @sizes[i] }
    proof one_more_piece(pieces, piece, waiting, @starts[i + 1..count], @ends)
    spec pieces = pieces + [piece]
    i += 1
  }

  @pieces = proof_only(pieces)
  count
}

// Counts the windows from `start` to the next end, inclusive. It only looks a little further than a
// run can reach.
inline fn windows_to_end(ends: Bitmap, start: Int) -> Int {
  require 0 <= start < block_windows
  claim result >= 1 and (result > 32 or is_set(ends, start + result - 1))
  claim every at in start..start + min(result - 1, 32) { not is_set(ends, at) }

  proof loaded_bits(ends, start / 8)
  proof first_bit_from(ends.load_le64(start / 8), start % 8)
  (ends.load_le64(start / 8) >> (start % 8)).trailing_zeros() + 1
}

// A run is taken from the strand that its minimizer names, so that it's the same whichever was
// read.
simd fn Cutter.make_runs(edit self, count: Int, variety: Variety) {
  require 0 <= count <= block_windows
  proved require count == @pieces.size, are_measured(@pieces, @starts, @sizes, @keys, @rows)
  claim every i, piece in @pieces {
    @cut_at(i) == piece.cut((old @keys)[i], @packed, variety, @length)
  }

  // The loads are in a loop of their own, so that the other two can use vectors.
  length = @length
  for i in 0..count {
    invariant every j in 0..i {
      @starts[j] == @pieces[j].packed_start((old @keys)[j], length)
        and @keys[j] == key_of((old @keys)[j])
    }

    @starts[i] = Piece { start: @starts[i], size: @sizes[i] }.packed_start(@keys[i], length)
    @keys[i] = key_of(@keys[i])
  }

  for i in 0..count {
    at = Int(@starts[i]) / 4
    (@lows[i], @highs[i]) = (@packed.load_le64(at), @packed.load_le64(at + 8))
  }

  for group in 0..count.ceil_div(8) {
    invariant every j in 0..count {
      Run { low: @lows[j], high: @highs[j] }
        == if j < 8 * group {
          run_from(@packed, @starts[j], @sizes[j], variety, length)
        } else {
          loaded(@packed, @starts[j] / 4)
        }
    }

    var lows = [u64(0); 8], highs = [u64(0); 8]
    for k in 0..8 {
      i = 8 * group + k
      run = Run.sighting(@lows[i], @highs[i], Int(@starts[i] % 4), @sizes[i], length, variety)
      (lows[k], highs[k]) = (run.low, run.high)
    }

    for k in 0..8 { @lows[8 * group + k] = lows[k] }
    for k in 0..8 { @highs[8 * group + k] = highs[k] }
  }
}

inline fn Piece.packed_start(self, minimizer: Rank, length: Length) -> u16 {
  last_start = u16(2 * block_letters - (length - 1))
  if minimizer & 1 == 0 { @start } else { last_start -% @start -% u16(@size) }
}
