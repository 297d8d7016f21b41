// Drops runs that can't change anything, because all their windows are known to be shared. Most of
// what's read from lookalikes is like that.
//
// It only looks where such a run is likely to be found, so it lets some through. Each step is a
// short loop over a page, so that the arithmetic is done in vectors and the lookups overlap.
import cpu/simd512
import ./dna { Length }
import ./pages { Pages, page_runs }
import ./runs { Run }

const multiplier: u64 = 0x9e37_79b9_7f4a_7c15
const lanes = 8

// An entry of `by_end` has a run's size, and below that its position, negated.
const position_bits = 24
const max_runs = 1 << position_bits

type Bits = Int where 1 <= it <= 32

// A page's runs, or a number for each of them.
type Column<T> = [T; page_runs]

pub type Sieve {
  length: Length,
  // The first of these has no windows, and is what an empty cell leads to.
  shared: List<Run> = [],
  bits: Bits = 1,
  by_letters: List<u32> = [],
  // A run is here by its first window and by its last.
  by_end: List<u32> = [],
  block: Column<Run> = [Run {}; page_runs],
  starters: Column<Run> = [Run {}; page_runs],
  enders: Column<Run> = [Run {}; page_runs],
  cells: Column<u32> = [0; page_runs],
  first_cells: Column<u32> = [0; page_runs],
  last_cells: Column<u32> = [0; page_runs],
}

pub fn Sieve.new(length: Length) -> Sieve { Sieve { length } }

// Sets it up to drop what these shared runs have.
pub simd fn Sieve.learn(edit self, shared: Pages) {
  size = min(1 + shared.size, max_runs)
  @bits = u64(size).bit_width() + 2
  @shared.clear()
  @shared.push(Run {})
  shared.copy_into(edit @shared)
  @by_letters.clear()
  @by_letters.grow_to(1 << @bits, 0)
  @by_end.clear()
  @by_end.grow_to(1 << @bits, 0)

  // Earlier runs win, since they were found sooner and so are seen more often. At the ends, longer
  // ones win before that.
  var end = size
  while end > 1 {
    start = max(end - page_runs, 1)
    @block[..end - start].copy_from(@shared[start..end])
    @hash_letters(end - start)
    @hash_ends(end - start)
    for i in reverse 0..end - start {
      @by_letters[@cells[i]] = u32(start + i)
      entry = (u32(@block[i].size()) << position_bits) | u32(max_runs - start - i)
      @by_end[@first_cells[i]] = max(@by_end[@first_cells[i]], entry)
      @by_end[@last_cells[i]] = max(@by_end[@last_cells[i]], entry)
    }

    end = start
  }
}

// Appends the runs, apart from some that are part of a shared one. Those that equal one are dropped
// too, unless these might be the shared runs themselves.
pub simd fn Sieve.sift(edit self, all: Pages, are_new: Bool, edit list: List<Run>) {
  simd512.enable()
  all.each_page((page, next) => {
    @block[..page.size].copy_from(page)
    var size = page.size
    if are_new { size = @drop_equal(size, next) } else { pages.prefetch(next) }
    size = @drop_parts(size, if are_new { 0 } else { 1 })
    list.extend(@block[..size])
  })
}

// Drops the block's runs that equal a shared one, and returns how many are left. Meanwhile it
// fetches the next page.
inline fn Sieve.drop_equal(edit self, size: Int, next: [Run]) -> Int {
  require 0 <= size <= page_runs

  @hash_letters(size)
  (shared, by_letters) = (@shared[..], @by_letters[..])
  for i in 0..size { @cells[i] = by_letters[@cells[i]] }

  var kept = 0
  for i in 0..size {
    next.prefetch(i)
    run = @block[i]
    @block[kept] = run
    kept += Int(not run.has_same_letters(shared[@cells[i]]))
  }

  kept
}

// Drops the block's runs that are the start or the end of a shared one with at least `spare` more
// windows, and returns how many are left. The end of a read cuts a run short like that.
inline fn Sieve.drop_parts(edit self, size: Int, spare: u64) -> Int {
  require 0 <= size <= page_runs, spare <= 1

  @hash_ends(size)
  (shared, by_end, length) = (@shared[..], @by_end[..], @length)
  for i in 0..size {
    @starters[i] = shared[(0 -% by_end[@first_cells[i]]) % max_runs]
    @enders[i] = shared[(0 -% by_end[@last_cells[i]]) % max_runs]
  }

  for group in 0..size.ceil_div(lanes) {
    own = Lanes.of(@block, group)
    (starters, enders) = (Lanes.of(@starters, group), Lanes.of(@enders, group))
    var is_kept = [u64(0); lanes]
    for k in 0..lanes {
      is_kept[k] = if own.run(k).is_part_of(starters.run(k), enders.run(k), spare, length) {
        0
      } else {
        1
      }
    }

    for k in 0..lanes { @cells[lanes * group + k] = u32.wrap(is_kept[k]) }
  }

  var kept = 0
  for i in 0..size {
    @block[kept] = @block[i]
    kept += @cells[i]
  }

  kept
}

inline fn Sieve.hash_letters(edit self, size: Int) {
  require 0 <= size <= page_runs

  shift = 64 - @bits
  for group in 0..size.ceil_div(lanes) {
    var cells = [u32(0); lanes]
    for k in 0..lanes {
      cells[k] = u32.wrap(@block[lanes * group + k].hash(multiplier) >> shift)
    }

    for k in 0..lanes { @cells[lanes * group + k] = cells[k] }
  }
}

inline fn Sieve.hash_ends(edit self, size: Int) {
  require 0 <= size <= page_runs

  (length, shift) = (@length, 64 - @bits)
  for group in 0..size.ceil_div(lanes) {
    var firsts = [u32(0); lanes], lasts = [u32(0); lanes]
    for k in 0..lanes {
      (first, last) = @block[lanes * group + k].end_windows(length)
      firsts[k] = u32.wrap((first *% multiplier) >> shift)
      lasts[k] = u32.wrap((~last *% multiplier) >> shift)
    }

    for k in 0..lanes { @first_cells[lanes * group + k] = firsts[k] }
    for k in 0..lanes { @last_cells[lanes * group + k] = lasts[k] }
  }
}

// Several runs, as two vectors.
data Lanes { lows: [u64; lanes], highs: [u64; lanes] }

inline fn Lanes.of(column: Column<Run>, group: Int) -> Lanes {
  require 0 <= group < page_runs / lanes

  var lows = [u64(0); lanes], highs = [u64(0); lanes]
  for k in 0..lanes { lows[k] = column[lanes * group + k].low }
  for k in 0..lanes { highs[k] = column[lanes * group + k].high }
  Lanes { lows, highs }
}

inline fn Lanes.run(self, k: Int) -> Run { Run { low: @lows[k], high: @highs[k] } }
