// Drops runs that can't change anything, because all their windows are known to be shared. Most of
// what's read from lookalikes is like that.
//
// It only looks where such a run is likely to be found, so it lets some through. Each step is a
// short loop over a page, so that the arithmetic is done in vectors and the lookups overlap.
import cpu/simd512
import ./dna { Length }
import ./pages { Pages, page_runs }
import ./runs { Run }

part proofs/sieve

const multiplier: u64 = 0x9e37_79b9_7f4a_7c15
const lanes = 8

// An entry of `by_end` has a run's size, and below that its position, negated.
const position_bits = 24
const max_runs = 1 << position_bits

type Bits = Int where 1 <= it <= 32

// A page's runs, or a number for each of them.
type Column<T> = [T; page_runs]

// The shared runs, and two ways to look one up.
type Known {
  length: Length,
  // The first of these has no windows, and is what an empty cell leads to.
  shared: List<Run> = [Run {}],
  bits: Bits = 1,
  by_letters: List<u32> = [0, 0],
  // A run is here by its first window and by its last.
  by_end: List<u32> = [0, 0],
}
  // Every hash leads to a run.
  claim @by_letters.size == 1 << @bits and @by_end.size == 1 << @bits
  claim every position in @by_letters { position < @shared.size }
  claim every entry in @by_end { position_in(entry) < @shared.size }

inline fn position_in(entry: u32) -> u32 { (0 -% entry) % max_runs }

pub type Sieve {
  known: Known,
  block: Column<Run> = [Run {}; page_runs],
  starters: Column<Run> = [Run {}; page_runs],
  enders: Column<Run> = [Run {}; page_runs],
  cells: Column<u32> = [0; page_runs],
  first_cells: Column<u32> = [0; page_runs],
  last_cells: Column<u32> = [0; page_runs],
}

pub fn Sieve.new(length: Length) -> Sieve { Sieve { known: Known { length } } }

pub spec fn Sieve.length(self) -> Length { @known.length }
pub spec fn Sieve.has_learned(self, shared: [Run]) -> Bool { @known.shared == [Run {}] + shared }

pub spec fn Sieve.knows_same_as(self, other: Sieve) -> Bool { @known == other.known }
pub spec fn Sieve.drops(self, run: Run, is_new: Bool) -> Bool { @known.drops(run, is_new) }

// The runs that get through. `drops_only_shared` says what that can leave out.
pub spec fn Sieve.sifted(self, list: [Run], are_new: Bool) -> [Run] {
  list.filter(run => not @drops(run, are_new))
}

// Sets it up to drop what these shared runs have.
pub simd fn Sieve.learn(edit self, shared: Pages) {
  claim @has_learned(shared.runs()) and @length() == (old self).length()

  // That's so however many runs there are, though an entry only has room for some positions.
  claim never panics

  size = min(1 + shared.size, max_runs)
  @known.bits = u64(size).bit_width() + 2
  @known.shared.clear()
  @known.shared.push(Run {})
  shared.copy_into(edit @known.shared)
  @known.by_letters.clear()
  @known.by_letters.grow_to(1 << @known.bits, 0)
  @known.by_end.clear()
  @known.by_end.grow_to(1 << @known.bits, 0)

  // Earlier runs win, since they were found sooner and so are seen more often. At the ends, longer
  // ones win before that.
  var end = size
  while end > 1 {
    start = max(end - page_runs, 1)
    @block[..end - start].copy_from(@known.shared[start..end])
    @hash_letters(end - start)
    @hash_ends(end - start)
    for i in reverse 0..end - start {
      @known.by_letters[@cells[i]] = u32(start + i)
      entry = (u32(@block[i].size()) << position_bits) | u32(max_runs - start - i)
      prove position_in(entry) == start + i
      @known.by_end[@first_cells[i]] = max(@known.by_end[@first_cells[i]], entry)
      @known.by_end[@last_cells[i]] = max(@known.by_end[@last_cells[i]], entry)
    }

    end = start
  }
}

// Appends the runs, apart from some that are part of a shared one. Those that equal one are dropped
// too, unless these might be the shared runs themselves.
pub simd fn Sieve.sift(edit self, all: Pages, are_new: Bool, edit list: List<Run>) {
  claim list == old list + @sifted(all.runs(), are_new)
  claim @knows_same_as(old self)
  claim never panics

  simd512.enable()
  spec var done = 0
  all.each_page((page, next) => {
    invariant list == old list + @sifted(pages.joined(all.list[..done]), are_new)

    @block[..page.size].copy_from(page)
    var size = page.size
    if are_new { size = @drop_equal(size, next) } else { pages.prefetch(next) }
    size = @drop_parts(size, if are_new { 0 } else { 1 })
    prove @block[..size] == @sifted(page, are_new) by { steps_add_up(self, page) }
    list.extend(@block[..size])
    spec done += 1
  })
}

// Drops the block's runs that equal a shared one, and returns how many are left. Meanwhile it
// fetches the next page.
inline fn Sieve.drop_equal(edit self, size: Int, next: [Run]) -> Int {
  require 0 <= size <= page_runs
  claim 0 <= result <= size and @known == old @known
  claim @block[..result] == (old @block)[..size].filter(run => not @known.finds_equal(run))
  claim never panics

  @hash_letters(size)
  (shared, by_letters) = (@known.shared[..], @known.by_letters[..])
  for i in 0..size { @cells[i] = by_letters[@cells[i]] }

  var kept = 0
  for i in 0..size {
    invariant @block[..kept] == (old @block)[..i].filter(run => not @known.finds_equal(run))

    next.prefetch(i)
    run = @block[i]
    @block[kept] = run
    kept += Int(not run.has_same_letters(shared[@cells[i]]))
  }

  kept
}

// Drops the block's runs that are the start or the end of a shared one with at least `spare` more
// windows, and returns how many are left. The end of a read cuts a run short like that.
inline fn Sieve.drop_parts(edit self, size: Int, spare: u64) -> Int {
  require 0 <= size <= page_runs, spare <= 1
  claim 0 <= result <= size and @known == old @known
  claim @block[..result] == (old @block)[..size].filter(run => not @known.finds_whole(run, spare))
  claim never panics

  @hash_ends(size)
  (shared, by_end, length) = (@known.shared[..], @known.by_end[..], @known.length)
  for i in 0..size {
    @starters[i] = shared[position_in(by_end[@first_cells[i]])]
    @enders[i] = shared[position_in(by_end[@last_cells[i]])]
  }

  for group in 0..size.ceil_div(lanes) {
    invariant every j in 0..min(lanes * group, size) {
      @cells[j] == Int(not @known.finds_whole(@block[j], spare))
    }

    own = Lanes.of(@block, group)
    (starters, enders) = (Lanes.of(@starters, group), Lanes.of(@enders, group))
    var is_kept = [u64(0); lanes]
    for k in 0..lanes {
      is_kept[k] = if own.run(k).is_part_of(starters.run(k), enders.run(k), spare, length) {
        0
      } else {
        1
      }
    }

    for k in 0..lanes { @cells[lanes * group + k] = u32.wrap(is_kept[k]) }
  }

  var kept = 0
  for i in 0..size {
    invariant 0 <= kept <= i
    invariant every j in i..size { @block[j] == (old @block)[j] }

    @block[kept] = @block[i]
    kept += @cells[i]
  }

  kept
}

inline fn Sieve.hash_letters(edit self, size: Int) {
  require 0 <= size <= page_runs
  claim every i in 0..size { @cells[i] == @known.letters_cell(@block[i]) }
  claim self == Sieve { ..old self, cells: @cells }

  shift = 64 - @known.bits
  for group in 0..size.ceil_div(lanes) {
    var cells = [u32(0); lanes]
    for k in 0..lanes {
      cells[k] = u32.wrap(@block[lanes * group + k].hash(multiplier) >> shift)
    }

    for k in 0..lanes { @cells[lanes * group + k] = cells[k] }
  }
}

inline fn Sieve.hash_ends(edit self, size: Int) {
  require 0 <= size <= page_runs
  claim every i in 0..size { @first_cells[i] == @known.first_cell(@block[i]) }
  claim every i in 0..size { @last_cells[i] == @known.last_cell(@block[i]) }
  claim self == Sieve { ..old self, first_cells: @first_cells, last_cells: @last_cells }

  (length, shift) = (@known.length, 64 - @known.bits)
  for group in 0..size.ceil_div(lanes) {
    var firsts = [u32(0); lanes], lasts = [u32(0); lanes]
    for k in 0..lanes {
      (first, last) = @block[lanes * group + k].end_windows(length)
      firsts[k] = u32.wrap((first *% multiplier) >> shift)
      lasts[k] = u32.wrap((~last *% multiplier) >> shift)
    }

    for k in 0..lanes { @first_cells[lanes * group + k] = firsts[k] }
    for k in 0..lanes { @last_cells[lanes * group + k] = lasts[k] }
  }
}

// Several runs, as two vectors.
data Lanes { lows: [u64; lanes], highs: [u64; lanes] }

inline fn Lanes.of(column: Column<Run>, group: Int) -> Lanes {
  require 0 <= group < page_runs / lanes
  claim every k in 0..lanes { result.run(k) == column[lanes * group + k] }

  var lows = [u64(0); lanes], highs = [u64(0); lanes]
  for k in 0..lanes { lows[k] = column[lanes * group + k].low }
  for k in 0..lanes { highs[k] = column[lanes * group + k].high }
  Lanes { lows, highs }
}

inline fn Lanes.run(self, k: Int) -> Run { Run { low: @lows[k], high: @highs[k] } }
