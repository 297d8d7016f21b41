// A run is a stretch of letters that holds several windows in a row, with a count and an owner that
// apply to each of them. It takes 16 bytes, and usually stands for about ten windows.
import ./dna { Length, Strand, Word }
import ./duplicates { Mergeable }
import ./owners { Owner, Variety }

part proofs/runs

pub const max_letters = 50
pub const max_windows = 20
pub const run_bytes = 16

const max_count = 127
const size_shift = 2 * max_letters - 64
const count_shift = size_shift + 5
const owner_shift = count_shift + 7

// The number of windows in a run.
pub type RunSize = u8 where it < 32

// The letters are packed at two bits apiece, from the lowest bits of `low` on into `high`, and any
// bits left over are zero. Above them `high` has the size, the count and the owner.
pub data Run { low: u64 = 0, high: u64 = 0 }

// A run of so many windows isn't empty, and has room for their letters.
pub spec fn fits(size: Int, length: Length) -> Bool {
  1 <= size <= max_windows and size + length - 1 <= max_letters
}

pub inline fn Run.is_valid(self, length: Length) -> Bool {
  claim result == fits(@size(), length)

  1 <= Int(@size()) <= min(max_windows, max_letters + 1 - length)
}

// It fits, or else is the empty run.
pub spec fn Run.is_sound(self, length: Length) -> Bool { @size() == 0 or fits(@size(), length) }

// The window that begins at letter `at`.
pub spec fn Run.strand(self, at: Int, length: Length) -> Strand {
  require 0 <= at < 32

  letters_from(@low, @high, at) & dna.mask(length)
}

pub spec fn Run.word(self, at: Int, length: Length) -> Word {
  opaque

  require 0 <= at < 32

  dna.word_of(@strand(at, length), length)
}

pub spec fn Run.words(self, length: Length) -> [Word] {
  opaque

  claim result.size == if fits(@size(), length) { @size() } else { 0 }
  claim every at in 0..result.size { result[at] == @word(at, length) }

  if not fits(@size(), length) { return [] }
  range_list(0, @size()).map(at => @word(at.clamp(0, 31), length))
}

// It has every word that the other has.
pub spec fn Run.covers(self, other: Run, length: Length) -> Bool {
  opaque

  every word in other.words(length) { @words(length).has(word) }
}

// Returns one sighting of the `size` windows that come after the first `skipped` packed letters.
pub inline fn Run.sighting(
  low: u64,
  high: u64,
  skipped: Int,
  size: RunSize,
  length: Length,
  variety: Variety,
) -> Run {
  require 0 <= skipped < 4

  // Its letters, size, count and owner don't spill into each other.
  claim if fits(size, length) {
    result.size() == size and result.count() == 1 and result.owner() == variety
  }

  claim if fits(size, length) {
    every at in 0..size {
      result.strand(at, length) == Run { low, high }.strand(skipped + at, length)
    }
  }

  (low_mask, high_mask) = letter_masks(Int(size), length)
  fields = (u64(size) << size_shift) | (1 << count_shift) | (u64(variety) << owner_shift)
  Run {
    low: letters_from(low, high, skipped) & low_mask,
    high: ((high >> (2 * skipped)) & high_mask) | fields,
  }
}

// Returns one sighting of one window.
pub fn Run.of_word(word: Word, length: Length, variety: Variety) -> Run {
  claim result.size() == 1 and result.count() == 1 and result.owner() == variety
  claim result.strand(0, length) == ~word & dna.mask(length)

  // A word has its letters in the other order, so this is its opposite strand.
  Run.sighting(~word, 0, 0, 1, length, variety)
}

// Returns the run with a count of zero. It still shows that its owner has those words.
pub inline fn Run.uncounted(self) -> Run {
  claim result.letters() == @letters() and result.owner() == @owner() and result.count() == 0

  Run { low: @low, high: @high & ~(u64(max_count) << count_shift) }
}

// Returns the 32 letters that begin at letter `at`.
inline fn letters_from(low: u64, high: u64, at: Int) -> u64 {
  require 0 <= at < 32

  (low >> (2 * at)) | (high <<% 1 <<% (63 - 2 * at))
}

pub inline fn Run.size(self) -> RunSize { u8((@high >> size_shift) & 31) }
pub inline fn Run.count(self) -> Int { Int((@high >> count_shift) & max_count) }
pub inline fn Run.owner(self) -> Owner { u16(@high >> owner_shift) }

// A run's count has seven bits, and this has the rest, by the run's letters. Few runs are that
// common in one variety alone, so this keeps counts exact without making every run wider.
pub type Carries = Map<Run, Size>

// A run with a lower count than this has no carry.
const carry_mark = 64

pub spec fn Run.may_carry(self) -> Bool { @count() >= carry_mark }
pub spec fn Run.carry(self, carries: Carries) -> Int { carries.get(@letters()) else 0 }

pub spec fn Run.times_seen(self, carries: Carries) -> Int {
  opaque

  claim result >= @count()

  @count() + if @may_carry() { @carry(carries) } else { 0 }
}

pub inline fn Run.total_count(self, carries: Carries) -> Int {
  claim result == @times_seen(carries)

  if @count() < carry_mark { @count() } else { @count() + (carries.get(@letters()) else 0) }
}

// Returns the run without its count and owner.
pub inline fn Run.letters(self) -> Run { Run { low: @low, high: @high & ((1 << count_shift) - 1) } }

pub inline fn Run.has_same_letters(self, other: Run) -> Bool {
  claim result == (@letters() == other.letters())

  (@low ^ other.low) | ((@high ^ other.high) & ((1 << count_shift) - 1)) == 0
}

// Says whether `starter` starts with this run or `ender` ends with it, and has at least `spare`
// more windows.
pub inline fn Run.is_part_of(self, starter: Run, ender: Run, spare: u64, length: Length) -> Bool {
  claim if result and spare <= 1 and starter.is_sound(length) and ender.is_sound(length) {
    (starter.covers(self, length) and starter.size() >= @size() + spare)
      or (ender.covers(self, length) and ender.size() >= @size() + spare)
  }

  skipped = Int((ender.wide_size() -% @wide_size()) % 32)
  least = @wide_size() +% spare
  at_start = if starter.wide_size() < least { 1 } else { @difference(starter, 0, length) }
  at_end = if ender.wide_size() < least { 1 } else { @difference(ender, skipped, length) }
  proof no_difference_covers(self, starter, 0, length)
  min(at_start, at_end) == 0
}

// Returns zero if the other run has this one's letters after its first `skipped`.
inline fn Run.difference(self, other: Run, skipped: Int, length: Length) -> u64 {
  require 0 <= skipped < 32

  (low_mask, high_mask) = letter_masks(Int(@wide_size()), length)
  low = letters_from(other.low, other.high, skipped) ^ @low
  high = (other.high >> (2 * skipped)) ^ @high
  (low & low_mask) | (high & high_mask)
}

// Returns the bits of `low` and of `high` that hold the letters of so many windows.
inline fn letter_masks(size: Int, length: Length) -> (u64, u64) {
  require 0 <= size < 32

  bits = 2 * (size + length - 1)
  mask = ~(u64.max_value() <<% (bits & 63))
  (if bits < 64 { mask } else { u64.max_value() }, if bits < 64 { 0 } else { mask })
}

// Returns the packed letters of its first window and of its last.
pub inline fn Run.end_windows(self, length: Length) -> (u64, u64) {
  last = Int((@wide_size() -% 1) % 32)
  (@low & dna.mask(length), letters_from(@low, @high, last) & dna.mask(length))
}

inline fn Run.wide_size(self) -> u64 { (@high >> size_shift) & 31 }

pub Run is Mergeable {
  spec fn name(self) -> duplicates.Name { (@low, @letters().high) }
  spec fn is_used(self) -> Bool { @size() > 0 }
}

// If the other run has the same letters, moves its sightings into this one, leaves it empty and
// returns true. Which of those happens can't be predicted, so it doesn't branch on that.
pub inline fn Run.absorb(edit self, edit other: Run, edit carries: Carries) -> Bool {
  claim result == ((old self).letters() == (old other).letters())
  claim @letters() == (old self).letters()
  claim if not result {
    self == old self and other == old other and identical(carries, old carries)
  }

  // A variety still owns it only if it owned both.
  claim if result {
    @owner() == owners.combined((old self).owner(), (old other).owner())
  }

  claim if result { other.high == 0 }
  claim if (old self).count() > 0 { @count() > 0 }

  // Unless it's shared, the counts add up exactly, and what's past seven bits goes into its carry.
  claim if result and @owner() != owners.shared_mark {
    @count() + @carry(carries) == (old self).count() + (old other).count() + @carry(old carries)
  }

  // A carry isn't overlooked afterward, or given to other letters.
  claim if result and @owner() != owners.shared_mark and not @may_carry() {
    not (old self).may_carry() and not (old other).may_carry() and identical(carries, old carries)
  }

  claim every run: Run {
    run == @letters() or carries.get(run) == (old carries).get(run)
  }

  letters = @letters()
  is_equal = @has_same_letters(other)
  owner = owners.combined(@owner(), other.owner())

  // A shared run's count is never needed.
  var count = 1 + (@count() + other.count() - 1) * Int(owner != owners.shared_mark)
  if count > max_count {
    if is_equal { carries.get_or_insert(letters, 0) += count - carry_mark }
    count = carry_mark
  }

  sum = letters.high | (u64(count) << count_shift) | (u64(owner) << owner_shift)
  @high = if is_equal { sum } else { @high }
  other.high = if is_equal { 0 } else { other.high }
  is_equal
}

// Mixes the run's letters with an odd number. Only the top bits of the result are well mixed.
pub inline fn Run.hash(self, odd: u64) -> u64 {
  (@low ^ (@letters().high *% odd).rotate_left(32)) *% odd
}

// Returns each window as whichever of its strands comes first in the alphabet. The items past the
// run's size mean nothing.
pub inline fn Run.windows(self, length: Length) -> [Word; 24] {
  claim every at in 0..24 { result[at] == @word(at, length) }

  // These are the letters in the other order, with the first window at the end of `early`.
  spare = 64 - 2 * length
  (first, second) = (dna.reversed(@low), dna.reversed(@high))
  (early, late) = (first >> spare, (first <<% 1 <<% (63 - spare)) | (second >> spare))

  mask = dna.mask(length)
  var words = [Word(0); 24]
  for k in 0..24 {
    forward = (early <<% (2 * k)) | (late >> 1 >> (63 - 2 * k))
    prove forward & mask == dna.reversed(@strand(k, length)) >> spare by bits
    prove ~letters_from(@low, @high, k) & mask == ~@strand(k, length) & mask by bits
    words[k] = min(forward & mask, ~letters_from(@low, @high, k) & mask)
  }

  words
}
