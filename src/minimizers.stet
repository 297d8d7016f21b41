// Gives each window a key that its neighbors mostly share, so that they can be kept together.
//
// A seed is a string that's shorter than a window. Each has a rank, which looks random and is the
// same on either strand. A window's minimizer is the lowest rank among its seeds. It depends only
// on the window's letters, so every sighting of a window has the same key.
import ./dna { Length, Strand, Word }
import ./runs { Run }

part proofs/minimizers

// The lowest bit says which strand has the seed's first spelling, and the rest are the same for
// both.
pub type Rank = u32

pub type Key = u32

// A vector, which has a number for each of several strings.
pub const lanes = 16
pub type Row = [u32; lanes]

// Shorter seeds would give longer runs, but fewer keys, with more windows for each.
const usual_seed_size = 12

pub type SeedSize = Int where 1 <= it <= 14

// The windows that share one seed have to fit in a run.
pub inline fn seed_size(length: Length) -> SeedSize {
  max(min(length, usual_seed_size), 2 * length - runs.max_letters)
}

pub inline fn seeds_in_window(length: Length) -> Int {
  claim runs.fits(result, length)

  length - seed_size(length) + 1
}

// These are even, which leaves a rank's lowest bit for its strand.
const rank_multiplier: u32 = 0x9e37_79b2
const rank_offset: u32 = 0xc2b2_ae34

// Takes the seed as it's packed on each strand. The offset keeps AAA…, which is common, from
// ranking first.
pub inline fn rank(forward: u32, opposite: u32) -> Rank {
  offset: u32 = if forward > opposite { rank_offset | 1 } else { rank_offset }
  min(forward, opposite) *% rank_multiplier +% offset
}

// Minimizers are mostly small numbers, so this spreads them out again.
pub inline fn key_of(minimizer: Rank) -> Key { (minimizer | 1) *% 0x85eb_ca6b }

// The seed that begins at letter `at`.
pub spec fn seed_at(letters: Strand, at: Int, length: Length) -> Strand {
  require 0 <= at < 32

  (letters >> (2 * at)) & dna.mask(seed_size(length))
}

pub spec fn seed_rank(seed: Strand, length: Length) -> Rank {
  opaque

  size = seed_size(length)
  rank(u32.wrap(~dna.opposite(seed, size) & dna.mask(size)), u32.wrap(~seed & dna.mask(size)))
}

// The lowest rank among the first `count` seeds.
pub spec fn lowest_rank(letters: Strand, count: Int, length: Length) -> Rank {
  require count <= 32
  claim every at in 0..count { result <= seed_rank(seed_at(letters, at, length), length) }
  claim count <= 0
    or any at in 0..count { result == seed_rank(seed_at(letters, at, length), length) }

  if count <= 0 { return Rank.max_value() }
  min(
    lowest_rank(letters, count - 1, length),
    seed_rank(seed_at(letters, count - 1, length), length),
  )
}

pub spec fn minimizer_of(window: Strand, length: Length) -> Rank {
  opaque

  lowest_rank(window, seeds_in_window(length), length)
}

pub spec fn word_key(word: Word, length: Length) -> Key {
  opaque

  key_of(minimizer_of(~word & dna.mask(length), length))
}

// A window has its word's key, whichever strand was read.
pub proof fn key_ignores_the_strand(window: Strand, length: Length) {
  require window <= dna.mask(length)
  claim key_of(minimizer_of(window, length)) == word_key(dna.word_of(window, length), length)

  dna.strands_mirror(window, length)
  word = dna.word_of(window, length)
  prove if word <= dna.mask(length) { ~word & dna.mask(length) == dna.mask(length) - word } by {
    complement(word, length)
  }

  // Apart from its lowest bit, neither strand's minimizer is higher than the other's.
  opposite_is_no_higher(dna.opposite(window, length), length)
  opposite_is_no_higher(window, length)
}

// Visits the ranks of the seeds that start at each of 16 packed letters, which `next` follows.
pub inline fn each_rank(letters: Row, next: Row, length: Length, visit: fn(Int, Row)) {
  bits = 2 * seed_size(length)

  var early: Row = [0; lanes], late: Row = [0; lanes]
  for k in 0..lanes { (early[k], late[k]) = mirrored(letters[k], next[k], bits) }

  for seed in 0..16 {
    var ranks: Row = [0; lanes]
    for k in 0..lanes {
      ranks[k] = rank_at(letters[k], next[k], early[k], late[k], seed, length)
    }

    visit(seed, ranks)
  }
}

pub spec fn joined(letters: u32, next: u32) -> Strand { u64(letters) | (u64(next) <<% 32) }

// Returns the same 32 letters in the other order, with the first seed at the end of the first half.
inline fn mirrored(letters: u32, next: u32, bits: Int) -> (u32, u32) {
  require 0 < bits < 32

  (first, second) = (reversed(letters), reversed(next))
  (first >> (32 - bits), (first <<% bits) | (second >> (32 - bits)))
}

inline fn rank_at(
  letters: u32,
  next: u32,
  early: u32,
  late: u32,
  seed: Int,
  length: Length,
) -> Rank {
  require 0 <= seed < 16
  proved require (early, late) == mirrored(letters, next, 2 * seed_size(length))
  claim result == seed_rank(seed_at(joined(letters, next), seed, length), length)

  mask = (u32(1) << (2 * seed_size(length))) - 1
  forward = (early <<% (2 * seed)) | (late >> 1 >> (31 - 2 * seed))
  opposite = ~((letters >> (2 * seed)) | (next <<% 1 <<% (31 - 2 * seed)))
  spec (own, size) = (seed_at(joined(letters, next), seed, length), seed_size(length))
  proof mirrored_has_seeds(letters, next, seed, size)
  prove opposite & mask == u32.wrap(~own & dna.mask(size)) by bits
  rank(forward & mask, opposite & mask)
}

// Returns 16 packed letters in the other order.
inline fn reversed(letters: u32) -> u32 {
  bytes = letters.swap_bytes()
  pairs = ((bytes >> 4) & 0x0f0f_0f0f) | ((bytes & 0x0f0f_0f0f) <<% 4)
  ((pairs >> 2) & 0x3333_3333) | ((pairs & 0x3333_3333) <<% 2)
}

// Replaces `keys` with the key of each run. A run has no room to store that, so it's worked out
// again from the run's first window.
pub simd fn find_keys(list: [Run], length: Length, edit keys: List<Key>) {
  claim keys.size == list.size
  claim every i, run in list { keys[i] == word_key(run.word(0, length), length) }

  keys.clear()
  for start in 0..list.size by lanes {
    keys.extend(keys_of_group(list[start..].first_items(lanes), length))
  }

  keys.truncate(list.size)
}

pub fn find_key(run: Run, length: Length) -> Key {
  claim result == word_key(run.word(0, length), length)

  keys_of_group([run], length)[0]
}

inline fn keys_of_group(group: [Run], length: Length) -> Row {
  require group.size <= lanes
  claim every k, run in group { result[k] == word_key(run.word(0, length), length) }

  width = seeds_in_window(length)
  var first: Row = [0; lanes], second: Row = [0; lanes], lowest: Row = [Rank.max_value(); lanes]
  for k, run in group {
    invariant every j in 0..k { joined(first[j], second[j]) == group[j].low }

    (first[k], second[k]) = (u32.wrap(run.low), u32(run.low >> 32))
  }

  each_rank(first, second, length, (seed, ranks) => {
    invariant every k in 0..lanes {
      lowest[k] == lowest_rank(joined(first[k], second[k]), min(seed, width), length)
    }

    if seed < width { lower(edit lowest, ranks) }
  })

  each_rank(second, [0; lanes], length, (seed, ranks) => {
    invariant every k in 0..lanes {
      lowest[k] == lowest_rank(joined(first[k], second[k]), min(16 + seed, width), length)
    }

    prove every k in 0..lanes {
      seed_at(joined(second[k], 0), seed, length)
        == seed_at(joined(first[k], second[k]), 16 + seed, length)
    } by {
      second_half_has_seeds(first[k], second[k], seed, length)
    }

    if 16 + seed < min(width, runs.max_windows) { lower(edit lowest, ranks) }
  })

  prove every k, run in group { key_of(lowest[k]) == word_key(run.word(0, length), length) } by {
    first_window_gives_key(run, length)
  }

  var keys: Row = [0; lanes]
  for k in 0..lanes { keys[k] = key_of(lowest[k]) }
  keys
}

pub inline fn lower(edit lowest: Row, ranks: Row) {
  claim every k in 0..lanes { lowest[k] == min((old lowest)[k], ranks[k]) }

  for k in 0..lanes { lowest[k] = min(lowest[k], ranks[k]) }
}
