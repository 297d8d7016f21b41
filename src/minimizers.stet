// Gives each window a key that its neighbors mostly share, so that they can be kept together.
//
// A seed is a string that's shorter than a window. Each has a rank, which looks random and is the
// same on either strand. A window's minimizer is the lowest rank among its seeds. It depends only
// on the window's letters, so every sighting of a window has the same key.
import ./dna { Length }
import ./runs { Run }

// The lowest bit says which strand has the seed's first spelling, and the rest are the same for
// both.
pub type Rank = u32

pub type Key = u32

// A vector, which has a number for each of several strings.
pub const lanes = 16
pub type Row = [u32; lanes]

// Shorter seeds would give longer runs, but fewer keys, with more windows for each.
const usual_seed_size = 12

pub type SeedSize = Int where 1 <= it <= 14

// The windows that share one seed have to fit in a run.
pub inline fn seed_size(length: Length) -> SeedSize {
  max(min(length, usual_seed_size), 2 * length - runs.max_letters)
}

pub inline fn seeds_in_window(length: Length) -> Int { length - seed_size(length) + 1 }

// Takes the seed as it's packed on each strand. The offset keeps AAA…, which is common, from
// ranking first.
pub inline fn rank(forward: u32, opposite: u32) -> Rank {
  offset: u32 = if forward > opposite { 0xc2b2_ae35 } else { 0xc2b2_ae34 }
  min(forward, opposite) *% 0x9e37_79b2 +% offset
}

// Minimizers are mostly small numbers, so this spreads them out again.
pub inline fn key_of(minimizer: Rank) -> Key { (minimizer | 1) *% 0x85eb_ca6b }

// Visits the ranks of the seeds that start at each of 16 packed letters, which `next` follows.
pub inline fn each_rank(letters: Row, next: Row, length: Length, visit: fn(Int, Row)) {
  bits = 2 * seed_size(length)
  mask = (u32(1) << bits) - 1

  // These are the same 32 letters in the other order, with the first seed at the end of `early`.
  var early: Row = [0; lanes], late: Row = [0; lanes]
  for k in 0..lanes {
    (first, second) = (reversed(letters[k]), reversed(next[k]))
    (early[k], late[k]) = (first >> (32 - bits), (first <<% bits) | (second >> (32 - bits)))
  }

  for seed in 0..16 {
    var ranks: Row = [0; lanes]
    for k in 0..lanes {
      forward = (early[k] <<% (2 * seed)) | (late[k] >> 1 >> (31 - 2 * seed))
      opposite = ~((letters[k] >> (2 * seed)) | (next[k] <<% 1 <<% (31 - 2 * seed)))
      ranks[k] = rank(forward & mask, opposite & mask)
    }

    visit(seed, ranks)
  }
}

// Returns 16 packed letters in the other order.
inline fn reversed(letters: u32) -> u32 {
  bytes = letters.swap_bytes()
  pairs = ((bytes >> 4) & 0x0f0f_0f0f) | ((bytes & 0x0f0f_0f0f) <<% 4)
  ((pairs >> 2) & 0x3333_3333) | ((pairs & 0x3333_3333) <<% 2)
}

// Replaces `keys` with the key of each run. A run has no room to store that, so it's worked out
// again from the run's first window.
pub simd fn find_keys(list: [Run], length: Length, edit keys: List<Key>) {
  keys.clear()
  width = seeds_in_window(length)
  for group in list.chunks(lanes) {
    var first: Row = [0; lanes], second: Row = [0; lanes], lowest: Row = [Rank.max_value(); lanes]
    for k, run in group {
      (first[k], second[k]) = (u32.wrap(run.low), u32(run.low >> 32))
    }

    each_rank(first, second, length, (seed, ranks) => {
      if seed < width {
        for k in 0..lanes { lowest[k] = min(lowest[k], ranks[k]) }
      }
    })

    each_rank(second, [0; lanes], length, (seed, ranks) => {
      if 16 + seed < min(width, runs.max_windows) {
        for k in 0..lanes { lowest[k] = min(lowest[k], ranks[k]) }
      }
    })

    for k in 0..lanes { lowest[k] = key_of(lowest[k]) }
    keys.extend(lowest)
  }

  keys.truncate(list.size)
}
