// Gives each window a key that its neighbors mostly share, so that they can be kept together.
//
// A seed is a string that's shorter than a window. Each has a rank, which looks random and is the
// same on either strand. A window's minimizer is the lowest rank among its seeds. It depends only
// on the window's letters, so every sighting of a window has the same key.
import ./dna { Length }
import ./runs

// The lowest bit says which strand has the seed's first spelling, and the rest are the same for
// both.
pub type Rank = u32

pub type Key = u32

// Shorter seeds would give longer runs, but fewer keys, with more windows for each.
const usual_seed_size = 12

pub type SeedSize = Int where 1 <= it <= 14

// The windows that share one seed have to fit in a run.
pub inline fn seed_size(length: Length) -> SeedSize {
  max(min(length, usual_seed_size), 2 * length - runs.max_letters)
}

pub inline fn seeds_in_window(length: Length) -> Int { length - seed_size(length) + 1 }

// Takes the seed as it's packed on each strand. The offset keeps AAA…, which is common, from
// ranking first.
pub inline fn rank(forward: u32, opposite: u32) -> Rank {
  offset: u32 = if forward > opposite { 0xc2b2_ae35 } else { 0xc2b2_ae34 }
  min(forward, opposite) *% 0x9e37_79b2 +% offset
}

// Minimizers are mostly small numbers, so this spreads them out again.
pub inline fn key_of(minimizer: Rank) -> Key { (minimizer | 1) *% 0x85eb_ca6b }
