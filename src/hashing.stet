// Spreads words evenly over the numbers, however alike their letters are.
import ./dna { Word }

pub type Hash = u64

// No two words have the same hash, since each of these steps can be undone.
pub inline fn hash(word: Word) -> Hash {
  mixed = (word ^ (word >> 29)) *% 0x9e37_79b9_7f4a_7c15
  mixed ^ (mixed >> 32)
}
