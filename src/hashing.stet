// Spreads words evenly over the table, however alike their letters are.
import ./dna { Word }

pub type Hash = u64

// No two words have the same hash, since each of these steps can be undone.
pub inline fn hash(word: Word) -> Hash {
  mixed = (word ^ (word >> 29)) *% 0x9e37_79b9_7f4a_7c15
  mixed ^ (mixed >> 32)
}

// Returns the bucket where the search for a word begins. It mixes the hash again, because the
// hashes that meet in one shard have some of their bits in common.
pub inline fn home_bucket(word: Word, bucket_count: Size) -> Int {
  Int((hash(word) *% 0xd6e8_feb8_6659_fd93).mul_high(u64(bucket_count)))
}

pub inline fn shard_of(hashed: Hash, shard_count: Size) -> Int {
  require shard_count.is_power_of_two()

  Int(hashed & u64(shard_count - 1))
}
