// Spreads words evenly over the numbers, however alike their letters are.
import ./dna { Word }

pub type Hash = u64

const multiplier: u64 = 0x9e37_79b9_7f4a_7c15

pub inline fn hash(word: Word) -> Hash {
  mixed = (word ^ (word >> 29)) *% multiplier
  mixed ^ (mixed >> 32)
}

// No two words have the same hash, so a span of one hash has one word.
pub proof fn hashes_differ(one: Word, other: Word) {
  require one != other
  claim hash(one) != hash(other)

  (first, second) = (one ^ (one >> 29), other ^ (other >> 29))
  shifts_are_undone(one)
  shifts_are_undone(other)
  product_is_undone(first)
  product_is_undone(second)
  shifts_are_undone(first *% multiplier)
  shifts_are_undone(second *% multiplier)
}

proof fn shifts_are_undone(number: u64) {
  spec by_29 = number ^ (number >> 29)
  spec by_32 = number ^ (number >> 32)
  claim by_29 ^ (by_29 >> 29) ^ (by_29 >> 58) == number
  claim by_32 ^ (by_32 >> 32) == number
}

const inverse: u64 = 0xf1de_83e1_9937_733d

proof fn product_is_undone(number: u64) {
  claim number *% multiplier *% inverse == number

  wraps = number * multiplier / (1 << 64)
  quotient = number * (multiplier * inverse / (1 << 64)) - wraps * inverse
  division_is_unique((number *% multiplier) * inverse, 1 << 64, quotient, number)
  wrapped_product(number *% multiplier)
}

proof fn wrapped_product(number: u64) { claim number *% inverse == number * inverse % (1 << 64) }
