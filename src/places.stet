// Each word has a place in one order, and a pass counts a span of places. The order is by key
// first, so a span nearly always has all of a key's words or none, and runs can be kept whole.
import ./dna { Word }
import ./hashing { hash }
import ./minimizers { Key }
import ./spans { Span }

// The key, and below it half of the word's hash.
pub type Place = u64

pub inline fn place_of(key: Key, word: Word) -> Place { start_of(key) | (hash(word) >> 32) }
pub inline fn key_at(place: Place) -> Key { Key(place >> 32) }
pub inline fn start_of(key: Key) -> Place { Place(key) << 32 }
pub inline fn end_of(key: Key) -> Place { start_of(key) | 0xffff_ffff }

pub inline fn has_whole_key(span: Span, key: Key) -> Bool {
  (span.first <= start_of(key)) & (end_of(key) <= span.last)
}

pub fn has_only_whole_keys(span: Span) -> Bool {
  has_whole_key(span, key_at(span.first)) and has_whole_key(span, key_at(span.last))
}

// Returns the last place to keep, so that about `kept` of the sorted places come before the cut,
// and the first always does. It cuts between two keys, unless one key has so many places that this
// would keep far too few.
pub fn choose_cut(sorted: [Place], kept: Size) -> Place {
  require kept < sorted.size

  first_dropped = sorted[kept]
  key_start = start_of(key_at(first_dropped))
  if sorted[kept / 2] < key_start { return key_start - 1 }
  if sorted[0] < first_dropped { first_dropped - 1 } else { first_dropped }
}

test "a cut is between two keys if that keeps enough" {
  (one, two) = (start_of(1), start_of(2))
  expect choose_cut([one, one + 1, two, two + 5, two + 9], 3) == end_of(1)
  expect choose_cut([one, two, two + 3, two + 5, two + 9], 3) == two + 4
  expect choose_cut([two, two, two, two + 1], 1) == two
  expect choose_cut([two, two, two], 1) == two
}
