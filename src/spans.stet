// Which hashes a pass counts. Every sighting of a word has the same hash, so one pass sees them
// all, and what it says about that word is final. Passes over the files go by a word's place, which
// is a hash too, and the table divides a large group by plain hashes.
import ./hashing { Hash }

// It includes both ends, so that it can cover every hash.
pub data Span { first: Hash, last: Hash } where first <= last

pub const whole = Span { first: 0, last: Hash.max_value() }

pub inline fn Span.has(self, hash: Hash) -> Bool {
  claim result == (@first <= hash <= @last)

  hash -% @first <= @last - @first
}

// Gives up the last eighth of the span, and leaves it to a later pass.
pub fn Span.narrowed(self) -> Span {
  proved require @first < @last
  claim result.first == @first and result.last < @last
  claim never panics

  Span { first: @first, last: @last - (@last - @first).ceil_div(8) }
}

// Returns the span for the next pass, or none if this was the last. This span put `used` items in a
// space that holds `capacity`, and the next is sized to fill most of that.
pub fn Span.following(self, used: Size, capacity: Size) -> Span? {
  // No hash falls between two passes, or in both, and they don't stop short of the last one.
  claim if result is some(next) { next.first == @last + 1 } else { @last == Hash.max_value() }
  claim never panics

  first = try @last.checked_add(1)
  reach = @size() * capacity * 15 / (16 * max(used, 1))
  Span { first, last: Hash(min(first + reach, i128(whole.last))) }
}

// Shortens the span so that the passes from here on are all alike, and no more of them are needed.
pub fn Span.evened(self) -> Span {
  claim result.first == @first

  Span { first: @first, last: Hash(@first + i128(whole.last - @first) / @passes_to_end()) }
}

// Returns how many spans of this size it takes to reach the last hash.
pub fn Span.passes_to_end(self) -> i128 { i128(whole.last - @first) / @size() + 1 }

fn Span.size(self) -> i128 { i128(@last - @first) + 1 }

test "a span has its ends, and nothing beyond them" {
  span = Span { first: 5, last: 7 }
  expect [0, 4, 5, 7, 8, whole.last].filter(hash => span.has(hash)) == [5, 7]
  expect whole.has(0) and whole.has(whole.last)
}

test "a span can be narrowed to one hash" {
  expect Span { first: 0, last: 80 }.narrowed() == Span { first: 0, last: 70 }
  expect Span { first: 3, last: 4 }.narrowed() == Span { first: 3, last: 3 }
}

test "the next span is sized by how full this one was" {
  expect Span { first: 0, last: 159 }.following(50, 100) == Span { first: 160, last: 460 }
  expect whole.narrowed().following(0, 100)?.last == whole.last
  expect whole.following(0, 100) is none
}

test "the remaining passes are made alike" {
  first = whole.last - 99
  expect Span { first, last: first + 44 }.evened() == Span { first, last: first + 33 }
  expect Span { first, last: first + 49 }.evened() == Span { first, last: first + 49 }
  expect whole.evened() == whole
}
