// Holds as many of a list's markers as fit in memory, and finds them among a tuber's letters.
import sorted
import ./cutter { Cutter }
import ./dna { Word }
import ./hashing { Hash, hash }
import ./minimizers { Key }
import ./spans { Span }

// An entry takes 16, its part of a bucket at most 8, and a tuber's count of it 8.
const marker_bytes = 32

// This leaves room to notice a marker that comes twice.
const min_capacity = 2

const markers_per_bucket = 4

// No two words have the same hash, so it stands for the marker. With an Int for the variety, the
// prover fails to show that sorting keeps every entry.
pub data Entry { hash: Hash, variety: u64 }

// Where an entry is in an index.
pub type Position = u32

pub type Capacity = Int where min_capacity <= it <= Position.max_value()

// Returns how many markers one pass can hold.
pub fn capacity_of(max_bytes: Size) -> Capacity {
  require max_bytes >= min_capacity * marker_bytes
  claim result * marker_bytes <= max_bytes

  min(max_bytes / marker_bytes, Int(Position.max_value()))
}

// The markers for one pass, which are all of those whose hashes are in its span.
pub type Selection {
  pub readonly span: Span,
  capacity: Capacity,
  entries: List<Entry>,
  given: ProofOnly<List<Entry>> = proof_only([]),  // every marker that it has been offered
}
  claim @entries.size <= @capacity and every entry in @entries { @span.has(entry.hash) }

  // It only leaves one out if it's full of copies of that one, so that the list will be refused.
  claim @entries == within(@span, @given)
    or (@span.first == @span.last and @entries.size == @capacity)

pub spec fn within(span: Span, entries: [Entry]) -> [Entry] {
  entries.filter(entry => span.has(entry.hash))
}

proof fn narrowing_twice(wide: Span, narrow: Span, entries: [Entry]) {
  require wide.first <= narrow.first, narrow.last <= wide.last
  claim within(narrow, within(wide, entries)) == within(narrow, entries)

  if entries.size > 0 { narrowing_twice(wide, narrow, entries[..entries.size - 1]) }
}

// It reserves its room, since a list that grew could take twice as much.
pub fn Selection.new(span: Span, capacity: Capacity, marker_count: Size) -> Selection {
  var entries = List<Entry>()
  entries.reserve(min(capacity, marker_count))
  Selection { span, capacity, entries }
}

// Keeps the marker if it's in the span, which narrows if there's no room.
pub fn Selection.add(edit self, word: Word, variety: u64) {
  claim @given == old @given + [Entry { hash: hash(word), variety }]
  claim @span.first == old @span.first and @capacity == old @capacity

  entry = Entry { hash: hash(word), variety }
  while @span.has(entry.hash) and @entries.size >= @capacity {
    if @span.first == @span.last { break }  // It has this marker twice already.

    span = @span.narrowed()
    proof narrowing_twice(@span, span, @given)
    @entries.retain(kept => span.has(kept.hash))
    @span = span
  }

  if @span.has(entry.hash) and @entries.size < @capacity { @entries.push(entry) }
  @given = proof_only(@given + [entry])
}

// The list has the marker with this hash more than once.
pub data Repeated { hash: Hash }

// Its entries lie from `start` to `end`, and each sets one of its bits. Nearly all of a tuber's
// windows aren't markers, and most of those are turned away by a bit that isn't set.
data Bucket { bits: u64 = 0, start: Position = 0, end: Position = 0 }

pub type Index {
  pub readonly span: Span,
  pub readonly entries: List<Entry>,  // in the order of their hashes
  buckets: List<Bucket> where it.size > 0,
  stretch: u64,  // spreads the span over all the buckets
}
  claim @entries.size <= Position.max_value() and are_rising(@entries)
  claim every entry in @entries { @span.has(entry.hash) }
  claim every at, entry in @entries {
    @buckets[bucket_of(entry.hash, @span, @stretch, @buckets.size)].holds(at, entry.hash)
  }

spec fn are_rising(entries: [Entry]) -> Bool {
  every later in 0..entries.size {
    every at in 0..later { entries[at].hash < entries[later].hash }
  }
}

spec fn Bucket.holds(self, at: Int, hash: Hash) -> Bool {
  @start <= at < @end and @bits & bit_of(hash) != 0
}

pub fn Index.new(take selection: Selection) -> Index {
  // It has just the markers that were offered and are in its span, and none of those comes twice.
  claim if succeeds {
    result.span == (old selection).span
      and is_permutation(result.entries, within(result.span, (old selection).given))
  }

  span = selection.span
  entries = in_order(take selection.entries)
  prove if entries.size >= 2 { span.first <= entries[0].hash < entries[1].hash <= span.last }

  stretch = Hash.max_value() / max(span.last - span.first, 1)
  buckets = buckets_for(entries, span, stretch)
  Index { span, entries, buckets, stretch }
}

// If several markers come twice, it fails with the lowest hash, so that memory has no part in
// which.
fn in_order(take entries: List<Entry>) -> List<Entry> {
  claim if succeeds { are_rising(result) and is_permutation(result, old entries) }

  // Unlike the other sorts, this one takes no more memory.
  sorted.sort_unstable(edit entries, (a, b) => a.hash < b.hash)
  for at in 1..entries.size {
    if entries[at - 1].hash >= entries[at].hash { fail Repeated { hash: entries[at].hash } }
  }

  entries
}

fn buckets_for(entries: [Entry], span: Span, stretch: u64) -> List<Bucket> {
  claim result.size == max(entries.size / markers_per_bucket, 1)
  claim every at, entry in entries {
    result[bucket_of(entry.hash, span, stretch, result.size)].holds(at, entry.hash)
  }

  var buckets = List.filled(max(entries.size / markers_per_bucket, 1), Bucket {})
  for at, entry in entries {
    invariant every bucket in buckets { bucket.start <= bucket.end <= at }

    buckets[bucket_of(entry.hash, span, stretch, buckets.size)].add(Position(at), entry.hash)
  }

  buckets
}

inline fn Bucket.add(edit self, at: Position, hash: Hash) {
  proved require @start <= @end <= at
  claim @holds(at, hash) and @end == at + 1
  claim every earlier: Int {
    every other: Hash {
      if (old self).holds(earlier, other) { @holds(earlier, other) }
    }
  }

  if @end == 0 { @start = at }
  @end = at + 1
  @bits |= bit_of(hash)
}

inline fn bucket_of(hash: Hash, span: Span, stretch: u64, bucket_count: Size) -> Int {
  claim if bucket_count > 0 { 0 <= result < bucket_count }

  Int(((hash -% span.first) *% stretch).mul_high(u64(bucket_count)))
}

inline fn bit_of(hash: Hash) -> u64 { u64(1) << (hash & 63) }

inline fn Index.find(self, hash: Hash) -> Position? {
  claim if result is some(at) { at < @entries.size and @entries[at].hash == hash }
  claim every at, entry in @entries {
    if entry.hash == hash { result is some(found) and found == at }
  }

  if not @span.has(hash) { return none }

  bucket = @buckets[bucket_of(hash, @span, @stretch, @buckets.size)]
  if bucket.bits & bit_of(hash) == 0 { return none }

  near = @entries[Int(bucket.start)..Int(bucket.end)]
  at = near.partition_point(entry => entry.hash < hash)
  if at < near.size and near[at].hash == hash { Position(bucket.start + at) } else { none }
}

// Adds a marker's position to `hits` for each window that is that marker. The windows come from the
// same cutter as when the list was made, so they're counted in the same way.
pub simd fn Index.find_all(self, letters: [u8], edit cutting: Cutter, edit hits: List<Position>) {
  length = cutting.length
  _ = cutting.cut(letters, 0, 0, Key.max_value(), (run, _) => {
    @find_words(run.windows(length)[..Int(run.size())], edit hits)
  })
}

inline fn Index.find_words(self, words: [Word], edit hits: List<Position>) {
  claim every at, entry in @entries {
    hits.count(hit => hit == at)
      == (old hits).count(hit => hit == at) + words.count(word => hash(word) == entry.hash)
  }

  for word in words {
    if @find(hash(word)) is some(position) { hits.push(position) }
  }
}
