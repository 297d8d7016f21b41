// Holds as many of a list's markers as fit in memory, and finds them among a tuber's letters.
import sorted
import ./cutter { Cutter }
import ./dna { Word }
import ./hashing { Hash, hash }
import ./minimizers { Key }
import ./spans { Span }

// An entry takes 16, its part of a bucket at most 8, and a tuber's count of it 8.
const marker_bytes = 32

// This leaves room to notice a marker that comes twice.
const min_capacity = 2

const markers_per_bucket = 4

// No two words have the same hash, so it stands for the marker.
pub data Entry { hash: Hash, variety: Int }

// Where an entry is in an index.
pub type Position = u32

pub type Capacity = Int where min_capacity <= it <= Position.max_value()

// Returns how many markers one pass can hold.
pub fn capacity_of(max_bytes: Size) -> Capacity {
  require max_bytes >= min_capacity * marker_bytes

  min(max_bytes / marker_bytes, Int(Position.max_value()))
}

// The markers for one pass, which are all of those whose hashes are in its span.
pub type Selection { pub readonly span: Span, capacity: Capacity, entries: List<Entry> }

// It reserves its room, since a list that grew could take twice as much.
pub fn Selection.new(span: Span, capacity: Capacity, marker_count: Size) -> Selection {
  var entries = List<Entry>()
  entries.reserve(min(capacity, marker_count))
  Selection { span, capacity, entries }
}

// Keeps the marker if it's in the span, which narrows if there's no room.
pub fn Selection.add(edit self, word: Word, variety: Int) {
  entry = Entry { hash: hash(word), variety }
  while @span.has(entry.hash) and @entries.size >= @capacity {
    if @span.first == @span.last { return }  // It has this marker twice already.

    span = @span.narrowed()
    @entries.retain(kept => span.has(kept.hash))
    @span = span
  }

  if @span.has(entry.hash) { @entries.push(entry) }
}

// The list has the marker with this hash more than once.
pub data Repeated { hash: Hash }

// Its entries lie from `start` to `end`, and each sets one of its bits. Nearly all of a tuber's
// windows aren't markers, and most of those are turned away by a bit that isn't set.
data Bucket { bits: u64 = 0, start: Position = 0, end: Position = 0 }

pub type Index {
  pub readonly span: Span,
  pub readonly entries: List<Entry>,  // in the order of their hashes
  buckets: List<Bucket> where it.size > 0,
  stretch: u64,  // spreads the span over all the buckets
}

// If several markers come twice, it fails with the lowest hash, so that memory has no part in
// which.
pub fn Index.new(take selection: Selection) -> Index {
  Selection { span, entries, .. } = take selection
  var ordered = entries
  sorted.sort_unstable(edit ordered, (a, b) => a.hash < b.hash)
  for at in 1..ordered.size {
    if ordered[at - 1].hash >= ordered[at].hash { fail Repeated { hash: ordered[at].hash } }
  }

  stretch = Hash.max_value() / max(span.last - span.first, 1)
  var buckets = List.filled(max(ordered.size / markers_per_bucket, 1), Bucket {})
  for at, entry in ordered {
    edit bucket = buckets[bucket_of(entry.hash, span, stretch, buckets.size)]
    if bucket.end == 0 { bucket.start = Position(at) }
    bucket.end = Position(at + 1)
    bucket.bits |= bit_of(entry.hash)
  }

  Index { span, entries: ordered, buckets, stretch }
}

inline fn bucket_of(hash: Hash, span: Span, stretch: u64, bucket_count: Size) -> Int {
  Int(((hash -% span.first) *% stretch).mul_high(u64(bucket_count)))
}

inline fn bit_of(hash: Hash) -> u64 { u64(1) << (hash & 63) }

inline fn Index.find(self, hash: Hash) -> Position? {
  if not @span.has(hash) { return none }

  bucket = @buckets[bucket_of(hash, @span, @stretch, @buckets.size)]
  if bucket.bits & bit_of(hash) == 0 { return none }

  near = @entries[Int(bucket.start)..Int(bucket.end)]
  at = near.partition_point(entry => entry.hash < hash)
  if at < near.size and near[at].hash == hash { Position(bucket.start + at) } else { none }
}

// Adds a marker's position to `hits` for each window that is that marker. The windows come from the
// same cutter as when the list was made, so they're counted in the same way.
pub simd fn Index.find_all(self, letters: [u8], edit cutting: Cutter, edit hits: List<Position>) {
  length = cutting.length
  _ = cutting.cut(letters, 0, 0, Key.max_value(), (run, _) => {
    for word in run.windows(length)[..Int(run.size())] {
      if @find(hash(word)) is some(position) { hits.push(position) }
    }
  })
}
