// One part of the hash table, which one thread fills at a time. It has open addressing: a word is
// in the first bucket, from its home onward, that had room for it.
//
// A shard never grows. When it's full it narrows its span and forgets the words outside that, so
// it always has every sighting of every word in its span.
import ./dna { Word }
import ./hashing { Hash, hash, home_bucket }
import ./owners { Owner, Variety }
import ./spans { Span }

pub const bucket_bytes = 64
const bucket_slots = 5
const count_span = 1 << 16

// Searches get long in a fuller table than this.
const max_load_percent = 80
const prefetch_distance = 64
const max_group_size = 1 << 15

// Five slots of 12 bytes, in the size of a cache line. The first `size` of them are in use, and the
// rest have a count of zero.
type Bucket {
  words: [Word; bucket_slots] = [0; bucket_slots],
  counts: [u16; bucket_slots] = [0; bucket_slots],
  owners: [Owner; bucket_slots] = [0; bucket_slots],
  size: u32 where it <= bucket_slots = 0,
}

// A search for a word that has reached the bucket `at`.
data Probe { word: Word, at: Int }

pub type Shard {
  buckets: List<Bucket>,
  pub readonly span: Span = spans.whole,
  pub readonly size: Size = 0,
  // How often a word's count has wrapped around. Few words are that common, so this keeps counts
  // exact without making every slot wider.
  carries: Map<Word, Int> = Map(),
} where buckets.size > 0

pub fn Shard.new(bucket_count: Size) -> Shard {
  require bucket_count > 0

  Shard { buckets: List.filled(bucket_count, Bucket {}) }
}

// It's full at this many words. Some slot is free even then, so every search ends.
pub fn Shard.capacity(self) -> Int { @buckets.size * bucket_slots * max_load_percent / 100 }

// Empties the shard for another pass.
pub fn Shard.reset(edit self, span: Span) {
  @buckets.fill(Bucket {})
  @span = span
  @size = 0
  @carries.clear()
}

// Counts one sighting in the variety of each word that's in the span.
pub fn Shard.add_all(edit self, words: [Word], variety: Variety) {
  var probes = List<Probe>(), rest = words
  while not rest.is_empty() {
    // Narrowing moves words, so it has to wait for the end of a group. A group leaves a slot free
    // even if all of its words are new.
    group = rest.first_items(min(max_group_size, @buckets.size * bucket_slots - @size - 1))
    rest = rest[group.size..]
    for word in group {
      if @span.has(hash(word)) {
        probes.push(Probe { word, at: home_bucket(word, @buckets.size) })
      }
    }

    while not probes.is_empty() { @try_probes(edit probes, variety) }
    while @size >= @capacity() { @narrow_to(@span.narrowed().last) }
  }
}

// Ends the span at `last`, and forgets the words that are past it.
pub fn Shard.narrow_to(edit self, last: Hash) {
  require @span.has(last)

  if last == @span.last { return }
  @span = Span { first: @span.first, last }
  @carries.retain((word, _) => hash(word) <= last)

  // No search passes a bucket that has room. So going around from the one after it, a word's home
  // has always been dealt with, and the word is put back no further on than it was.
  open = @buckets.find_where(bucket => bucket.size < bucket_slots) else panic("no slot is free")
  for at in open + 1..@buckets.size { @refill(at) }
  for at in 0..=open { @refill(at) }
}

// Visits each word that only one variety has, with that variety and the word's count.
pub inline fn Shard.each_unshared(self, visit: fn(Word, Variety, Int)) {
  for bucket in @buckets {
    for slot in 0..Int(bucket.size) {
      variety = Variety.of(bucket.owners[slot]) else continue
      word = bucket.words[slot]
      carried = if @carries.is_empty() { 0 } else { @carries.get(word) else 0 }
      visit(word, variety, carried * count_span + Int(bucket.counts[slot]))
    }
  }
}

// Tries one bucket for each probe, and keeps the probes that have to try the next. The table is far
// larger than the cache, and this way no search waits for a bucket that wasn't fetched ahead.
fn Shard.try_probes(edit self, edit probes: List<Probe>, variety: Variety) {
  for probe in probes.first_items(prefetch_distance) { @buckets.prefetch(probe.at) }

  var kept = 0, added = 0
  for i in 0..probes.size {
    if probes.get(i + prefetch_distance) is some(later) { @buckets.prefetch(later.at) }

    Probe { word, at } = probes[i]
    edit bucket = @buckets[at]
    slot = bucket.slot_for(word)
    if slot >= bucket_slots {
      probes[kept] = Probe { word, at: next_bucket(at, @buckets.size) }
      kept += 1
      continue
    }

    is_new = slot == Int(bucket.size)
    count = bucket.counts[slot] +% 1
    bucket.words[slot] = word
    bucket.counts[slot] = count
    bucket.owners[slot] = owners.after_sighting(is_new, bucket.owners[slot], variety)
    bucket.size += u32(Int(is_new))
    added += Int(is_new)
    if count == 0 { @carries.increment(word) }
  }

  @size += added
  probes.truncate(kept)
}

// Empties a bucket, and puts each of its words that's in the span back as near to home as it can.
inline fn Shard.refill(edit self, at: Int) {
  before = replace(edit @buckets[at], Bucket {})
  for from in 0..Int(before.size) {
    word = before.words[from]
    if not @span.has(hash(word)) {
      @size -= 1
      continue
    }

    (to, slot) = find_slot(@buckets, word)
    edit bucket = @buckets[to]
    bucket.words[slot] = word
    bucket.counts[slot] = before.counts[from]
    bucket.owners[slot] = before.owners[from]
    bucket.size += 1
  }
}

// Returns the bucket and the slot that hold the word, or else the free slot where it belongs.
inline fn find_slot(buckets: [Bucket], word: Word) -> (Int, Int) {
  var at = home_bucket(word, buckets.size)
  loop {
    slot = buckets[at].slot_for(word)
    if slot < bucket_slots { return (at, slot) }
    at = next_bucket(at, buckets.size)
  }
}

inline fn next_bucket(at: Int, bucket_count: Size) -> Int {
  if at + 1 == bucket_count { 0 } else { at + 1 }
}

// Returns the word's slot, or `size` if it isn't here. It compares every slot, so that there's no
// branch to mispredict.
inline fn Bucket.slot_for(self, word: Word) -> Int {
  var matches = u32(1) << Int(@size)
  for slot in 0..bucket_slots { matches |= u32(Int(@words[slot] == word)) << slot }
  matches.trailing_zeros()
}
