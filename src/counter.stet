// The hash table of all windows, which is filled on every core without a lock.
//
// The table is divided into shards by hash, and each batch of letters has two phases. First each
// part of the batch sorts its windows by shard. Then each shard counts the windows that are its
// own.
import ./dna { Length, Word }
import ./hashing { hash, shard_of }
import ./owners { Variety }
import ./shard { Shard, bucket_bytes }
import ./spans { Span }

const max_shards = 64
const part_count = 16
const block_size = 2048

// Small shards would fill unevenly, so a small table has fewer.
const min_shard_buckets = 256

// `by_shard[i]` has the windows of one part of a batch that belong to shard i.
type Outbox { by_shard: List<List<Word>> }

pub type Counter { length: Length, pub readonly shards: List<Shard>, outboxes: List<Outbox> }
  where shards.size > 0

// Returns an empty table that takes at most `max_bytes`, and is ready for the first pass.
pub fn Counter.new(length: Length, max_bytes: Size) -> Counter {
  require max_bytes >= bucket_bytes

  bucket_count = max_bytes / bucket_bytes
  var shard_count = max_shards
  while shard_count > 1 and bucket_count / shard_count < min_shard_buckets { shard_count /= 2 }
  Counter {
    length,
    shards: List.filled_by(shard_count, _ => Shard.new(bucket_count / shard_count)),
    outboxes: List.filled(part_count, Outbox { by_shard: List.filled(shard_count, List<Word>()) }),
  }
}

pub fn Counter.begin_pass(edit self, span: Span) {
  @shards.parallel_each((_, edit own) => own.reset(span))
}

// Leaves just the words that this pass has counted in full. Returns the span for the next pass, or
// none if this was the last.
pub fn Counter.end_pass(edit self) -> Span? {
  span = @span()
  @shards.parallel_each((_, edit own) => own.narrow_to(span.last))

  var fullest: Size = 0
  for own in @shards { fullest = max(fullest, own.size) }
  span.following(fullest, @shards[0].capacity())
}

// Returns the hashes that every shard still has room for.
fn Counter.span(self) -> Span {
  var narrowest = @shards[0].span
  for own in @shards {
    if own.span.last < narrowest.last { narrowest = own.span }
  }

  narrowest
}

// Counts each window that lies wholly inside `letters`, if it belongs to this pass.
pub fn Counter.add(edit self, letters: [u8], variety: Variety) {
  span = @span()

  // A part has the windows that start in it, so it reads a little way into the next.
  part_size = letters.size.ceil_div(part_count)
  @outboxes.parallel_each((part, edit outbox) => {
    start = min(part * part_size, letters.size)
    outbox.fill(letters[start..].first_items(part_size + @length - 1), @length, span)
  })

  @shards.parallel_each((number, edit own) => {
    // A shard is quicker with one long list than with many short ones.
    var words = List<Word>()
    words.reserve(@outboxes.sum(outbox => outbox.by_shard[number].size))
    for outbox in @outboxes { words.extend(outbox.by_shard[number]) }
    own.add_all(words, variety)
  })
}

fn Outbox.fill(edit self, letters: [u8], length: Length, span: Span) {
  for edit words in @by_shard { words.clear() }
  var block = [Word(0); block_size]
  for start in 0..letters.size by block_size {
    size = gather(letters[start..].first_items(block_size + length - 1), length, span, edit block)
    for word in block[..size] { @by_shard[shard_of(hash(word), @by_shard.size)].push(word) }
  }
}

// Puts the windows that are in the span at the start of `block`, and returns how many there are.
// Whether one is in it can't be predicted, so each is stored, and the next may overwrite it.
fn gather(letters: [u8], length: Length, span: Span, edit block: [Word; block_size]) -> Int {
  var size = 0
  dna.each_window(letters, length, word => {
    block[size] = word
    size += Int(span.has(hash(word)))
  })

  size
}
