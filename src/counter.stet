// Holds all that a pass has read, within the memory that it's allowed, on every core without a
// lock.
//
// A pass goes in rounds. First each thread cuts letters into an outbox of its own. Then the
// outboxes are emptied into the bins, and each bin merges its equal runs. If they still take too
// much room, the pass narrows its span and forgets the runs outside that, so it always has every
// sighting of every word in its span.
import parallel
import ./bin { Bin, Scratch, scratch_factor }
import ./dna { Length }
import ./minimizers { Key }
import ./outbox { Outbox }
import ./pages { Spare, page_runs }
import ./places { Place, has_only_whole_keys, has_whole_key, key_at, place_of }
import ./runs { Run, run_bytes }
import ./spans { Span }
import ./table { Slot }

pub const min_bytes = 4 * run_bytes

const max_bins = 2048

// A bin has a partly filled page for each thread, and one of its own. Those take at most one part
// in this many of the memory.
const slack_share = 24

// Merging reads every shared run, so a round brings twice as many as that if there's room, and at
// least this many.
const min_round_runs = 8 << 20

// Scratch space for a bin of up to this many runs, or twice its share, isn't counted.
const min_usual_size = 1 << 15

// The most runs that are looked at to choose where a span should end.
const max_sampled_runs = 1 << 15

pub type Counter {
  length: Length,
  thread_count: Size where it > 0,
  capacity: Size where it > 0,  // in runs
  bins: List<Bin> where it.size > 0,
  spare: Spare = Spare.new(),
  span: Span = spans.whole,
  size: Size = 0,           // the memory that it takes, in runs
  thorough_size: Size = 0,  // its size after the last thorough merge
}

// Returns the most threads that so much memory suits. With more there are fewer and larger bins, so
// their scratch space grows as the square of their number.
pub fn max_threads(max_bytes: Size) -> Int { max((max_bytes / (6 << 20)).isqrt(), 4) }

// Returns an empty counter that takes at most `max_bytes`, and is ready for the first pass.
pub fn Counter.new(length: Length, max_bytes: Size, thread_count: Size) -> Counter {
  require max_bytes >= min_bytes, 0 < thread_count <= max_bins

  max_runs = max_bytes / run_bytes
  slack = max_runs / slack_share
  bin_count = (slack / (page_runs * (thread_count + 1))).clamp(thread_count, max_bins)
  bins = List.filled(bin_count, Bin.new())
  Counter { length, thread_count, capacity: max_runs - slack, bins }
}

pub fn Counter.begin_pass(edit self, span: Span) {
  @bins.parallel_each((_, edit own) => { own = Bin.new() })
  @span = span
  (@size, @thorough_size) = (0, 0)
}

// Removes and returns the pages that merging has freed, for the outboxes to use.
pub fn Counter.take_spare(edit self) -> Spare { replace(edit @spare, Spare.new()) }

pub fn Counter.new_outbox(self) -> Outbox {
  Outbox.new(@length, @span, @bins.size, @usual_size() / @thread_count)
}

// Returns how many runs the next round should bring.
pub fn Counter.room(self) -> Size {
  (@capacity - @size).clamp(1, max(2 * @bins.sum(own => own.shared_size()), min_round_runs))
}

// Takes in a round's runs, and makes room for more. `progress` is how much of the input has been
// read, from 0 to 1. Returns false if the pass has to begin again.
pub fn Counter.add(edit self, take outboxes: List<Outbox>, progress: F64) -> Bool {
  // Runs that a quick merge misses add up, so it's thorough whenever the size has doubled.
  is_due = @size > 2 * @thorough_size
  for edit outbox in outboxes {
    for number, edit own in @bins { own.receive(outbox.take_pages(number)) }
  }

  // Counting begins with a thorough merge.
  @measure()
  if progress == 1.0 and @size <= @capacity { return true }

  @merge(is_due)
  if @size <= @crowded_size() { return true }
  if not is_due { @merge(true) }
  if @size <= @limit() { return true }

  // More reads bring fewer and fewer new runs. If this leaves too many, it narrows again later.
  @narrow((F64(@limit()) * progress.sqrt()).ceil().to_int_clamped(1, @limit()))
}

// A few keys can have far more than their share of the runs, as in low-complexity DNA. Scratch
// space for such a bin is large enough to count.
fn Counter.measure(edit self) {
  usual_size = @usual_size()
  @size = @bins.sum(own => own.size() + scratch_factor * max(own.size() - usual_size, 0))
}

fn Counter.usual_size(self) -> Size { max(2 * @capacity / @bins.size, min_usual_size) }

fn Counter.merge(edit self, is_thorough: Bool) {
  @edit_bins((edit own, edit scratch) => own.merge(edit scratch, is_thorough))
  if is_thorough { @thorough_size = @size }
}

// Narrows the span until it holds at most `max_size` runs. Returns false if that cut through a key
// whose runs were whole, in which case it's left empty, and the pass has to begin again.
fn Counter.narrow(edit self, max_size: Size) -> Bool {
  claim @span.first == old @span.first

  while @size > max_size {
    sample = @sample_places()
    last = places.choose_cut(sample, sample.size * max_size / @size)
    if last == @span.last { break }  // It's all one word, which can't be divided.

    narrower = Span { first: @span.first, last }
    if has_whole_key(@span, key_at(last)) and not has_whole_key(narrower, key_at(last)) {
      @begin_pass(narrower)
      return false
    }

    @span = narrower
    length = @length
    @edit_bins((edit own, edit scratch) => {
      own.retain(edit scratch, (run, key) => is_up_to(last, run, key, length))
    })
  }

  @thorough_size = @size
  true
}

// Says whether the run's first word is in a span that ends at `last`. The key nearly always decides
// that. A span only ends inside a key if each of that key's runs is a single word.
inline fn is_up_to(last: Place, run: Run, key: Key, length: Length) -> Bool {
  claim result == (place_of(key, run.windows(length)[0]) <= last)

  if key == key_at(last) {
    place_of(key, run.windows(length)[0]) <= last
  } else {
    key < key_at(last)
  }
}

// Returns the span for the next pass, or none if this was the last.
pub fn Counter.next_span(self) -> Span? {
  // No place falls between two passes, or in both, and they don't stop short of the last one.
  claim if result is some(span) {
    span.first == @span.last + 1
  } else {
    @span.last == Place.max_value()
  }

  next = (try @span.following(@size, @crowded_size())).evened()

  // Part of one key says nothing about how many runs the others have.
  last = if has_only_whole_keys(@span) {
    places.end_of(key_at(next.last))
  } else {
    spans.whole.last
  }

  Span { first: next.first, last }
}

// Past this size, rounds are too short to be worth their merges, so it's time for a thorough one.
fn Counter.crowded_size(self) -> Size { @capacity - @capacity / 16 }

// A pass that holds more than this after a thorough merge would soon need another.
fn Counter.limit(self) -> Size { @capacity - @capacity / 8 }

// Counts the pass's words in tables, which empties it. Each part of the bins adds its slots to a
// copy of `nothing`, and those are returned.
pub fn Counter.count<T: Owned + Copy>(
  edit self,
  nothing: T,
  add: pure fn(edit T, [Slot]),
) -> List<T> {
  length = @length
  parts = parallel.map_parts(edit @bins, @part_bounds(), (_, edit part) => {
    var total = copy nothing, size = 0, scratch = Scratch.new(length)
    for edit own in part {
      size += own.count(edit scratch, slots => add(edit total, slots)).0
    }

    (total, size, take scratch.spare)
  })

  @size = parts.sum(part => part.1)
  var totals = List<T>()
  for (total, _, freed) in take parts {
    totals.push(total)
    @spare.append(freed)
  }

  totals
}

fn Counter.edit_bins(edit self, change: pure fn(edit Bin, edit Scratch)) {
  length = @length
  freed = parallel.map_parts(edit @bins, @part_bounds(), (_, edit part) => {
    var scratch = Scratch.new(length)
    for edit own in part { change(edit own, edit scratch) }
    take scratch.spare
  })

  for more in take freed { @spare.append(more) }
  @measure()
}

fn Counter.part_bounds(self) -> List<Int> {
  List.filled_by(@thread_count + 1, part => part * @bins.size / @thread_count)
}

// Returns the places of some of the runs, in order.
fn Counter.sample_places(self) -> List<Place> {
  spacing = @size.ceil_div(max_sampled_runs)
  var sample = List<Run>(), keys = List<Key>()
  for own in @bins { own.sample_into(spacing, edit sample) }
  minimizers.find_keys(sample, @length, edit keys)
  List.filled_by(sample.size, i => place_of(keys[i], sample[i].windows(@length)[0])).sorted()
}
