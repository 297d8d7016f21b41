// Holds all that a pass has read, within the memory that it's allowed, on every core without a
// lock.
//
// A pass goes in rounds. First each thread cuts letters into an outbox of its own. Then the
// outboxes are emptied into the bins, and each bin merges its equal runs. If they still take too
// much room, the pass narrows its span and forgets the runs outside that, so it always has every
// sighting of every word in its span.
import parallel
import ./bin { Bin, Scratch, page_runs }
import ./dna { Length }
import ./minimizers
import ./outbox { Outbox }
import ./places { Place, has_only_whole_keys, has_whole_key, key_at, place_of }
import ./runs { run_bytes }
import ./spans { Span }
import ./table { Slot, Table }

pub const min_bytes = 4 * run_bytes

const max_bins = 2048

// A bin has a partly filled page for each thread, and one of its own. Those take at most one part
// in this many of the memory.
const spare_share = 24

// Merging reads every run that's held, so a round brings at least this many if there's room.
const min_round_runs = 4 << 20

// The bins are shared out among the threads in this many parts.
const part_count = 32

// The most runs that are looked at to choose where a span should end.
const max_sampled_runs = 1 << 15

const min_table_slots = 1 << 16

pub type Counter {
  length: Length,
  capacity: Size where it > 0,  // in runs
  bins: List<Bin> where it.size > 0,
  pub readonly span: Span = spans.whole,
  pub readonly size: Size = 0,
}

// Returns an empty counter that takes at most `max_bytes`, and is ready for the first pass.
pub fn Counter.new(length: Length, max_bytes: Size, thread_count: Size) -> Counter {
  require max_bytes >= min_bytes

  max_runs = max_bytes / run_bytes
  spare = max_runs / spare_share
  bin_count = (spare / (page_runs * (thread_count + 1))).clamp(1, max_bins)
  Counter { length, capacity: max_runs - spare, bins: List.filled(bin_count, Bin.new()) }
}

pub fn Counter.begin_pass(edit self, span: Span) {
  @bins.parallel_each((_, edit own) => { own = Bin.new() })
  @span = span
  @size = 0
}

pub fn Counter.new_outbox(self) -> Outbox { Outbox.new(@length, @span, @bins.size) }

// Returns how many runs the next round should bring.
pub fn Counter.room(self) -> Size { (@capacity - @size).clamp(1, max(@size, min_round_runs)) }

// Takes in a round's runs.
pub fn Counter.merge(edit self, take outboxes: List<Outbox>) {
  for edit outbox in outboxes {
    for number, edit own in @bins { own.receive(outbox.take_pages(number)) }
  }

  @edit_bins((edit own, edit scratch) => own.merge(edit scratch))
}

// Narrows the span until it holds at most `max_size` runs. Returns false if that cut through a key
// whose runs were whole, in which case it's left empty, and the pass has to begin again.
pub fn Counter.narrow(edit self, max_size: Size) -> Bool {
  while @size > max_size {
    sample = @sample_places()
    last = places.choose_cut(sample, sample.size * max_size / @size) else break
    narrower = Span { first: @span.first, last }
    if has_whole_key(@span, key_at(last)) and not has_whole_key(narrower, key_at(last)) {
      @begin_pass(narrower)
      return false
    }

    @span = narrower
    length = @length
    @edit_bins((edit own, edit scratch) => own.retain(edit scratch, (run, key) => {
      if key == key_at(last) {
        place_of(key, run.windows(length)[0]) <= last
      } else {
        key < key_at(last)
      }
    }))
  }

  true
}

// Returns the span for the next pass, or none if this was the last.
pub fn Counter.next_span(self) -> Span? {
  next = try @span.following(@size, @limit())

  // Part of one key says nothing about how many runs the others have.
  last = if has_only_whole_keys(@span) {
    places.end_of(key_at(next.last))
  } else {
    spans.whole.last
  }

  Span { first: next.first, last }
}

// A pass that holds more than this has too little room left for a round.
pub fn Counter.limit(self) -> Size { @capacity - @capacity / 8 }

// Counts the pass's words in tables, and folds their slots into one total.
pub fn Counter.count<T: Owned + Copy>(
  self,
  nothing: T,
  add: pure fn(edit T, [Slot]),
  join: pure fn(edit T, take T),
) -> T {
  part_size = @bins.size.ceil_div(part_count)
  table_slots = max(@capacity / (4 * part_count), min_table_slots)
  parallel.fold(@bins.size.ceil_div(part_size), part_count, nothing, (edit total, part) => {
    var scratch = Scratch.new(@length), counts = Table.new(@length, table_slots)
    for own in @bins.chunk_up_to(part, part_size) {
      own.count(edit scratch, edit counts, slots => add(edit total, slots))
    }
  }, join)
}

fn Counter.edit_bins(edit self, change: pure fn(edit Bin, edit Scratch)) {
  length = @length
  @bins.parallel_chunks(@bins.size.ceil_div(part_count), (_, edit part) => {
    var scratch = Scratch.new(length)
    for edit own in part { change(edit own, edit scratch) }
  })

  @size = @bins.sum(own => own.size())
}

// Returns the places of some of the runs, in order.
fn Counter.sample_places(self) -> List<Place> {
  spacing = @size.ceil_div(max_sampled_runs)
  var sample = @bins.flat_map(own => own.sample(spacing)), keys = List<minimizers.Key>()
  minimizers.find_keys(sample, @length, edit keys)
  List.filled_by(sample.size, i => place_of(keys[i], sample[i].windows(@length)[0])).sorted()
}
