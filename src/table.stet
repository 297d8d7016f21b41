// The hash table in which words are counted. It's given the runs of a few keys at a time, which
// have every sighting of their words, so it stays small enough for the processor's cache.
//
// The slots are dense: there's one for each window, in a row, and equal words are then merged.
import cpu/simd512
import ./dna { Length, Word }
import ./duplicates { Index, Mergeable }
import ./hashing { hash }
import ./owners { Owner }
import ./runs { Carries, Run }
import ./spans { Span }

// Every run writes this many slots, and the next run overwrites those that it didn't need.
const slots_per_run = runs.max_windows

pub const min_capacity = 4 * slots_per_run

// `tally` has the count, and below it the owner or the shared mark.
pub data Slot { word: Word, tally: u64 }

const owner_bits = 16

// The tally of a slot that's been merged into another. It alone has a count of zero.
const unused = u64(owners.shared_mark)

pub inline fn Slot.count(self) -> Int { Int(@tally >> owner_bits) }
pub inline fn Slot.owner(self) -> Owner { Owner.wrap(@tally) }

Slot is Mergeable {
  spec fn name(self) -> duplicates.Name { (@word, 0) }
  spec fn is_used(self) -> Bool { @tally != unused }
}

pub type Table {
  length: Length,
  slots: List<Slot> = [],
  size: Size = 0,
  index: Index = Index.new(),
}

pub fn Table.new(length: Length) -> Table { Table { length } }

// Counts the runs' windows, and visits the slots. A word that only one variety has is in exactly
// one of them, and all other slots have the shared mark. If the words don't fit in `capacity`
// slots, they're counted and visited a span of hashes at a time.
pub fn Table.count(edit self, group: [Run], carries: Carries, capacity: Size, visit: fn([Slot])) {
  require capacity >= min_capacity

  var span = spans.whole
  loop {
    span = @fill(group, carries, capacity, span)
    visit(@slots[..@size])
    span = span.following(@size, capacity / 2) else return
  }
}

// Counts the words in as much of the span as it has room for, and returns that much of it.
fn Table.fill(edit self, group: [Run], carries: Carries, capacity: Size, wanted: Span) -> Span {
  var rest = group, span = wanted
  @size = 0
  loop {
    some_runs = rest.first_items((capacity - @size) / slots_per_run)
    rest = rest[some_runs.size..]
    start = @size
    @slots.grow_to(start + some_runs.size * slots_per_run, Slot { word: 0, tally: unused })
    @size += write_windows(some_runs, carries, @length, edit @slots[start..])
    if span != spans.whole { @keep_only(span, start) }
    if not rest.is_empty() and @size < capacity * 3 / 4 { continue }

    merge_equal(edit @slots[..@size], edit @index)
    if rest.is_empty() { return span }

    @keep_only(span, 0)
    while @size > capacity / 2 {
      span = span.narrowed()
      @keep_only(span, 0)
    }
  }
}

// From `start` on, drops the slots that are unused or outside the span.
fn Table.keep_only(edit self, span: Span, start: Size) {
  var kept = start
  for i in start..@size {
    slot = @slots[i]
    @slots[kept] = slot
    kept += Int((slot.tally != unused) & span.has(hash(slot.word)))
  }

  @size = kept
}

// Writes a slot for each of the runs' windows, and returns how many there are.
simd fn write_windows(group: [Run], carries: Carries, length: Length, edit slots: [Slot]) -> Int {
  var size = 0
  for run in group {
    tally = (u64(run.total_count(carries)) << owner_bits) | u64(run.owner())
    words = run.windows(length)
    edit own = slots[size..][..slots_per_run]
    for k in 0..slots_per_run { own[k] = Slot { word: words[k], tally } }
    size += Int(run.size())
  }

  size
}

simd fn merge_equal(edit slots: [Slot], edit index: Index) {
  simd512.enable()
  index.merge_equal(
    edit slots,
    (slot, odd) => slot.word *% odd,
    (edit first, edit second) => {
      is_equal = first.word == second.word
      counts = u64(first.count() + second.count()) << owner_bits
      sum = counts | u64(owners.combined(first.owner(), second.owner()))
      first.tally = if is_equal { sum } else { first.tally }
      second.tally = if is_equal { unused } else { second.tally }
      is_equal
    },
  )
}
