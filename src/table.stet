// The hash table in which words are counted. It's given the runs of a few keys at a time, which
// have every sighting of their words, so it stays small enough for the processor's cache.
//
// The slots are dense: there's one for each window, in a row, and equal words are then merged.
import cpu/simd512
import ./dna { Length, Word }
import ./duplicates { Merger, Mergeable }
import ./hashing { hash }
import ./owners { Owner, Variety }
import ./runs { Carries, Run }
import ./spans { Span }

part proofs/table

// Every run writes this many slots, and the next run overwrites those that it didn't need.
const slots_per_run = runs.max_windows

pub const min_capacity = 4 * slots_per_run

// `tally` has the count, then a bit that says it's in use, and then the owner or the shared mark.
// The count may be zero, and the slot then only says who has the word.
pub data Slot { word: Word, tally: u64 }

const used_bit: u64 = 1 << 16
const count_shift = 17

// The tally of a slot that's been merged into another.
const unused = u64(owners.shared_mark)

pub inline fn Slot.count(self) -> Int { Int(@tally >> count_shift) }
pub inline fn Slot.owner(self) -> Owner { Owner.wrap(@tally) }

Slot is Mergeable {
  spec fn name(self) -> duplicates.Name { (@word, 0) }
  spec fn is_used(self) -> Bool { @tally != unused }
}

pub type Table {
  pub readonly length: Length,
  slots: List<Slot> = [],
  size: Size = 0,
  merger: Merger = Merger.new(),
}

pub fn Table.new(length: Length) -> Table { Table { length } }

// With no `except`, this is a slot's or a run's count. With one, it says whether anyone but that
// variety has it, even with a count of zero.
spec fn weight(count: Int, owner: Owner, except: Variety?) -> Int {
  if except is none { count } else { Int(not is_owner(except, owner)) }
}

// The weight of the slots that have the word.
pub spec fn tallied(slots: [Slot], word: Word, except: Variety?) -> Int {
  claim result >= 0

  slots.sum(slot => if slot.word == word and slot.is_used() {
    weight(slot.count(), slot.owner(), except)
  } else {
    0
  })
}

// The same, for runs.
pub spec fn sighted(
  group: [Run],
  carries: Carries,
  length: Length,
  word: Word,
  except: Variety?,
) -> Int {
  claim result >= 0

  group.sum(run => sighted_in(run, carries, length, word, except))
}

spec fn sighted_in(
  run: Run,
  carries: Carries,
  length: Length,
  word: Word,
  except: Variety?,
) -> Int {
  opaque

  claim result >= 0

  run.words(length)
    .sum(own => if own == word { weight(run.times_seen(carries), run.owner(), except) } else { 0 })
}

spec fn is_owner(variety: Variety?, owner: Owner) -> Bool { variety is some(one) and one == owner }

// A word's whole count has to be exact. Of its sightings outside one variety, all that matters is
// whether there are any.
pub spec fn agree(one: Int, other: Int, except: Variety?) -> Bool {
  if except is none { one == other } else { (one == 0) == (other == 0) }
}

pub spec fn slots_with(slots: [Slot], word: Word) -> Int {
  slots.count(slot => slot.word == word and slot.is_used())
}

// Each word in the span has at most one slot, which has all of its sightings. No other word has
// one.
pub spec fn is_tally(
  slots: [Slot],
  group: [Run],
  carries: Carries,
  length: Length,
  span: Span,
) -> Bool {
  has_sightings(slots, group, carries, length, span)
    and every word: Word { slots_with(slots, word) <= 1 }
}

spec fn has_sightings(
  slots: [Slot],
  group: [Run],
  carries: Carries,
  length: Length,
  span: Span,
) -> Bool {
  opaque

  every word: Word {
    every except: Variety? {
      if is_in(span, word) {
        agree(tallied(slots, word, except), sighted(group, carries, length, word, except), except)
      } else {
        tallied(slots, word, except) == 0
      }
    }
  }
}

spec fn is_in(span: Span, word: Word) -> Bool { span.first <= hash(word) <= span.last }

// A slot is a variety's own only if that variety has the word, and no other run does.
pub proof fn no_false_owner(
  slots: [Slot],
  group: [Run],
  carries: Carries,
  length: Length,
  slot: Slot,
) {
  require is_tally(slots, group, carries, length, spans.whole)
  require slots.has(slot), slot.owner() != owners.shared_mark
  claim any run in group { run.words(length).has(slot.word) }
  claim every run in group {
    if run.words(length).has(slot.word) { run.owner() == slot.owner() }
  }

  claim slot.count() == sighted(group, carries, length, slot.word, none)

  variety = Variety(slot.owner())
  only_slot(slots, slot, none)
  only_slot(slots, slot, variety)
  only_slot(slots, slot, another(variety))
  is_sighted(group, carries, length, slot.word, another(variety))
  is_sighted(group, carries, length, slot.word, variety)
}

// A word that only one variety has is in a slot of that variety's.
pub proof fn no_lost_word(
  slots: [Slot],
  group: [Run],
  carries: Carries,
  length: Length,
  word: Word,
  variety: Variety,
) {
  require is_tally(slots, group, carries, length, spans.whole)
  require any run in group { run.words(length).has(word) }
  require every run in group {
    if run.words(length).has(word) { run.owner() == variety }
  }

  claim any slot in slots { slot.word == word and slot.owner() == variety }

  is_sighted(group, carries, length, word, another(variety))
  is_sighted(group, carries, length, word, variety)
}

// Counts the runs' windows, and visits the slots. A word that only one variety has is in exactly
// one of them, and all other slots have the shared mark. If the words don't fit in `capacity`
// slots, they're counted and visited a span of hashes at a time.
// It returns the slots that it visited, for claims.
pub fn Table.count(
  edit self,
  group: [Run],
  carries: Carries,
  capacity: Size,
  visit: fn([Slot]),
) -> ProofOnly<List<Slot>> {
  require capacity >= min_capacity
  claim is_tally(result, group, carries, @length, spans.whole)

  var span = spans.whole
  spec var visited = List<Slot>()
  loop {
    span = @fill(group, carries, capacity, span)
    slots = @slots[..@size]
    visit(slots)
    proof spans_add_up(visited, slots, group, carries, @length, span)
    spec visited = visited + slots
    span = span.following(@size, capacity / 2) else return proof_only(visited)
  }
}

// Counts the words in as much of the span as it has room for, and returns that much of it.
fn Table.fill(edit self, group: [Run], carries: Carries, capacity: Size, wanted: Span) -> Span {
  require capacity >= min_capacity
  require every run in group { run.is_valid(@length) }
  claim result.first == wanted.first and @size <= @slots.size
  claim is_tally(@slots[..@size], group, carries, @length, result)

  var done = 0, span = wanted
  @size = 0
  loop {
    invariant 0 <= done <= group.size and @size <= @slots.size and span.first == wanted.first
    invariant are_used(@slots[..@size])

    // Within the span, the slots have every sighting of the runs so far.
    invariant has_sightings(@slots[..@size], group[..done], carries, @length, span)

    some_runs = group[done..].first_items((capacity - @size) / slots_per_run)
    spec before = @slots[..@size]
    @add_windows(some_runs, carries, span)
    proof adding_keeps_sightings(
      before,
      @slots[before.size..@size],
      group[..done],
      some_runs,
      carries,
      @length,
      span,
    )
    done += some_runs.size
    if done < group.size and @size < capacity * 3 / 4 { continue }

    spec unmerged = @slots[..@size]
    merge_equal(edit @slots[..@size], edit @merger)
    proof merging_keeps_sightings(unmerged, @slots[..@size], group[..done], carries, @length, span)
    if done == group.size { return span }

    proof dropping_keeps_tally(@slots[..@size], group[..done], carries, @length, span, span)
    @keep_only(span, 0)
    while @size > capacity / 2 {
      proof two_words_have_two_hashes(@slots[..@size], span)
      spec wider = span
      span = span.narrowed()
      proof dropping_keeps_tally(@slots[..@size], group[..done], carries, @length, wider, span)
      @keep_only(span, 0)
    }
  }
}

// Appends a slot for each of the runs' windows that's in the span.
inline fn Table.add_windows(edit self, group: [Run], carries: Carries, span: Span) {
  proved require @size <= @slots.size, every run in group { run.is_valid(@length) }
  claim old @size <= @size <= @slots.size and @slots[..old @size] == (old @slots)[..old @size]
  claim are_used(@slots[old @size..@size])
  claim has_sightings(@slots[old @size..@size], group, carries, @length, span)

  start = @size
  @slots.grow_to(start + group.size * slots_per_run, Slot { word: 0, tally: unused })
  @size += write_windows(group, carries, @length, edit @slots[start..])
  proof dropping_keeps_sightings(@slots[start..@size], group, carries, @length, spans.whole, span)
  if span != spans.whole { @keep_only(span, start) }
}

// From `start` on, drops the slots that are unused or outside the span.
fn Table.keep_only(edit self, span: Span, start: Size) {
  proved require start <= @size <= @slots.size
  claim start <= @size <= @slots.size and @slots[..start] == (old @slots)[..start]
  claim @slots[start..@size] == kept_in((old @slots)[start..old @size], span)

  var kept = start
  for i in start..@size {
    invariant every j in i..@size { @slots[j] == (old @slots)[j] }

    slot = @slots[i]
    @slots[kept] = slot
    kept += Int((slot.tally != unused) & span.has(hash(slot.word)))
  }

  @size = kept
}

// Writes a slot for each of the runs' windows, and returns how many there are.
simd fn write_windows(group: [Run], carries: Carries, length: Length, edit slots: [Slot]) -> Int {
  proved require every run in group { run.is_valid(length) }
  claim 0 <= result <= slots.size and are_used(slots[..result])
  claim has_sightings(slots[..result], group, carries, length, spans.whole)

  var size = 0
  for done, run in group {
    spec before = slots[..size]
    tally = tally_of(run.total_count(carries), run.owner())
    words = run.windows(length)
    edit own = slots[size..][..slots_per_run]
    for k in 0..slots_per_run { own[k] = Slot { word: words[k], tally } }
    spec added = slots[size..size + run.size()]
    proof slots_of_a_run(added, run, tally, carries, length)
    proof adding_keeps_sightings(before, added, group[..done], [run], carries, length, spans.whole)
    size += Int(run.size())
  }

  size
}

inline fn tally_of(count: Int, owner: Owner) -> u64 {
  claim result >> count_shift == count and Owner.wrap(result) == owner and result != unused

  (u64(count) << count_shift) | used_bit | u64(owner)
}

simd fn merge_equal(edit slots: [Slot], edit merger: Merger) {
  proved require are_used(slots)
  claim are_alike(slots, old slots)
  claim every word: Word { slots_with(slots, word) <= 1 }

  simd512.enable()
  merger.merge_equal(
    edit slots,
    (slot, odd) => slot.word *% odd,
    (edit first, edit second) => {
      invariant are_alike(slots, old slots)

      first.absorb(edit second)
    },
  )

  prove every word: Word { slots_with(slots, word) <= 1 } by { has_one_slot(slots, word) }
}

// If the other slot has the same word, moves its sightings into this one and returns true.
inline fn Slot.absorb(edit self, edit other: Slot) -> Bool {
  claim result == (@word == other.word) and @word == old @word and other.word == old other.word
  claim if result {
    @count() == (old self).count() + (old other).count()
      and @owner() == owners.combined((old self).owner(), (old other).owner())
      and @is_used()
      and other.tally == unused
      and other.count() == 0
  } else {
    self == old self and other == old other
  }

  is_equal = @word == other.word
  sum = tally_of(@count() + other.count(), owners.combined(@owner(), other.owner()))
  @tally = if is_equal { sum } else { @tally }
  other.tally = if is_equal { unused } else { other.tally }
  is_equal
}
