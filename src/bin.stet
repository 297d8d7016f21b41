// The runs of some of the keys, which wait here until every sample has been read.
import cpu/simd512
import ./cutter { Cut }
import ./dna { Length, Word }
import ./duplicates { Merger }
import ./minimizers { Key, find_keys }
import ./owners { Variety, shared_mark }
import ./pages { Pages, Spare }
import ./runs { Carries, Run }
import ./sieve { Sieve }
import ./spans
import ./table { Slot, Table }

part proofs/bin_merging, proofs/bin_counting

// The table is given about this many runs at a time.
const group_runs = 256
const owner_classes = 32

const min_table_slots = 1 << 17

// Working on a bin takes about this many times its own memory, in scratch space and the table.
pub const scratch_factor = 7

// An entry in a Map takes about as much memory as this many runs.
const runs_per_carry = 4

pub type Bin {
  shared: Pages = Pages.new(),
  unshared: Pages = Pages.new(),
  arrivals: Pages = Pages.new(),
  carries: Carries = Map(),
}
  claim every run in @shared.runs() { run.owner() == shared_mark }

spec fn Bin.runs(self) -> [Run] { @shared.runs() + @unshared.runs() + @arrivals.runs() }

// All of its words have one key, as is true of the runs that the cutter makes.
spec fn is_keyed(run: Run, length: Length) -> Bool {
  opaque

  claim if result { run.is_valid(length) }

  run.is_valid(length)
    and every word in run.words(length) { minimizers.word_key(word, length) == key_in(run, length) }
}

spec fn key_in(run: Run, length: Length) -> Key { minimizers.word_key(run.word(0, length), length) }

// The key that `find_keys` works out for a run is the one that the cutter gave it.
pub proof fn cuts_are_keyed(cut: Cut, variety: Variety, length: Length) {
  require cut.is_sighting(variety, length)
  claim is_keyed(cut.run, length) and key_in(cut.run, length) == cut.key
}

spec fn are_keyed(list: [Run], length: Length) -> Bool {
  every run in list { is_keyed(run, length) }
}

// How many runs rule this word out as the variety's marker.
spec fn rivals(list: [Run], word: Word, variety: Variety, length: Length) -> Int {
  list.count(run => run.owner() != variety and run.words(length).has(word))
}

spec fn counted(list: [Run], letters: Run) -> Int {
  list.sum(run => if run.letters() == letters { run.count() } else { 0 })
}

spec fn carriers(list: [Run], letters: Run) -> Int {
  list.count(run => run.letters() == letters and run.may_carry())
}

// The same words are ruled out for each variety, before and after. Letters that have a word which
// isn't shared keep their exact count, and a run that leads to their carry.
spec fn loses_nothing(
  before: [Run],
  old_carries: Carries,
  after: [Run],
  carries: Carries,
  length: Length,
) -> Bool {
  (every word: Word {
    every variety: Variety {
      (rivals(before, word, variety, length) == 0) == (rivals(after, word, variety, length) == 0)
    }
  })
    and every word: Word {
      every variety: Variety {
        every letters: Run {
          if rivals(before, word, variety, length) == 0 and letters.words(length).has(word) {
            keeps_count(
              before,
              old_carries.get(letters) else 0,
              after,
              carries.get(letters) else 0,
              letters,
            )
          }
        }
      }
    }
}

spec fn keeps_count(before: [Run], old_carry: Int, after: [Run], carry: Int, letters: Run) -> Bool {
  counted(after, letters) + carry == counted(before, letters) + old_carry
    and (carriers(after, letters) > 0 or (carriers(before, letters) == 0 and carry == old_carry))
}

// If the runs were as the cutter makes them, they still are, and nothing has been lost.
spec fn is_merged_from(
  before: [Run],
  old_carries: Carries,
  after: [Run],
  carries: Carries,
  length: Length,
) -> Bool {
  opaque

  not are_keyed(before, length)
    or (are_keyed(after, length) and loses_nothing(before, old_carries, after, carries, length))
}

// Room for one bin's runs in a row. One thread uses it for bin after bin.
pub type Scratch {
  length: Length,
  list: List<Run> = [],
  other: List<Run> = [],
  keys: List<Key> = [],
  merger: Merger = Merger.new(),
  sifting: Sieve,
  counts: Table,
  pub spare: Spare = Spare.new(),
}
  claim @sifting.length() == @length and @counts.length == @length

pub fn Scratch.new(length: Length) -> Scratch {
  Scratch { length, sifting: Sieve.new(length), counts: Table.new(length) }
}

pub fn Bin.new() -> Bin { Bin {} }

// Returns how much it holds, in runs.
pub fn Bin.size(self) -> Int {
  @shared.size + @unshared.size + @arrivals.size + runs_per_carry * @carries.size
}

pub fn Bin.shared_size(self) -> Int { @shared.size }

pub fn Bin.receive(edit self, take arrivals: Pages) {
  claim @runs() == (old self).runs() + (old arrivals).runs()

  @arrivals.append(arrivals)
}

// Appends one run in every `spacing`, from a bin that's been merged.
pub fn Bin.sample_into(self, spacing: Size, edit sample: List<Run>) {
  @shared.sample_into(spacing, edit sample)
  @unshared.sample_into(spacing, edit sample)
}

// Merges the runs that have arrived. It's much quicker not to be thorough, but they're then only
// compared with each other and with the shared runs.
pub fn Bin.merge(edit self, edit scratch: Scratch, is_thorough: Bool) {
  claim is_merged_from((old self).runs(), old @carries, @runs(), @carries, scratch.length)

  @take_merged(edit scratch, is_thorough)
  spec merged = @runs() + scratch.list
  @store(edit scratch)
  proof order_is_ignored((old self).runs(), old @carries, merged, @runs(), @carries, scratch.length)
}

// Forgets the runs that aren't wanted, from a bin that's been merged.
pub fn Bin.retain(edit self, edit scratch: Scratch, is_wanted: fn(Run, Key) -> Bool) {
  spec length = old scratch.length
  require @arrivals.size == 0
  claim every run: Run {
    @runs().count_of(run)
      == if is_wanted(run, key_in(run, length)) { (old self).runs().count_of(run) } else { 0 }
  }

  claim every run: Run {
    @carries.get(run)
      == if is_wanted(run, key_in(run, length)) { (old @carries).get(run) } else { none }
  }

  scratch.list.clear()
  @shared.copy_into(edit scratch.list)
  @unshared.copy_into(edit scratch.list)
  scratch.spare.recycle(@shared.take())
  scratch.spare.recycle(@unshared.take())
  find_keys(scratch.list, scratch.length, edit scratch.keys)
  spec held = scratch.list
  prove held == (old self).runs() and @runs().size == 0
  var kept = 0
  for i, key in scratch.keys {
    invariant 0 <= kept <= i and every j in i..held.size { scratch.list[j] == held[j] }
    invariant every one: Run {
      scratch.list[..kept].count_of(one)
        == if is_wanted(one, key_in(one, length)) { held[..i].count_of(one) } else { 0 }
    }

    run = scratch.list[i]
    scratch.list[kept] = run
    kept += Int(is_wanted(run, key))
  }

  scratch.list.truncate(kept)
  @store(edit scratch)
  @carries.retain((run, _) => is_wanted(run, minimizers.find_key(run, scratch.length)))
}

// A bin's runs once they were merged, and the slots that were then visited.
pub spec data Counting { merged: List<Run>, carries: Carries, slots: List<Slot> }

// The variety has the word, and no other does.
spec fn is_own(list: [Run], word: Word, variety: Variety, length: Length) -> Bool {
  rivals(list, word, variety, length) == 0 and any run in list { run.words(length).has(word) }
}

spec fn has_slot(slots: [Slot], word: Word, variety: Variety) -> Bool {
  any slot in slots { slot.word == word and slot.owner() == variety }
}

// Counts its windows, and visits the table's slots, some at a time. That leaves it empty.
// Returns how much it held once it was merged, and what it did, for claims.
pub fn Bin.count(
  edit self,
  edit scratch: Scratch,
  visit: fn([Slot]),
) -> (Int, ProofOnly<Counting>) {
  spec held = (old self).runs()
  spec length = old scratch.length

  // A word gets a variety's slot exactly when that variety has it, and no other does.
  claim if are_keyed(held, length) {
    every word: Word {
      every variety: Variety {
        has_slot(result.1.slots, word, variety) == is_own(held, word, variety, length)
      }
    }
  }

  // Its one slot has its whole count.
  claim is_merged_from(held, old @carries, result.1.merged, result.1.carries, length)
  claim have_own_letters(result.1.merged)
  claim if are_keyed(held, length) {
    table.is_tally(result.1.slots, result.1.merged, result.1.carries, length, spans.whole)
  }

  @take_merged(edit scratch, true)
  spec merged = scratch.list
  carries = replace(edit @carries, Map())
  slots = scratch.count_list(carries, visit)
  proof slots_are_own_words(held, old @carries, merged, carries, slots, length)
  (
    scratch.list.size + runs_per_carry * carries.size,
    proof_only(Counting { merged, carries, slots }),
  )
}

// After a thorough merge, a run that has a word of one variety's alone is counted as often as its
// letters were seen, however far past seven bits that is.
pub proof fn count_is_exact(
  before: [Run],
  old_carries: Carries,
  after: [Run],
  carries: Carries,
  length: Length,
  run: Run,
  word: Word,
  variety: Variety,
) {
  require are_keyed(before, length),
    is_merged_from(before, old_carries, after, carries, length),
    have_own_letters(after)
  require after.has(run), run.words(length).has(word), is_own(before, word, variety, length)
  require run.carry(old_carries) == 0 or carriers(before, run.letters()) > 0
  claim run.times_seen(carries) == counted(before, run.letters()) + run.carry(old_carries)

  runs.letters_decide_words(run, length)
  prove keeps_count(before, run.carry(old_carries), after, run.carry(carries), run.letters())
  only_run(after, run)
}

// Counts the list's windows, a group of keys at a time. Returns the slots that it visited.
fn Scratch.count_list(edit self, carries: Carries, visit: fn([Slot])) -> ProofOnly<List<Slot>> {
  claim if are_keyed(@list, @length) {
    table.is_tally(result, @list, carries, @length, spans.whole)
  }

  find_keys(@list, @length, edit @keys)
  ends = sort_into_groups(@list, edit @keys, edit @other, @length)
  max_slots = max(@list.size, min_table_slots)
  var start = 0
  spec var visited = List<Slot>()
  spec sorting = Sorting { group_count: ends.size, length: @length }
  for group, end in ends {
    // Every sighting of a word is in one group, so what's been visited is final.
    invariant sorting.has_counted(visited, @list, carries, group)

    slots = @counts.count(@other[start..end], carries, max_slots, visit)
    proof one_more_group(sorting, visited, slots, @list, @other, carries, group)
    spec visited = visited + slots
    start = end
  }

  proof all_groups_are_counted(sorting, visited, @list, carries)
  proof_only(visited)
}

// Moves the arrivals into the scratch list, or all of the runs if it's thorough, and merges them.
fn Bin.take_merged(edit self, edit scratch: Scratch, is_thorough: Bool) {
  claim is_merged_from(
    (old self).runs(),
    old @carries,
    @runs() + scratch.list,
    @carries,
    scratch.length,
  )
  claim if is_thorough { @runs().size == 0 }
  claim have_own_letters(scratch.list)

  @take_sifted(edit scratch, is_thorough)
  spec sifted = scratch.list
  merge_equal(edit scratch.list, edit scratch.merger, edit @carries, scratch.length)
  proof rest_is_untouched(@runs(), sifted, old @carries, scratch.list, @carries, scratch.length)
  proof merges_follow_on(
    (old self).runs(),
    @runs() + sifted,
    old @carries,
    @runs() + scratch.list,
    @carries,
    scratch.length,
  )
}

fn Bin.take_sifted(edit self, edit scratch: Scratch, is_thorough: Bool) {
  claim is_merged_from(
    (old self).runs(),
    @carries,
    @runs() + scratch.list,
    @carries,
    scratch.length,
  )
  claim if is_thorough { @runs().size == 0 }

  scratch.sifting.learn(@shared)
  spec sifting = scratch.sifting
  scratch.list.clear()
  if is_thorough {
    scratch.sift(@shared.take(), false)
    scratch.sift(@unshared.take(), false)
  }

  scratch.sift(@arrivals.take(), true)
  spec (shared, unshared, arrivals) =
    ((old @shared).runs(), (old @unshared).runs(), (old @arrivals).runs())
  proof sifting_loses_nothing(sifting, shared, unshared, arrivals, is_thorough, @carries)
}

fn Scratch.sift(edit self, take all: Pages, are_new: Bool) {
  claim @list == old @list + (old @sifting).sifted((old all).runs(), are_new)
  claim @sifting.knows_same_as(old @sifting)

  @sifting.sift(all, are_new, edit @list)
  @spare.recycle(all)
}

// Adds the runs in the scratch list.
fn Bin.store(edit self, edit scratch: Scratch) {
  claim is_permutation(@runs(), (old self).runs() + old scratch.list)

  scratch.other.grow_to(scratch.list.size, Run {})
  (unshared, shared) = set_shared_aside(edit scratch.list, edit scratch.other)
  @unshared.extend(scratch.list[..unshared], edit scratch.spare)
  @shared.extend(scratch.other[..shared], edit scratch.spare)
}

// Moves the shared runs to the start of `aside`, and the rest to the start of the list. Returns how
// many are in the list, and how many were set aside.
simd fn set_shared_aside(edit list: [Run], edit aside: [Run]) -> (Int, Int) {
  require aside.size >= list.size
  claim 0 <= result.0 <= list.size and 0 <= result.1 <= list.size
  claim list[..result.0] == (old list).filter(run => run.owner() != shared_mark)
  claim aside[..result.1] == (old list).filter(run => run.owner() == shared_mark)

  var kept = 0
  for i in 0..list.size {
    invariant 0 <= kept <= i and every j in i..list.size { list[j] == (old list)[j] }

    run = list[i]
    (list[kept], aside[i - kept]) = (run, run)
    kept += Int(run.owner() != shared_mark)
  }

  (kept, list.size - kept)
}

simd fn merge_equal(
  edit list: List<Run>,
  edit merger: Merger,
  edit carries: Carries,
  length: Length,
) {
  claim is_merged_from(old list, old carries, list, carries, length)
  claim have_own_letters(list)

  simd512.enable()
  merger.merge_equal(
    edit list,
    (run, odd) => run.hash(odd),
    (edit first, edit second) => {
      invariant is_being_merged(old list, old carries, list, carries, length)

      spec (pair, earlier_carries) = ((first, second), carries)
      is_equal = first.absorb(edit second, edit carries)
      proof one_more_merge(
        old list,
        old carries,
        list,
        earlier_carries,
        pair,
        (first, second),
        carries,
        length,
      )
      is_equal
    },
  )

  spec merged = list
  var kept = 0
  for i in 0..list.size {
    invariant 0 <= kept <= i and every j in i..list.size { list[j] == merged[j] }
    invariant list[..kept] == used(merged[..i])

    run = list[i]
    list[kept] = run
    kept += Int(run.high != 0)
  }

  list.truncate(kept)
  proof unused_runs_can_go(old list, old carries, merged, carries, length)
  proof used_runs_differ(merged)
}

// Copies the runs into groups, each of which has all the runs of its keys. Returns where each ends.
// Within a group they're mostly in order of their owners, with the shared ones first.
simd fn sort_into_groups(
  list: [Run],
  edit keys: [Key],
  edit grouped: List<Run>,
  _length: Length,
) -> List<Int> {
  spec sorting = Sorting { group_count: list.size / group_runs + 1, length: _length }
  require keys.size == list.size
  proved require every i, run in list { keys[i] == key_in(run, _length) }
  claim result.size == sorting.group_count and sorting.is_done(list, grouped, list.size)
  claim every group, end in result { end == sorting.below(list, (group + 1) * owner_classes) }

  group_count = list.size / group_runs + 1
  for i, edit key in keys { key = u32(class_of(list[i], key, group_count)) }
  prove every i, run in list { keys[i] == sorting.class(run) }

  var next = List.filled(group_count * owner_classes, 0)
  for i, class in keys {
    invariant every c in 0..next.size { next[c] == sorting.members(list[..i], c).size }

    next[class] += 1
  }

  var start = 0
  for class, edit place in next {
    invariant start == sorting.below(list, class)
    invariant every c in 0..next.size {
      next[c] == if c < class { sorting.below(list, c) } else { sorting.members(list, c).size }
    }

    proof classes_follow_on(sorting, list, class, class + 1)
    start += replace(edit place, start)
  }

  grouped.grow_to(list.size, Run {})
  for i, class in keys {
    invariant every c in 0..next.size {
      next[c] == sorting.below(list, c) + sorting.members(list[..i], c).size
    }

    proof one_more_sorted(sorting, list, grouped, i)
    grouped[next[class]] = list[i]
    next[class] += 1
  }

  prove every c in 0..next.size { next[c] == sorting.below(list, c + 1) } by {
    classes_follow_on(sorting, list, c, c + 1)
  }

  List.filled_by(group_count, group => next[(group + 1) * owner_classes - 1])
}

inline fn class_of(run: Run, key: Key, group_count: Size) -> Int {
  group_of(key, group_count) * owner_classes + Int(run.owner() +% 1) % owner_classes
}

// It mixes the key again, because the keys of one bin have some of their bits in common.
inline fn group_of(key: Key, group_count: Size) -> Int {
  claim 0 <= result and (result < group_count or group_count == 0)

  Int((u64(key) *% 0xd6e8_feb8_6659_fd93).mul_high(u64(group_count)))
}
