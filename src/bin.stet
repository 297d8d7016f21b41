// The runs of some of the keys, which wait here until every sample has been read.
import cpu/simd512
import ./dna { Length }
import ./duplicates { Index }
import ./minimizers { Key, find_keys }
import ./owners { shared_mark }
import ./pages { Pages, Spare }
import ./runs { Carries, Run }
import ./sieve { Sieve }
import ./table { Slot, Table }

// The table is given about this many runs at a time.
const group_runs = 256
const owner_classes = 32

const min_table_slots = 1 << 17

// Working on a bin takes about this many times its own memory, in scratch space and the table.
pub const scratch_factor = 7

// An entry in a Map takes about as much memory as this many runs.
const runs_per_carry = 4

pub type Bin {
  shared: Pages = Pages.new(),
  unshared: Pages = Pages.new(),
  arrivals: Pages = Pages.new(),
  carries: Carries = Map(),
}

// Room for one bin's runs in a row. One thread uses it for bin after bin.
pub type Scratch {
  length: Length,
  list: List<Run> = [],
  other: List<Run> = [],
  keys: List<Key> = [],
  index: Index = Index.new(),
  sifting: Sieve,
  counts: Table,
  pub spare: Spare = Spare.new(),
}

pub fn Scratch.new(length: Length) -> Scratch {
  Scratch { length, sifting: Sieve.new(length), counts: Table.new(length) }
}

pub fn Bin.new() -> Bin { Bin {} }

// Returns how much it holds, in runs.
pub fn Bin.size(self) -> Int {
  @shared.size + @unshared.size + @arrivals.size + runs_per_carry * @carries.size
}

pub fn Bin.shared_size(self) -> Int { @shared.size }

pub fn Bin.receive(edit self, take arrivals: Pages) { @arrivals.append(arrivals) }

// Appends one run in every `spacing`, from a bin that's been merged.
pub fn Bin.sample_into(self, spacing: Size, edit sample: List<Run>) {
  @shared.sample_into(spacing, edit sample)
  @unshared.sample_into(spacing, edit sample)
}

// Merges the runs that have arrived. It's much quicker not to be thorough, but they're then only
// compared with each other and with the shared runs.
pub fn Bin.merge(edit self, edit scratch: Scratch, is_thorough: Bool) {
  @take_merged(edit scratch, is_thorough)
  @store(edit scratch)
}

// Forgets the runs that aren't wanted.
pub fn Bin.retain(edit self, edit scratch: Scratch, is_wanted: fn(Run, Key) -> Bool) {
  scratch.list.clear()
  @shared.copy_into(edit scratch.list)
  @unshared.copy_into(edit scratch.list)
  scratch.spare.recycle(@shared.take())
  scratch.spare.recycle(@unshared.take())
  find_keys(scratch.list, scratch.length, edit scratch.keys)
  var kept = 0
  for i, key in scratch.keys {
    run = scratch.list[i]
    scratch.list[kept] = run
    kept += Int(is_wanted(run, key))
  }

  scratch.list.truncate(kept)
  @store(edit scratch)
  @carries.retain((run, _) => {
    find_keys([run], scratch.length, edit scratch.keys)
    is_wanted(run, scratch.keys[0])
  })
}

// Counts its windows, and visits the table's slots, some at a time. That leaves it empty.
// Returns how much it held once it was merged.
pub fn Bin.count(edit self, edit scratch: Scratch, visit: fn([Slot])) -> Int {
  @take_merged(edit scratch, true)
  find_keys(scratch.list, scratch.length, edit scratch.keys)
  max_slots = max(scratch.list.size, min_table_slots)
  var start = 0
  for end in sort_into_groups(scratch.list, edit scratch.keys, edit scratch.other) {
    _ = scratch.counts.count(scratch.other[start..end], @carries, max_slots, visit)
    start = end
  }

  scratch.list.size + runs_per_carry * replace(edit @carries, Map()).size
}

// Moves the arrivals into the scratch list, or all of the runs if it's thorough, and merges them.
fn Bin.take_merged(edit self, edit scratch: Scratch, is_thorough: Bool) {
  scratch.sifting.learn(@shared)
  scratch.list.clear()
  if is_thorough {
    scratch.sift(@shared.take(), false)
    scratch.sift(@unshared.take(), false)
  }

  scratch.sift(@arrivals.take(), true)
  merge_equal(edit scratch.list, edit scratch.index, edit @carries)
}

fn Scratch.sift(edit self, take all: Pages, are_new: Bool) {
  @sifting.sift(all, are_new, edit @list)
  @spare.recycle(all)
}

// Adds the runs in the scratch list.
fn Bin.store(edit self, edit scratch: Scratch) {
  scratch.other.grow_to(scratch.list.size, Run {})
  (unshared, shared) = set_shared_aside(edit scratch.list, edit scratch.other)
  @unshared.extend(scratch.list[..unshared], edit scratch.spare)
  @shared.extend(scratch.other[..shared], edit scratch.spare)
}

// Moves the shared runs to the start of `aside`, and the rest to the start of the list. Returns how
// many are in the list, and how many were set aside.
simd fn set_shared_aside(edit list: [Run], edit aside: [Run]) -> (Int, Int) {
  require aside.size >= list.size

  var kept = 0
  for i in 0..list.size {
    run = list[i]
    (list[kept], aside[i - kept]) = (run, run)
    kept += Int(run.owner() != shared_mark)
  }

  (kept, list.size - kept)
}

simd fn merge_equal(edit list: List<Run>, edit index: Index, edit carries: Carries) {
  simd512.enable()
  index.merge_equal(
    edit list,
    (run, odd) => run.hash(odd),
    (edit first, edit second) => first.absorb(edit second, edit carries),
  )

  var kept = 0
  for i in 0..list.size {
    run = list[i]
    list[kept] = run
    kept += Int(run.high != 0)
  }

  list.truncate(kept)
}

// Copies the runs into groups, each of which has all the runs of its keys. Returns where each ends.
// Within a group they're mostly in order of their owners, with the shared ones first.
simd fn sort_into_groups(list: [Run], edit keys: [Key], edit grouped: List<Run>) -> List<Int> {
  require keys.size == list.size

  group_count = list.size / group_runs + 1
  for i, edit key in keys {
    key = u32(
      group_of(key, group_count) * owner_classes + Int(list[i].owner() +% 1) % owner_classes
    )
  }

  var next = List.filled(group_count * owner_classes, 0)
  for class in keys { next[class] += 1 }

  var start = 0
  for edit place in next { start += replace(edit place, start) }

  grouped.grow_to(list.size, Run {})
  for i, class in keys {
    grouped[next[class]] = list[i]
    next[class] += 1
  }

  List.filled_by(group_count, group => next[(group + 1) * owner_classes - 1])
}

// It mixes the key again, because the keys of one bin have some of their bits in common.
inline fn group_of(key: Key, group_count: Size) -> Int {
  Int((u64(key) *% 0xd6e8_feb8_6659_fd93).mul_high(u64(group_count)))
}
