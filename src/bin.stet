// The runs of some of the keys, which wait here until every sample has been read.
//
// They're kept in pages of one size, so that what merging frees is just what reading needs next.
import ./dna { Length }
import ./duplicates { Index }
import ./minimizers { Key, find_keys }
import ./runs { Carries, Run }
import ./table { Slot, Table }

pub const page_runs = 128

// A page has room for `page_runs`, and needn't be full.
pub type Page = List<Run>

// The table is given about this many runs at a time.
const group_runs = 256

// An entry in a Map takes about as much memory as this many runs.
const runs_per_carry = 4

pub type Bin { pages: List<Page> = [], carries: Carries = Map() }

// Room for one bin's runs in a row. One thread uses it for bin after bin.
pub type Scratch {
  length: Length,
  list: List<Run> = [],
  keys: List<Key> = [],
  index: Index = Index.new(),
  grouped: List<Run> = [],
}

pub fn Scratch.new(length: Length) -> Scratch { Scratch { length } }

pub fn Bin.new() -> Bin { Bin {} }

// Returns how much it holds, in runs.
pub fn Bin.size(self) -> Int {
  @pages.sum(page => page.size) + runs_per_carry * @carries.size
}

pub fn Bin.receive(edit self, take pages: List<Page>) { @pages.append(pages) }

// Returns one run in every `spacing`, from a bin that's been merged.
pub fn Bin.sample(self, spacing: Size) -> List<Run> {
  var sample = List<Run>()
  for at in 0..@pages.sum(page => page.size) by spacing {
    sample.push(@pages[at / page_runs][at % page_runs])
  }

  sample
}

// Merges the runs that have the same letters.
pub fn Bin.merge(edit self, edit scratch: Scratch) {
  @load(edit scratch.list)
  merge_equal(edit scratch.list, edit scratch.index, edit @carries)
  @store(scratch.list)
}

// Forgets the runs that aren't wanted.
pub fn Bin.retain(edit self, edit scratch: Scratch, is_wanted: fn(Run, Key) -> Bool) {
  @load(edit scratch.list)
  find_keys(scratch.list, scratch.length, edit scratch.keys)
  var kept = 0
  for i, key in scratch.keys {
    run = scratch.list[i]
    scratch.list[kept] = run
    kept += Int(is_wanted(run, key))
  }

  @store(scratch.list[..kept])
  @carries.retain((run, _) => {
    find_keys([run], scratch.length, edit scratch.keys)
    is_wanted(run, scratch.keys[0])
  })
}

// Counts the windows of a bin that's been merged, and visits the table's slots, some at a time.
pub fn Bin.count(self, edit scratch: Scratch, edit counts: Table, visit: fn([Slot])) {
  @load(edit scratch.list)
  find_keys(scratch.list, scratch.length, edit scratch.keys)
  var start = 0
  for end in sort_into_groups(scratch.list, scratch.keys, edit scratch.grouped) {
    if end > start { counts.count(scratch.grouped[start..end], @carries, visit) }
    start = end
  }
}

fn Bin.load(self, edit list: List<Run>) {
  list.clear()
  for number, page in @pages {
    if @pages.get(number + 2) is some(later) {
      for at in 0..later.size by 4 { later.prefetch(at) }
    }

    list.extend(page)
  }
}

// The list is never longer than what was loaded, so the pages have room for it.
fn Bin.store(edit self, list: [Run]) {
  @pages.truncate(list.size.ceil_div(page_runs))
  for number, edit page in @pages {
    page.clear()
    page.extend(list[number * page_runs..].first_items(page_runs))
  }
}

simd fn merge_equal(edit list: List<Run>, edit index: Index, edit carries: Carries) {
  index.merge_equal(
    edit list,
    (run, odd) => run.hash(odd),
    (edit first, edit second) => first.absorb(edit second, edit carries),
  )

  var kept = 0
  for i in 0..list.size {
    run = list[i]
    list[kept] = run
    kept += Int(run.high != 0)
  }

  list.truncate(kept)
}

// Copies the runs into groups, each of which has all the runs of its keys. Returns where each ends.
simd fn sort_into_groups(list: [Run], keys: [Key], edit grouped: List<Run>) -> List<Int> {
  require keys.size == list.size

  group_count = list.size / group_runs + 1
  var next = List.filled(group_count, 0)
  for key in keys { next[group_of(key, group_count)] += 1 }

  var start = 0
  for edit place in next { start += replace(edit place, start) }

  grouped.grow_to(list.size, Run {})
  for i, key in keys {
    edit place = next[group_of(key, group_count)]
    grouped[place] = list[i]
    place += 1
  }

  next
}

// It mixes the key again, because the keys of one bin have some of their bits in common.
inline fn group_of(key: Key, group_count: Size) -> Int {
  Int((u64(key) *% 0xd6e8_feb8_6659_fd93).mul_high(u64(group_count)))
}
