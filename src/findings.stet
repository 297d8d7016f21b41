// Picks each variety's markers out of the table's slots.
import masks
import parallel
import cpu/simd512
import ./dna { Word }
import ./owners { Owner, shared_mark }
import ./table { Slot }

const lanes = 16

pub type Positive = Int where it >= 1

// What counts as a marker, and how many of them to list for each variety.
pub data Criteria { min_count: Positive, top: Positive }

pub data Marker { word: Word, count: Int }

// What's been found for one variety.
pub type Finding {
  // How many strings only this variety has: those that were seen too seldom, and then the markers.
  counts: [Int; 2] = [0, 0],
  // Only a marker that ranks before this one can be among the best.
  cutoff: Marker,
  // This has the best markers among others, and is trimmed whenever it's twice as long as needed.
  shortlist: List<Marker> = [],
}

pub fn Finding.rare_count(self) -> Int { @counts[0] }
pub fn Finding.marker_count(self) -> Int { @counts[1] }

// The first item is a stand-in for the shared mark, so that shared slots don't need a branch. Each
// variety's comes after it.
pub type Findings { criteria: Criteria, by_owner: List<Finding> }

pub fn Findings.new(variety_count: Size, criteria: Criteria) -> Findings {
  nothing = Finding { cutoff: Marker { word: 0, count: criteria.min_count - 1 } }
  var by_owner = List.filled(variety_count + 1, nothing)
  by_owner[0].cutoff.count = Int.max_value()
  Findings { criteria, by_owner }
}

// Returns the findings in the order of the varieties' numbers.
pub fn Findings.into_list(take self) -> List<Finding> {
  @by_owner.remove(0)
  take @by_owner
}

// This is quickest if each variety's slots are together, with any shared ones among them.
pub simd fn Findings.add(edit self, slots: [Slot]) {
  simd512.enable()

  var at = 0
  while at < slots.size {
    var latest: Owner = shared_mark
    for slot in slots[at..].first_items(lanes) {
      @add_one(slot)
      if slot.owner() != shared_mark { latest = slot.owner() }
      at += 1
    }

    at += @by_owner[Int(latest +% 1)].count_while_usual(slots[at..], latest, @criteria.min_count)
  }
}

inline fn Findings.add_one(edit self, slot: Slot) {
  edit finding = @by_owner[Int(slot.owner() +% 1)]
  marker = Marker { word: slot.word, count: slot.count() }
  finding.counts[Int(marker.count >= @criteria.min_count)] += 1
  if ranks_before(marker, finding.cutoff) { finding.add_to_shortlist(marker, @criteria.top) }
}

// Counts slots a vector at a time, until one has another owner or has to be shortlisted. Returns
// how many slots it has dealt with.
inline fn Finding.count_while_usual(
  edit self,
  slots: [Slot],
  owner: Owner,
  min_count: Positive,
) -> Int {
  cutoff = @cutoff
  var at = 0, own_count = 0, marker_count = 0
  while at + lanes <= slots.size {
    var words = [Word(0); lanes], counts = [0; lanes], holders = [u64(0); lanes]
    for k in 0..lanes {
      slot = slots[at + k]
      (words[k], counts[k], holders[k]) = (slot.word, slot.count(), u64(slot.owner()))
    }

    own = masks.bitmask_x16(k => holders[k] == u64(owner))
    shared = masks.bitmask_x16(k => holders[k] == u64(shared_mark))
    best = masks.bitmask_x16(k => ranks_before(Marker { word: words[k], count: counts[k] }, cutoff))
    if ~(own | shared) | (own & best) != 0 { break }
    own_count += own.count_ones()
    marker_count += (own & masks.bitmask_x16(k => counts[k] >= min_count)).count_ones()
    at += lanes
  }

  @counts[0] += own_count - marker_count
  @counts[1] += marker_count
  at
}

pub fn Findings.join(edit self, other: Findings) {
  top = @criteria.top
  for owner, more in other.by_owner {
    edit finding = @by_owner[owner]
    for kind in 0..2 { finding.counts[kind] += more.counts[kind] }
    for marker in more.shortlist {
      if ranks_before(marker, finding.cutoff) { finding.add_to_shortlist(marker, top) }
    }
  }
}

// Returns the `top` best markers, with the best first.
pub fn Finding.best(self, top: Positive) -> List<Marker> {
  var markers = copy @shortlist
  keep_best(edit markers, top)
  markers
}

// Ties go by the alphabet, so that the order in which markers were found can't show.
inline fn ranks_before(a: Marker, b: Marker) -> Bool {
  (a.count > b.count) | ((a.count == b.count) & (a.word < b.word))
}

fn Finding.add_to_shortlist(edit self, marker: Marker, top: Positive) {
  @shortlist.push(marker)
  if @shortlist.size / 2 >= top {
    keep_best(edit @shortlist, top)
    @cutoff = @shortlist[top - 1]
  }
}

fn keep_best(edit markers: List<Marker>, top: Positive) {
  parallel.sort_with(edit markers, (a, b) => ranks_before(a, b))
  markers.truncate(top)
}
