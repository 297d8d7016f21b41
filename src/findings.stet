// Picks each variety's markers out of the table's slots.
import masks
import parallel
import cpu/simd512
import ./dna { Word }
import ./numbers { Positive }
import ./owners { Owner, shared_mark }
import ./table { Slot }

part proofs/findings

const lanes = 16

// What counts as a marker, and how many of them to list for each variety.
pub data Criteria { min_count: Positive, top: Positive }

pub data Marker { word: Word, count: Int }

// What's been found for one variety.
pub type Finding {
  // How many strings only this variety has: those that were seen too seldom, and then the markers.
  // A string whose count is zero is neither.
  counts: [Int; 2] = [0, 0],
  // Only a marker that ranks before this one can be among the best.
  cutoff: Marker,
  // This has the best markers among others, and is trimmed whenever it's twice as long as needed.
  shortlist: List<Marker> = [],
}

pub fn Finding.rare_count(self) -> Int { @counts[0] }
pub fn Finding.marker_count(self) -> Int { @counts[1] }

// It's what these slots say of one variety: its totals are exact, and each marker that it can list
// is one of that variety's slots, with the support that was asked for.
pub spec fn Finding.describes(self, slots: [Slot], variety: Int, criteria: Criteria) -> Bool {
  opaque

  @rare_count() + @marker_count() == slots.count(slot => is_counted(slot, variety))
    and @marker_count() == slots.count(slot => is_marker(slot, variety, criteria.min_count))
    and @can_list(@marker_count(), criteria)
    and every marker in @shortlist { is_among(marker, slots, variety) }
}

spec fn is_counted(slot: Slot, variety: Int) -> Bool {
  slot.owner() == variety and slot.count() > 0
}

pub spec fn is_marker(slot: Slot, variety: Int, min_count: Int) -> Bool {
  slot.owner() == variety and slot.count() >= min_count
}

pub spec fn is_among(marker: Marker, slots: [Slot], variety: Int) -> Bool {
  opaque

  any slot in slots {
    slot.owner() == variety and slot.word == marker.word and slot.count() == marker.count
  }
}

// Of this many markers, it has as many as are to be listed, and nothing with too little support.
pub spec fn Finding.can_list(self, marker_count: Int, criteria: Criteria) -> Bool {
  min(marker_count, criteria.top) <= @shortlist.size <= marker_count
    and (every marker in @shortlist { marker.count >= criteria.min_count })
    and ((@cutoff.count == criteria.min_count - 1 and @cutoff.word == 0)
      or (@cutoff.count >= criteria.min_count and @shortlist.size >= criteria.top))
}

// The first item is a stand-in for the shared mark, so that shared slots don't need a branch. Each
// variety's comes after it.
pub type Findings {
  pub readonly criteria: Criteria,
  by_owner: List<Finding>,
  pub readonly slots: ProofOnly<List<Slot>> = proof_only([]),  // all that it has been given
}
  claim all_describe(@by_owner, @slots, @criteria)

pub spec fn Findings.variety_count(self) -> Int { @by_owner.size - 1 }

pub fn Findings.new(variety_count: Size, criteria: Criteria) -> Findings {
  require variety_count <= owners.max_varieties
  claim result.variety_count() == variety_count and result.criteria == criteria
  claim result.slots.is_empty()

  nothing = Finding { cutoff: Marker { word: 0, count: criteria.min_count - 1 } }
  var by_owner = List.filled(variety_count + 1, nothing)
  by_owner[0].cutoff.count = Int.max_value()
  Findings { criteria, by_owner }
}

// Returns the findings in the order of the varieties' numbers.
pub fn Findings.into_list(take self) -> List<Finding> {
  claim result.size == (old self).variety_count()
  claim every variety, finding in result { finding.describes(old @slots, variety, old @criteria) }

  var found = take @by_owner
  found.remove(0)
  found
}

// This is quickest if each variety's slots are together, with any shared ones among them.
pub simd fn Findings.add(edit self, slots: [Slot]) {
  claim @slots == old @slots + slots
  claim @variety_count() == (old self).variety_count() and @criteria == old @criteria

  simd512.enable()

  var at = 0
  while at < slots.size {
    // Each variety's finding is right for the slots so far.
    invariant 0 <= at <= slots.size and all_describe(@by_owner, @slots + slots[..at], @criteria)

    var latest: Owner = shared_mark
    for slot in slots[at..].first_items(lanes) {
      spec before = @by_owner
      @by_owner[position_of(slot.owner())].add(slot, @criteria)
      proof one_more(
        before[position_of(slot.owner())],
        @by_owner[position_of(slot.owner())],
        @slots + slots[..at],
        slot,
        @criteria,
      )
      proof others_stand(before, @by_owner, @slots + slots[..at], [slot], slot.owner(), @criteria)
      if slot.owner() != shared_mark { latest = slot.owner() }
      at += 1
    }

    spec before = @by_owner
    usual =
      @by_owner[position_of(latest)].count_while_usual(slots[at..], latest, @criteria.min_count)
    spec counted = slots[at..][..usual]
    proof more_usual(
      before[position_of(latest)],
      @by_owner[position_of(latest)],
      @slots + slots[..at],
      counted,
      latest,
      @criteria,
    )
    proof others_stand(before, @by_owner, @slots + slots[..at], counted, latest, @criteria)
    at += usual
  }

  @slots = proof_only(@slots + slots)
}

inline fn position_of(owner: Owner) -> Int { Int(owner +% 1) }

inline fn Finding.add(edit self, slot: Slot, criteria: Criteria) {
  claim @has_added(old self, slot, criteria)

  marker = Marker { word: slot.word, count: slot.count() }
  @counts[Int(marker.count >= criteria.min_count)] += Int(marker.count > 0)
  @consider(marker, criteria)
}

// Counts slots a vector at a time, until one has another owner or has to be shortlisted. Returns
// how many slots it has dealt with.
inline fn Finding.count_while_usual(
  edit self,
  slots: [Slot],
  owner: Owner,
  min_count: Positive,
) -> Int {
  claim 0 <= result <= slots.size and @has_counted(old self, slots[..result], owner, min_count)

  cutoff = @cutoff
  var at = 0, own_count = 0, marker_count = 0
  while at + lanes <= slots.size {
    invariant 0 <= at <= slots.size and are_usual(slots[..at], owner, cutoff)
    invariant own_count == slots[..at].count(slot => is_counted(slot, owner))
    invariant marker_count == slots[..at].count(slot => is_marker(slot, owner, min_count))

    var words = [Word(0); lanes], counts = [0; lanes], holders = [u64(0); lanes]
    for k in 0..lanes {
      slot = slots[at + k]
      (words[k], counts[k], holders[k]) = (slot.word, slot.count(), u64(slot.owner()))
    }

    own = masks.bitmask_x16(k => holders[k] == u64(owner))
    shared = masks.bitmask_x16(k => holders[k] == u64(shared_mark))
    best = masks.bitmask_x16(k => ranks_before(Marker { word: words[k], count: counts[k] }, cutoff))
    if ~(own | shared) | (own & best) != 0 { break }
    seen = own & masks.bitmask_x16(k => counts[k] > 0)
    supported = own & masks.bitmask_x16(k => counts[k] >= min_count)

    spec row = slots[at..at + lanes]

    proof ones_are_counted(seen, row, slot => is_counted(slot, owner))
    proof ones_are_counted(supported, row, slot => is_marker(slot, owner, min_count))
    own_count += seen.count_ones()
    marker_count += supported.count_ones()
    at += lanes
  }

  @counts[0] += own_count - marker_count
  @counts[1] += marker_count
  at
}

pub fn Findings.join(edit self, other: Findings) {
  require other.criteria == @criteria, other.by_owner.size == @by_owner.size
  claim @slots == old @slots + other.slots
  claim @variety_count() == (old self).variety_count() and @criteria == old @criteria

  for position in 1..other.by_owner.size {
    spec before = @by_owner[position]
    @by_owner[position].join(other.by_owner[position], @criteria)
    proof both_joined(
      before,
      other.by_owner[position],
      @by_owner[position],
      @slots,
      other.slots,
      position - 1,
      @criteria,
    )
  }

  @slots = proof_only(@slots + other.slots)
}

fn Finding.join(edit self, other: Finding, criteria: Criteria) {
  claim @has_joined(old self, other, criteria)

  @counts = [@rare_count() + other.rare_count(), @marker_count() + other.marker_count()]
  spec (counts, own_count) = (@counts, (old self).marker_count())
  for done, marker in other.shortlist {
    invariant if (old self).can_list(own_count, criteria)
        and other.can_list(other.marker_count(), criteria) {
      @can_list(own_count + done, criteria)
    }

    @consider(marker, criteria)
  }
}

// Returns the `top` best markers, with the best first.
pub fn Finding.best(self, top: Positive) -> List<Marker> {
  claim result.size == min(@shortlist.size, top)
  claim every marker in result { @shortlist.has(marker) }
  claim are_in_order(result)

  var markers = copy @shortlist
  keep_best(edit markers, top)
  markers
}

// The most often seen come first, and those with the same count are in alphabetical order.
spec fn are_in_order(markers: [Marker]) -> Bool {
  every at in 1..markers.size {
    (-markers[at - 1].count, markers[at - 1].word) <= (-markers[at].count, markers[at].word)
  }
}

// Ties go by the alphabet, so that the order in which markers were found can't show.
inline fn ranks_before(a: Marker, b: Marker) -> Bool {
  (a.count > b.count) | ((a.count == b.count) & (a.word < b.word))
}

inline fn Finding.consider(edit self, marker: Marker, criteria: Criteria) {
  claim @counts == old @counts
  claim every listed in @shortlist { listed == marker or (old @shortlist).has(listed) }
  claim every count: Int {
    if (old self).can_list(count, criteria) {
      @can_list(count + Int(marker.count >= criteria.min_count), criteria)
    }
  }

  if ranks_before(marker, @cutoff) { @add_to_shortlist(marker, criteria.top) }
}

fn Finding.add_to_shortlist(edit self, marker: Marker, top: Positive) {
  @shortlist.push(marker)
  if @shortlist.size / 2 >= top {
    keep_best(edit @shortlist, top)
    @cutoff = @shortlist[top - 1]
  }
}

fn keep_best(edit markers: List<Marker>, top: Positive) {
  claim markers.size == min(old markers.size, top)
  claim every marker in markers { (old markers).has(marker) }
  claim are_in_order(markers)

  parallel.sort_with(edit markers, (a, b) => ranks_before(a, b))
  markers.truncate(top)
}
