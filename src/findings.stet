// Picks each variety's markers out of the table.
import parallel
import ./dna { Word }
import ./table { Slot }

pub type Positive = Int where it >= 1

// What counts as a marker, and how many of them to list for each variety.
pub data Criteria { min_count: Positive, top: Positive }

pub data Marker { word: Word, count: Int }

// What's been found for one variety.
pub type Finding {
  // How many strings only this variety has: those that were seen too seldom, and then the markers.
  counts: [Int; 2] = [0, 0],
  // Only a marker that ranks before this one can be among the best.
  cutoff: Marker,
  // This has the best markers among others, and is trimmed whenever it's twice as long as needed.
  shortlist: List<Marker> = [],
}

pub fn Finding.rare_count(self) -> Int { @counts[0] }
pub fn Finding.marker_count(self) -> Int { @counts[1] }

// The first item is a stand-in for the shared mark, so that shared slots don't need a branch. Each
// variety's comes after it.
pub type Findings { criteria: Criteria, by_owner: List<Finding> }

pub fn Findings.new(variety_count: Size, criteria: Criteria) -> Findings {
  nothing = Finding { cutoff: Marker { word: 0, count: criteria.min_count - 1 } }
  var by_owner = List.filled(variety_count + 1, nothing)
  by_owner[0].cutoff.count = Int.max_value()
  Findings { criteria, by_owner }
}

// Returns the findings in the order of the varieties' numbers.
pub fn Findings.into_list(take self) -> List<Finding> {
  @by_owner.remove(0)
  take @by_owner
}

pub simd fn Findings.add(edit self, slots: [Slot]) {
  Criteria { min_count, top } = @criteria
  edit by_owner = @by_owner[..]
  for slot in slots {
    edit finding = by_owner[Int(slot.owner() +% 1)]
    marker = Marker { word: slot.word, count: slot.count() }
    finding.counts[Int(marker.count >= min_count)] += 1
    if ranks_before(marker, finding.cutoff) { finding.add_to_shortlist(marker, top) }
  }
}

pub fn Findings.join(edit self, other: Findings) {
  top = @criteria.top
  for owner, more in other.by_owner {
    edit finding = @by_owner[owner]
    for kind in 0..2 { finding.counts[kind] += more.counts[kind] }
    for marker in more.shortlist {
      if ranks_before(marker, finding.cutoff) { finding.add_to_shortlist(marker, top) }
    }
  }
}

// Returns the `top` best markers, with the best first.
pub fn Finding.best(self, top: Positive) -> List<Marker> {
  var markers = copy @shortlist
  keep_best(edit markers, top)
  markers
}

// Ties go by the alphabet, so that the order in which markers were found can't show.
inline fn ranks_before(a: Marker, b: Marker) -> Bool { a.count + Int(a.word < b.word) > b.count }

fn Finding.add_to_shortlist(edit self, marker: Marker, top: Positive) {
  @shortlist.push(marker)
  if @shortlist.size / 2 >= top {
    keep_best(edit @shortlist, top)
    @cutoff = @shortlist[top - 1]
  }
}

fn keep_best(edit markers: List<Marker>, top: Positive) {
  parallel.sort_with(edit markers, (a, b) => ranks_before(a, b))
  markers.truncate(top)
}
