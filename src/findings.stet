// Picks each variety's markers out of the table.
import parallel
import ./dna { Word }
import ./shard { Shard }

pub type Positive = Int where it >= 1

// What counts as a marker, and how many of them to list for each variety.
pub data Criteria { min_count: Positive, top: Positive }

pub data Marker { word: Word, count: Int }

// What's been found for one variety.
pub type Finding {
  pub readonly marker_count: Int = 0,
  // The strings that only this variety has, but that were seen too seldom to be markers.
  pub readonly rare_count: Int = 0,
  // This has the best markers among others, and is trimmed whenever it's twice as long as needed.
  shortlist: List<Marker> = [],
  // A marker that ranks behind this one can't be among the best.
  cutoff: Marker? = none,
}

pub fn none_yet(variety_count: Size) -> List<Finding> { List.filled(variety_count, Finding {}) }

// Adds what the table has to the findings, which are in the order of the varieties' numbers.
pub fn collect(edit findings: [Finding], shards: [Shard], criteria: Criteria) {
  found = parallel.fold(
    shards.size,
    16,
    none_yet(findings.size),
    (edit own, number) => shards[number].each_unshared((word, variety, count) => {
      own[Int(variety)].add(Marker { word, count }, criteria)
    }),
    (edit own, take later) => merge_all(edit own, later, criteria.top),
  )

  merge_all(edit findings, found, criteria.top)
}

// Returns the `top` best markers, with the best first.
pub fn Finding.best(self, top: Positive) -> List<Marker> {
  var markers = copy @shortlist
  keep_best(edit markers, top)
  markers
}

// Ties go by the alphabet, so that the order in which markers were found can't show.
fn ranks_before(a: Marker, b: Marker) -> Bool {
  a.count > b.count or (a.count == b.count and a.word < b.word)
}

inline fn Finding.add(edit self, unshared: Marker, criteria: Criteria) {
  if unshared.count < criteria.min_count {
    @rare_count += 1
    return
  }

  @marker_count += 1
  @consider(unshared, criteria.top)
}

fn merge_all(edit findings: [Finding], others: [Finding], top: Positive) {
  for variety, other in others {
    edit finding = findings[variety]
    finding.marker_count += other.marker_count
    finding.rare_count += other.rare_count
    for marker in other.shortlist { finding.consider(marker, top) }
  }
}

inline fn Finding.consider(edit self, marker: Marker, top: Positive) {
  if @cutoff is some(cutoff) and ranks_before(cutoff, marker) { return }
  @shortlist.push(marker)
  if @shortlist.size / 2 >= top {
    keep_best(edit @shortlist, top)
    @cutoff = @shortlist.last()
  }
}

fn keep_best(edit markers: List<Marker>, top: Positive) {
  parallel.sort_with(edit markers, (a, b) => ranks_before(a, b))
  markers.truncate(top)
}
