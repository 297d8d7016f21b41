import random
import ./owners { Owner }

fn slots_with(markers: [Marker], owner: Owner) -> List<Slot> {
  markers.map(marker => Slot { word: marker.word, tally: u64(marker.count * 65_536 + owner) })
}

test "a string needs the full support to be a marker, and mustn't be shared" {
  (rare, enough) = (Marker { word: 1, count: 2 }, Marker { word: 2, count: 3 })
  var sifting = Findings.new(2, Criteria { min_count: 3, top: 9 })
  sifting.add(slots_with([rare, enough], 1) + slots_with([rare, enough], owners.shared_mark))
  found = sifting.into_list()
  expect found.map(finding => (finding.marker_count(), finding.rare_count())) == [(0, 0), (1, 1)]
  expect found.map(finding => finding.best(9)) == [[], [enough]]
}

test "the best are those of a full sort, however they arrive" (
  seed: u32,
  counts: List<u8>,
  size: u8,
) {
  criteria = Criteria { min_count: 2, top: Int(seed % 5) + 1 }
  var markers = List.filled_by(counts.size, i => Marker { word: Word(i), count: counts[i] % 4 + 1 })
  var rng = random.new(seed), all = Findings.new(1, criteria)
  rng.shuffle(edit markers)
  groups = markers.chunks(Int(size % 20) + 1).map(group => slots_with(group, 0))
  for some_groups in groups.chunks(3) {
    var part = Findings.new(1, criteria)
    for slots in some_groups { part.add(slots) }
    all.join(part)
  }

  found = all.into_list()
  supported = markers.filter(marker => marker.count >= 2)
  ranked = supported.sorted_by(marker => (-marker.count, marker.word))
  expect found[0].marker_count() == supported.size
  expect found[0].rare_count() == markers.size - supported.size
  expect found[0].best(criteria.top) == ranked.first_items(criteria.top)
}
