import random

fn slots_with(markers: [Marker], owner: Owner) -> List<Slot> {
  markers.map(marker => Slot {
    word: marker.word,
    tally: u64((2 * marker.count + 1) * 65_536 + owner),
  })
}

test "a string needs the full support to be a marker, and mustn't be shared" {
  (rare, enough) = (Marker { word: 1, count: 2 }, Marker { word: 2, count: 3 })
  var sifting = Findings.new(2, Criteria { min_count: 3, top: 9 })
  sifting.add(slots_with([rare, enough], 1) + slots_with([rare, enough], shared_mark))
  found = sifting.into_list()
  expect found.map(finding => (finding.marker_count(), finding.rare_count())) == [(0, 0), (1, 1)]
  expect found.map(finding => finding.best(9)) == [[], [enough]]
}

test "a string whose count is zero is neither a marker nor a rare string" {
  // The longer list is counted a vector at a time.
  uncounted = List.filled_by(each(1, 100), i => Marker { word: Word(i), count: 0 })
  var all = Findings.new(1, Criteria { min_count: each(1, 3), top: 9 })
  all.add(slots_with(uncounted, 0))
  found = all.into_list()
  expect (found[0].marker_count(), found[0].rare_count(), found[0].best(9)) == (0, 0, [])
}

test "the best are those of a full sort, however they arrive" (
  seed: u32,
  counts: List<u8>,
  size: u8,
) {
  criteria = Criteria { min_count: 2, top: Int(seed % 5) + 1 }
  var markers = List.filled_by(counts.size, i => Marker { word: Word(i), count: counts[i] % 4 + 1 })
  var rng = random.new(seed), all = Findings.new(1, criteria)
  rng.shuffle(edit markers)
  groups = markers.chunks(Int(size % 20) + 1).map(group => slots_with(group, 0))
  for some_groups in groups.chunks(3) {
    var part = Findings.new(1, criteria)
    for slots in some_groups { part.add(slots) }
    all.join(part)
  }

  found = all.into_list()
  supported = markers.filter(marker => marker.count >= 2)
  ranked = supported.sorted_by(marker => (-marker.count, marker.word))
  expect found[0].marker_count() == supported.size
  expect found[0].rare_count() == markers.size - supported.size
  expect found[0].best(criteria.top) == ranked.first_items(criteria.top)
}

test "long stretches of one owner are counted as single slots would be" (seed: u32) {
  var rng = random.new(seed), slots = List<Slot>()
  for _ in 0..6 {
    variety = Owner(rng.below(3))
    for _ in 0..rng.below(120) {
      marker = Marker {
        word: Word(1024 * rng.below(1 << 20) + slots.size),
        count: rng.between(0, 5),
      }

      slots.append(slots_with([marker], if rng.below(4) == 0 { shared_mark } else { variety }))
    }
  }

  criteria = Criteria { min_count: rng.between(1, 6), top: rng.between(1, 4) }
  var all = Findings.new(3, criteria)
  all.add(slots)
  for variety, finding in all.into_list() {
    own = slots.filter(slot => Int(slot.owner()) == variety and slot.count() > 0)
    markers = own
      .filter(slot => slot.count() >= criteria.min_count)
      .map(slot => Marker { word: slot.word, count: slot.count() })
    ranked = markers.sorted_by(marker => (-marker.count, marker.word))
    expect (finding.marker_count(), finding.rare_count()) == (markers.size, own.size - markers.size)
    expect finding.best(criteria.top) == ranked.first_items(criteria.top)
  }
}

test "each of the most varieties that there can be has its own findings" {
  variety = each(0, 254, 255, 256, 32_767, 32_768, owners.max_varieties - 1)
  var all = Findings.new(owners.max_varieties, Criteria { min_count: 2, top: 1 }), part = copy all

  // Once the best has been found, the rest are counted a vector at a time.
  markers = List.filled_by(100, i => Marker { word: Word(i), count: if i < 70 { 2 } else { 1 } })
  part.add(slots_with(markers, Owner(variety)) + slots_with(markers, shared_mark))
  all.join(part)

  found = all.into_list()
  expect found.size == owners.max_varieties
  expect (found[variety].marker_count(), found[variety].rare_count()) == (70, 30)
  expect found[variety].best(1) == markers[..1]
  expect found.sum(finding => finding.marker_count() + finding.rare_count()) == 100
}
