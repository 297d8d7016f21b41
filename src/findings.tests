import random
import ./owners

fn shard_with(markers: [Marker], variety: owners.Variety) -> Shard {
  var part = Shard.new(markers.size + 1)
  for marker in markers {
    part.add_all(List.filled(marker.count, marker.word), variety)
  }

  part
}

test "a string needs the full support to be a marker" {
  (rare, enough) = (Marker { word: 1, count: 2 }, Marker { word: 2, count: 3 })
  var found = none_yet(2)
  collect(edit found, [shard_with([rare, enough], 1)], Criteria { min_count: 3, top: 9 })
  expect found.map(finding => (finding.marker_count, finding.rare_count)) == [(0, 0), (1, 1)]
  expect found.map(finding => finding.best(9)) == [[], [enough]]
}

test "the best are those of a full sort, however they arrive" (
  seed: u32,
  counts: List<u8>,
  size: u8,
) {
  criteria = Criteria { min_count: 2, top: Int(seed % 5) + 1 }
  var markers = List.filled_by(counts.size, i => Marker { word: Word(i), count: counts[i] % 4 + 1 })
  var rng = random.new(seed), found = none_yet(1)
  rng.shuffle(edit markers)
  shards = markers.chunks(Int(size % 20) + 1).map(group => shard_with(group, 0))
  for some_shards in shards.chunks(3) { collect(edit found, some_shards, criteria) }

  supported = markers.filter(marker => marker.count >= 2)
  ranked = supported.sorted_by(marker => (-marker.count, marker.word))
  expect found[0].marker_count == supported.size
  expect found[0].rare_count == markers.size - supported.size
  expect found[0].best(criteria.top) == ranked.first_items(criteria.top)
}
