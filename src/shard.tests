import random

fn unshared(shard: Shard) -> List<(Word, Variety, Int)> {
  var found = List<(Word, Variety, Int)>()
  shard.each_unshared((word, variety, count) => found.push((word, variety, count)))
  found.sorted()
}

// Works out the same from a list of every sighting.
fn plain_unshared(sightings: [(Word, Variety)]) -> List<(Word, Variety, Int)> {
  var found = Set<(Word, Variety, Int)>()
  for (word, variety) in sightings {
    if sightings.any(other => other.0 == word and other.1 != variety) { continue }
    found.add((word, variety, sightings.count(other => other.0 == word)))
  }

  found.keys().sorted()
}

test "a word is shared for good once a second variety has it" {
  var shard = Shard.new(2)
  shard.add_all([0, 7, 7, u64.max_value()], 0)
  shard.add_all([7, 9], 65_534)
  shard.add_all([7, 0], 0)
  expect unshared(shard) == [(0, 0, 2), (9, 65_534, 1), (u64.max_value(), 0, 1)]
}

test "a count is exact past 16 bits" {
  count = each(65_535, 65_536, 131_073)
  var shard = Shard.new(1)
  shard.add_all(List.filled(count, Word(5)) + [6], 1)
  expect unshared(shard) == [(5, 1, count), (6, 1, 1)]
}

test "a search wraps around from the last bucket to the first" {
  var shard = Shard.new(4)
  crowd = List.filled_by(200, i => Word(i)).filter(word => home_bucket(word, 4) == 3)[..12].list()
  shard.add_all(crowd + crowd, 0)
  expect unshared(shard) == crowd.map(word => (word, Variety(0), 2))
}

test "it has every sighting in its span, however often it has been full" (seed: u32) {
  var rng = random.new(seed), shard = Shard.new(rng.between(1, 12))

  // There are few words and varieties, so that they often meet.
  word_count = rng.between(1, 150)
  sightings = List.filled_by(200, _ => (Word(rng.below(word_count)), Variety(rng.below(9) / 7)))
  for (word, variety) in sightings { shard.add_all([word], variety) }

  in_span = sightings.filter(sighting => hash(sighting.0) <= shard.span.last)
  expect unshared(shard) == plain_unshared(in_span)
  expect shard.size == Set.of(in_span.map(sighting => sighting.0)).size
  expect word_count >= shard.capacity() or shard.span == spans.whole
}

test "a large count survives narrowing, and doesn't outlive its pass" {
  (low, high) = if hash(1) < hash(2) { (Word(1), Word(2)) } else { (Word(2), Word(1)) }
  var shard = Shard.new(1)
  shard.add_all([low, high].repeat(70_000), 0)
  shard.narrow_to(hash(low))
  expect unshared(shard) == [(low, 0, 70_000)]

  shard.reset(spans.whole)
  shard.add_all([low, high], 1)
  expect unshared(shard) == [(1, 1, 1), (2, 1, 1)]
}
