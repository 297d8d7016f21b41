fn unshared(shard: Shard) -> List<(Word, Variety, Int)> {
  var found = List<(Word, Variety, Int)>()
  shard.each_unshared((word, variety, count) => found.push((word, variety, count)))
  found.sorted()
}

// Works out the same from a list of every sighting.
fn plain_unshared(sightings: [(Word, Variety)]) -> List<(Word, Variety, Int)> {
  var found = Set<(Word, Variety, Int)>()
  for (word, variety) in sightings {
    if sightings.any(other => other.0 == word and other.1 != variety) { continue }
    found.add((word, variety, sightings.count(other => other.0 == word)))
  }

  found.keys().sorted()
}

// There are few words and varieties, so that they often meet.
fn sightings_of(choices: [(u8, u8)]) -> List<(Word, Variety)> {
  choices.map(((word, variety)) => (Word(word % 34), Variety(variety % 3)))
}

test "a word is shared for good once a second variety has it" {
  var shard = Shard.new(2)
  shard.add_all([0, 7, 7, u64.max_value()], 0)
  shard.add_all([7, 9], 65_534)
  shard.add_all([7, 0], 0)
  expect unshared(shard) == [(0, 0, 2), (9, 65_534, 1), (u64.max_value(), 0, 1)]
}

test "a count is exact past 16 bits" {
  count = each(65_535, 65_536, 131_073)
  var shard = Shard.new(1)
  shard.add_all(List.filled(count, Word(5)) + [6], 1)
  expect unshared(shard) == [(5, 1, count), (6, 1, 1)]
}

test "a search wraps around from the last bucket to the first" {
  var shard = Shard.new(4)
  crowd = List.filled_by(200, i => Word(i)).filter(word => home_bucket(word, 4) == 3)[..12].list()
  shard.add_all(crowd + crowd, 0)
  expect unshared(shard) == crowd.map(word => (word, Variety(0), 2))
}

test "it agrees with a list of every sighting" (choices: List<(u8, u8)>) {
  sightings = sightings_of(choices)
  var shard = Shard.new(8)
  for (word, variety) in sightings { shard.add_all([word], variety) }
  expect unshared(shard) == plain_unshared(sightings)
  expect shard.size == Set.of(sightings.map(sighting => sighting.0)).size
}
