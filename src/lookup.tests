import random
import ./dna { Length }
import ./made_up { untidy_letters }
import ./model

// Returns each pass's index for a list of these words, whose varieties are their positions.
fn passes(words: [Word], capacity: Capacity) -> List<Index> {
  var indexes = List<Index>(), span = spans.whole
  loop {
    var selection = Selection.new(span, capacity, words.size)
    for variety, word in words { selection.add(word, u64(variety)) }

    index = Index.new(selection)
    indexes.push(index)
    span = index.span.following(index.entries.size, capacity) else return indexes
  }
}

test "each marker is in just one pass, and no pass has too many" (seed: u32, count: u8) {
  var rng = random.new(seed), words = List.filled_by(400, word => Word(word))
  rng.shuffle(edit words)
  capacity = each(2, 3, 50, 1000)
  indexes = passes(words[..count], capacity)
  expect indexes.all(index => index.entries.size <= capacity)
  expect count > capacity or indexes.size == 1
  for variety, word in words {
    found = indexes.filter_map(index => index.entries[Int(try index.find(hash(word)))].variety)
    expect found == if variety < count { [u64(variety)] } else { List<u64>() }
  }
}

test "a marker that comes again is noticed, and is the same one with any capacity" {
  words = List.filled_by(40, word => Word(word)) + List.filled(each(1, 2, 9), Word(7)) + [21]
  expect passes(words, each(2, 3, 8, 100)) fails Repeated { hash: min(hash(7), hash(21)) }
}

test "the least memory holds two markers" {
  expect (capacity_of(64), capacity_of(95), capacity_of(96)) == (2, 2, 3)
  expect capacity_of(1 << 50) == Position.max_value()
}

test "a marker is hit once for each window that has it" (seed: u32, length: Length, size: u8) {
  var rng = random.new(seed), letters = untidy_letters(edit rng, size)
  letters.add(model.opposite_strand(letters[..size / 2].upper_ascii()))
  windows = model.windows(letters, length)
  markers = Set.of(windows).keys().filter(_ => rng.below(2) == 0)
  words = markers.map(marker => dna.read_word(marker) else panic("a window is in capitals"))
  var cutting = Cutter.new(length), found = List<Text>()
  for index in passes(words, 100) {
    var hits = List<Position>()
    index.find_all(letters, edit cutting, edit hits)
    for hit in hits { found.push(markers[Int(index.entries[Int(hit)].variety)]) }
  }

  expect found.sorted() == windows.filter(window => markers.has(window)).sorted()
}
