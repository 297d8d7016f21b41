import random
import ./dna { Word }
import ./made_up { any_letters }
import ./plain

// Returns the windows of the runs whose keys are from `first` to `last`, each with its key.
fn windows(letters: [u8], length: Length, first: Key, last: Key) -> List<(Word, Key)> {
  var cutting = Cutter.new(length), found = List<(Word, Key)>()
  _ = cutting.cut(letters, 7, first, last, (run, key) => {
    expect (run.count(), run.owner()) == (1, 7)
    for word in run.windows(length)[..Int(run.size())] { found.push((word, key)) }
  })

  found.sorted()
}

// Works out each window's key by itself, from its letters.
fn plain_windows(letters: [u8], length: Length) -> List<(Word, Key)> {
  var found = List<(Word, Key)>()
  plain.each_window(letters, length, word => {
    var lowest = Rank.max_value()
    plain.each_window(dna.spell(word, length), minimizers.seed_size(length), seed => {
      lowest = min(lowest, minimizers.rank(u32(seed), u32.max_value()))
    })

    found.push((word, key_of(lowest)))
  })

  found.sorted()
}

// Some of the letters repeat the last few, so that minimizers tie.
fn repetitive_letters(seed: u32, size: Int) -> List<u8> {
  var rng = random.new(seed), letters = List<u8>()
  while letters.size < size {
    match rng.below(200) {
      0 => letters.push(u8(rng.below(256)))
      1 => letters.append(letters.last_items(rng.between(1, 9)).repeat(rng.below(30)))
      else => letters.push("ACGTUacgtu"[rng.below(10)])
    }
  }

  letters.truncate(size)
  letters
}

test "the runs have each window once, with its own key" (seed: u32, length: Length, size: u8) {
  letters = repetitive_letters(seed, 3 * Int(size))
  expect windows(letters, length, 0, Key.max_value()) == plain_windows(letters, length)
}

test "only the keys that were asked for are cut" (seed: u32, length: Length) {
  letters = repetitive_letters(seed, 300)
  all = plain_windows(letters, length)
  (a, b) = (all.first() else return, all.last() else return)
  (first, last) = (min(a.1, b.1), max(a.1, b.1))
  expect windows(letters, length, first, last) == all.filter(found => first <= found.1 <= last)
}

test "each window is cut once, wherever the blocks meet" {
  length = each(1, 13, 31, 32)
  size = each(block_windows + length - 1, block_windows + length, 2 * block_letters)
  letters = each(repetitive_letters(1, size), List.filled(size, u8('T')))
  expect windows(letters, length, 0, Key.max_value()) == plain_windows(letters, length)
}

test "the other strand gives the same runs" {
  var cutting = Cutter.new(31), found = [List<Run>(), List<Run>()], rng = random.new(1)
  letters = any_letters(edit rng, 500).into_bytes()
  opposite = letters.reversed().map(letter => "TGCA"["ACGT".bytes.find_or_end(letter)])
  _ = cutting.cut(letters, 0, 0, Key.max_value(), (run, _) => found[0].push(run))
  _ = cutting.cut(opposite, 0, 0, Key.max_value(), (run, _) => found[1].push(run))
  expect found[0] == found[1].reversed()
  expect found[0].size < letters.size / 8
}

test "a run's key can be found again from its letters" (seed: u32, length: Length) {
  var cutting = Cutter.new(length), found = List<Run>(), keys = List<Key>(), again: List<Key> = [9]
  _ = cutting.cut(repetitive_letters(seed, 400), 65_534, 0, Key.max_value(), (run, key) => {
    found.push(run)
    keys.push(key)
  })

  minimizers.find_keys(found, length, edit again)
  expect again == keys
}
