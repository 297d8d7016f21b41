import random
import ./cutter { Cutter }
import ./made_up { any_letters, untidy_letters }
import ./model

// Returns them in alphabetical order, since a run may be taken from either strand.
fn spelled_windows(letters: [u8], length: Length) -> List<Text> {
  var cutting = Cutter.new(length), found = List<Text>()
  _ = cutting.cut(letters, 0, 0, u32.max_value(), (run, _) => {
    for word in run.windows(length)[..Int(run.size())] { found.push(spell(word, length)) }
  })

  found.sorted()
}

test "a window is spelled as the strand that's first in the alphabet" {
  expect spelled_windows("GATTC", 3) == ["AAT", "ATC", "GAA"]
  expect spelled_windows("ACGT", 4) == ["ACGT"]
  expect spelled_windows("ACG", 4).is_empty()
}

test "the longest window fills a word" {
  expect spelled_windows("G".repeat(32) + "T", 32) == ["A" + "C".repeat(31), "C".repeat(32)]
}

test "a window with any other byte is skipped" {
  byte = u8(each(0..256))
  expected = if "ACGTUacgtu".has(byte) { 5 } else { 2 }
  expect spelled_windows(['A', 'A', 'C', byte, 'A', 'A', 'G'], 3).size == expected
}

test "the windows are the model's, from either strand" (seed: u32, length: Length, size: u8) {
  var rng = random.new(seed)
  letters = untidy_letters(edit rng, size)
  expected = model.windows(letters, length).sorted()
  expect spelled_windows(letters, length) == expected

  opposite = model.opposite_strand(letters.upper_ascii().replace("U", "T"))
  expect spelled_windows(opposite, length) == expected
}

test "a marker is read as the word that its window is counted as" (seed: u32, length: Length) {
  var rng = random.new(seed)
  letters = any_letters(edit rng, length)
  word = read_word(letters) else panic("they're all capitals")
  expect [spell(word, length)] == spelled_windows(letters, length)
  expect read_word(model.opposite_strand(letters)) == word
}

test "a marker has from 1 to 32 of the capitals A, C, G and T" {
  expect read_word("") is none and read_word("A".repeat(33)) is none
  byte = u8(each(0..256))
  expect (read_word(['A', byte, 'C']) is not none) == "ACGT".has(byte)
}
