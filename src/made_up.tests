// Makes up letters, for tests. It calls nothing of the program's.
import random

// A letter that's in the alphabet several times is drawn that much more often.
pub fn any_letters(edit rng: random.Rng, size: Int, alphabet: Str = "ACGT") -> Text {
  var letters = ""
  for _ in 0..size { letters.push(alphabet[rng.below(alphabet.size)]) }
  letters
}

// Returns letters as a real file may have them: in either case, with U for T, and a few unknown.
pub fn untidy_letters(edit rng: random.Rng, size: Int) -> Text {
  var letters = ""
  for _ in 0..size {
    letters.add(if rng.below(40) == 0 { "N" } else { any_letters(edit rng, 1, "ACGTacgtu") })
  }

  letters
}
