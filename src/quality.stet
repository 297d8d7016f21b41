// Which letters were poorly read. Letters are ASCII, so a batch marks those by their top bit, and
// to the cutter a marked letter is an unknown one.
import ./dna { Length }

// The ASCII code of a FASTQ quality character, less 33.
pub type Score = Int where 0 <= it <= 93

const poor_bit: u8 = 0x80

spec fn is_poor(character: u8, min_quality: Score) -> Bool { character - 33 < min_quality }

// Marks each letter whose score is below `min_quality`. `scores` has their quality characters.
pub inline fn mark(edit letters: [u8], scores: [u8], min_quality: Score) {
  require letters.size == scores.size

  // It hides just the windows that have a poorly read letter. The others spell what they did.
  claim every length: Length {
    every start in 0..=letters.size - length {
      dna.word_at(letters, start, length)
        == if any at in start..start + length { is_poor(scores[at], min_quality) } {
          none
        } else {
          dna.word_at(old letters, start, length)
        }
    }
  }

  // No letter is lost, so a hidden window can still rule a marker out.
  claim if not has_marks(old letters) { unmarked(letters) == old letters }

  lowest = u8('!' + min_quality)
  for at, edit letter in letters {
    letter |= if scores[at] < lowest { poor_bit } else { 0 }
  }
}

pub fn has_marks(letters: [u8]) -> Bool {
  claim result == (unmarked(letters) != letters)

  not letters.is_ascii()
}

// Returns the letters as they were before any was marked.
pub simd fn unmarked(letters: [u8]) -> List<u8> { letters.map(letter => letter & ~poor_bit) }
