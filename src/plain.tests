// The plain way to pack windows, a letter at a time, which the cutter is compared with.
import ./dna { Length, Word, mask }

const unknown: u8 = 4
const codes: [u8; 256] = code_table()

table code_of(letter: u8) -> u8 {
  'A' or 'a'               => 0
  'C' or 'c'               => 1
  'G' or 'g'               => 2
  'T' or 't' or 'U' or 'u' => 3
  else                     => unknown
}

fn code_table() -> [u8; 256] {
  var by_letter = [unknown; 256]
  for letter in 0..256 { by_letter[letter] = code_of(u8(letter)) }
  by_letter
}

// Visits each window that has no unknown letter, in order. A window is given as whichever of its
// two strands comes first in the alphabet, so it's the same word whichever strand was read.
pub fn each_window(letters: [u8], length: Length, visit: fn(Word)) {
  first_letter_shift = 2 * (length - 1)
  var forward: Word = 0, opposite: Word = 0, first_complete = length - 1
  for at, letter in letters {
    code = u64(codes[Int(letter)])
    if code == unknown {
      first_complete = at + length
      continue
    }

    // The opposite strand runs backward, and pairs A with T and C with G.
    forward = ((forward <<% 2) | code) & mask(length)
    opposite = (opposite >> 2) | ((code ^ 3) <<% first_letter_shift)
    if at >= first_complete { visit(min(forward, opposite)) }
  }
}
