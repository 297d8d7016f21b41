// Mixed letters, with which a consensus says that a plant has several. They're unknown letters, so
// the strings that they stand for rule nothing out.
import ./quality

// How many mixed letters the file with this name has.
pub data MixedCount { file: Text, count: Int }

// Has the bit that all letters share, at each mixed one's position in the alphabet.
const by_position: [u8; 32] = position_table()

fn position_table() -> [u8; 32] {
  var bits = [u8(0); 32]
  for letter in "RYSWKMBDHV".bytes { bits[Int(letter & 31)] = 0x40 }
  bits
}

spec fn is_mixed(letter: u8) -> Bool {
  letter is 'R' | 'Y' | 'S' | 'W' | 'K' | 'M' | 'B' | 'D' | 'H' | 'V'
    or letter is 'r' | 'y' | 's' | 'w' | 'k' | 'm' | 'b' | 'd' | 'h' | 'v'
}

// Counts a batch's mixed letters, whether or not they're marked as poorly read.
pub simd fn count(letters: [u8]) -> Int {
  claim result == quality.unmarked(letters).count(letter => is_mixed(letter))

  // Neither a letter's case nor its mark is in its low five bits, so shuffles can look it up.
  letters.count(letter => (by_position[Int(letter & 31)] & letter) != 0)
}
