// Windows of DNA, packed at two bits a letter.

// The number of letters in a window. At most 32 fit in a Word.
pub type Length = Int where 1 <= it <= 32

// A window's letters, with A, C, G and T as 0 to 3, and the last letter in the lowest two bits. So
// words of one length compare as their letters do in the alphabet.
pub type Word = u64

const unknown: u8 = 4
const codes: [u8; 256] = code_table()

// Lower case only marks repeats, and U is how RNA spells T.
table code_of(letter: u8) -> u8 {
  'A' or 'a'               => 0
  'C' or 'c'               => 1
  'G' or 'g'               => 2
  'T' or 't' or 'U' or 'u' => 3
  else                     => unknown
}

fn code_table() -> [u8; 256] {
  var by_letter = [unknown; 256]
  for letter in 0..256 { by_letter[letter] = code_of(u8(letter)) }
  by_letter
}

// Says the same as the table of codes, in a form that suits vectors.
pub inline fn is_known(letter: u8) -> Bool {
  upper = letter & 0xdf
  (upper == 'A') | ((upper & 0xfb) == 'C') | ((upper & 0xfe) == 'T')
}

// Returns the bits that a word of this length uses.
pub inline fn mask(length: Length) -> u64 { u64.max_value() >> (64 - 2 * length) }

// Returns 32 packed letters in the other order.
pub inline fn reversed(letters: u64) -> u64 {
  bytes = letters.swap_bytes()
  pairs = ((bytes >> 4) & 0x0f0f_0f0f_0f0f_0f0f) | ((bytes & 0x0f0f_0f0f_0f0f_0f0f) <<% 4)
  ((pairs >> 2) & 0x3333_3333_3333_3333) | ((pairs & 0x3333_3333_3333_3333) <<% 2)
}

// Visits each window that has no unknown letter, in order. A window is given as whichever of its
// two strands comes first in the alphabet, so it's the same word whichever strand was read.
pub inline fn each_window(letters: [u8], length: Length, visit: fn(Word)) {
  first_letter_shift = 2 * (length - 1)
  var forward: Word = 0, opposite: Word = 0, first_complete = length - 1
  for at, letter in letters {
    code = u64(codes[Int(letter)])
    if code == unknown {
      first_complete = at + length
      continue
    }

    // The opposite strand runs backward, and pairs A with T and C with G.
    forward = ((forward <<% 2) | code) & mask(length)
    opposite = (opposite >> 2) | ((code ^ 3) <<% first_letter_shift)
    if at >= first_complete { visit(min(forward, opposite)) }
  }
}

pub fn spell(word: Word, length: Length) -> Text {
  var letters = ""
  for place in reverse 0..length { letters.push("ACGT"[Int((word >> (2 * place)) & 3)]) }
  letters
}
