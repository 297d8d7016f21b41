// Windows of DNA, packed at two bits a letter.

// The number of letters in a window. At most 32 fit in a Word.
pub type Length = Int where 1 <= it <= 32

// A window's letters, with A, C, G and T as 0 to 3, and the last letter in the lowest two bits. So
// words of one length compare as their letters do in the alphabet.
pub type Word = u64

// Says whether it's A, C, G, T or U. Lower case only marks repeats, and U is how RNA spells T.
pub inline fn is_known(letter: u8) -> Bool {
  upper = letter & 0xdf
  (upper == 'A') | ((upper & 0xfb) == 'C') | ((upper & 0xfe) == 'T')
}

// Returns the bits that a word of this length uses.
pub inline fn mask(length: Length) -> u64 { u64.max_value() >> (64 - 2 * length) }

// Returns 32 packed letters in the other order.
pub inline fn reversed(letters: u64) -> u64 {
  bytes = letters.swap_bytes()
  pairs = ((bytes >> 4) & 0x0f0f_0f0f_0f0f_0f0f) | ((bytes & 0x0f0f_0f0f_0f0f_0f0f) <<% 4)
  ((pairs >> 2) & 0x3333_3333_3333_3333) | ((pairs & 0x3333_3333_3333_3333) <<% 2)
}

pub fn spell(word: Word, length: Length) -> Text {
  var letters = ""
  for place in reverse 0..length { letters.push("ACGT"[Int((word >> (2 * place)) & 3)]) }
  letters
}
