// Windows of DNA, packed at two bits a letter.
part proofs/dna

// The number of letters in a window. At most 32 fit in a Word.
pub type Length = Int where 1 <= it <= 32

// A window's letters, with A, C, G and T as 0 to 3, and the last letter in the lowest two bits. So
// words of one length compare as their letters do in the alphabet.
pub type Word = u64

// Says whether it's A, C, G, T or U. Lower case only marks repeats, and U is how RNA spells T.
pub inline fn is_known(letter: u8) -> Bool {
  claim result == (letter is 'A' | 'C' | 'G' | 'T' | 'U' | 'a' | 'c' | 'g' | 't' | 'u')

  upper = letter & 0xdf
  (upper == 'A') | ((upper & 0xfb) == 'C') | ((upper & 0xfe) == 'T')
}

// Says whether any window has only known letters.
pub fn has_window(letters: [u8], length: Length) -> Bool {
  claim result == any start in 0..letters.size { word_at(letters, start, length) is not none }

  // Looking from a window's end skips through a long gap a window at a time.
  var start = 0
  while start + length <= letters.size {
    window = letters[start..start + length]
    unknown = window.find_last_where(letter => not is_known(letter)) else return true
    start += unknown + 1
  }

  false
}

// Returns the bits that a word of this length uses.
pub inline fn mask(length: Length) -> u64 { u64.max_value() >> (64 - 2 * length) }

// Returns 32 packed letters in the other order.
pub inline fn reversed(letters: u64) -> u64 {
  bytes = letters.swap_bytes()
  pairs = ((bytes >> 4) & 0x0f0f_0f0f_0f0f_0f0f) | ((bytes & 0x0f0f_0f0f_0f0f_0f0f) <<% 4)
  ((pairs >> 2) & 0x3333_3333_3333_3333) | ((pairs & 0x3333_3333_3333_3333) <<% 2)
}

pub fn spell(word: Word, length: Length) -> Text {
  claim result.size == length
  claim every i in 0..length { result[i] == "ACGT"[Int(code_at(word, length - 1 - i))] }

  var letters = ""
  for place in reverse 0..length { letters.push("ACGT"[Int((word >> (2 * place)) & 3)]) }
  letters
}

const capitals = ascii_set("ACGT")

// Returns the word for a marker that's spelled in capitals, on either strand.
pub fn read_word(letters: [u8]) -> Word? {
  claim (result is not none)
    == (1 <= letters.size <= 32 and every letter in letters { letter is 'A' | 'C' | 'G' | 'T' })

  // It's the word that the same letters are counted as in a sequence.
  claim if result is some(word) { word_at(letters, 0, letters.size) == word }

  length = try Length.of(letters.size)
  if letters.skip(0, capitals) < length { return none }

  var strand: Strand = 0
  for at, letter in letters {
    invariant every place in 0..32 {
      code_at(strand, place) == if place < at { code_of(letters[place]) } else { 0 }
    }

    code = u64(((letter >> 1) ^ (letter >> 2)) & 3)
    proof one_more_code(strand, at, code)
    strand |= code <<% (2 * at)
  }

  proof same_letters(strand, strand_of(letters.map(letter => code_of(letter))))

  min(reversed(strand) >> (64 - 2 * length), ~strand & mask(length))
}

// A window's letters as they were read, with the first in the lowest two bits.
pub type Strand = u64

// The letter that's `at` places from the lowest bits.
pub spec fn code_at(letters: u64, at: Int) -> u64 {
  opaque

  require 0 <= at < 32
  claim result < 4

  (letters >> (2 * at)) & 3
}

// A known letter's position in ACGT. An unknown one has a code too, which means nothing.
pub spec fn code_of(letter: u8) -> u64 {
  opaque

  claim result < 4
  claim if letter is 'A' | 'a' { result == 0 }
  claim if letter is 'C' | 'c' { result == 1 }
  claim if letter is 'G' | 'g' { result == 2 }
  claim if letter is 'T' | 't' | 'U' | 'u' { result == 3 }

  u64(((letter >> 1) ^ (letter >> 2)) & 3)
}

pub spec fn strand_of(codes: [u64]) -> Strand {
  opaque

  require codes.size <= 32, every code in codes { code < 4 }
  claim every at in 0..32 {
    code_at(result, at) == if at < codes.size { codes[at] } else { 0 }
  }

  last = codes.last() else return 0
  with_code(strand_of(codes[..codes.size - 1]), codes.size - 1, last)
}

pub spec fn opposite(strand: Strand, length: Length) -> Strand {
  ~reversed(strand) >> (64 - 2 * length)
}

// The word that a window is counted as.
pub spec fn word_of(strand: Strand, length: Length) -> Word {
  min(reversed(strand) >> (64 - 2 * length), ~strand & mask(length))
}

// The word of the window that begins at this letter, if it's whole and has no unknown letter.
pub spec fn word_at(letters: [u8], start: Int, length: Length) -> Word? {
  opaque

  if start < 0 or start + length > letters.size { return none }
  if any at in start..start + length { not is_known(letters[at]) } { return none }
  word_of(strand_of(letters[start..start + length].map(letter => code_of(letter))), length)
}

// How many of the first `end` windows are this word.
pub spec fn times_in(letters: [u8], end: Int, word: Word, length: Length) -> Int {
  range_list(0, end).count(start => word_at(letters, start, length) == word)
}

// The opposite strand runs backward, and pairs A with T and C with G.
pub proof fn opposite_pairs_letters(strand: Strand, length: Length) {
  claim every at in 0..32 {
    code_at(opposite(strand, length), at)
      == if at < length { 3 - code_at(strand, length - 1 - at) } else { 0 }
  }
}

// Two windows are the same word exactly when they're equal, or on opposite strands.
pub proof fn word_ignores_only_the_strand(one: Strand, other: Strand, length: Length) {
  require one <= mask(length), other <= mask(length)
  claim (word_of(one, length) == word_of(other, length))
    == (one == other or one == opposite(other, length))

  strands_mirror(one, length)
  strands_mirror(other, length)
}

// A marker is spelled as a window that was read, or as its opposite strand.
pub proof fn word_spells_a_strand(strand: Strand, length: Length) {
  spec word = word_of(strand, length)
  claim (every at in 0..length { code_at(word, length - 1 - at) == code_at(strand, at) })
    or every at in 0..length {
      code_at(word, length - 1 - at) == code_at(opposite(strand, length), at)
    }

  opposite_pairs_letters(strand, length)
  prove every at in 0..length {
    code_at(reversed(strand) >> (64 - 2 * length), length - 1 - at) == code_at(strand, at)
  }

  prove every at in 0..length {
    code_at(~strand & mask(length), at) == 3 - code_at(strand, at)
  }
}
