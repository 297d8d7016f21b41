part of dna

pub proof fn strands_mirror(strand: Strand, length: Length) {
  require strand <= mask(length)

  spec other = opposite(strand, length)
  claim opposite(other, length) == strand
  claim word_of(strand, length) == mask(length) - max(strand, other)
  claim word_of(other, length) == word_of(strand, length)

  prove reversed(strand) >> (64 - 2 * length) == mask(length) - other by bits
  prove ~strand & mask(length) == mask(length) - strand by bits
  prove reversed(other) >> (64 - 2 * length) == ~strand & mask(length) by bits
  prove ~other & mask(length) == reversed(strand) >> (64 - 2 * length) by bits
}

pub proof fn same_letters(one: u64, other: u64) {
  require every at in 0..32 { code_at(one, at) == code_at(other, at) }
  claim one == other by bits
}

pub proof fn letters_of_part(letters: u64, start: Int, size: Length) {
  require 0 <= start, start + size <= 32
  claim every at in 0..32 {
    code_at((letters >> (2 * start)) & mask(size), at)
      == if at < size { code_at(letters, start + at) } else { 0 }
  }
}

spec fn with_code(letters: u64, place: Int, code: u64) -> u64 {
  opaque

  require 0 <= place < 32, code < 4
  claim every at in 0..32 {
    code_at(result, at) == if at == place { code } else { code_at(letters, at) }
  }

  (letters & ~(u64(3) <<% (2 * place))) | (code <<% (2 * place))
}

proof fn one_more_code(letters: u64, place: Int, code: u64) {
  require 0 <= place < 32, code < 4, code_at(letters, place) == 0
  claim every at in 0..32 {
    code_at(letters | (code <<% (2 * place)), at)
      == if at == place { code } else { code_at(letters, at) }
  }
}
