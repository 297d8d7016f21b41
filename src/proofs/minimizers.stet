part of minimizers

proof fn complement(word: Word, length: Length) {
  claim if word <= dna.mask(length) { ~word & dna.mask(length) == dna.mask(length) - word } by bits
}

proof fn opposite_is_no_higher(window: Strand, length: Length) {
  claim minimizer_of(dna.opposite(window, length), length) | 1 <= minimizer_of(window, length) | 1

  (other, width) = (dna.opposite(window, length), seeds_in_window(length))
  prove every at in 0..width {
    lowest_rank(other, width, length) | 1 <= seed_rank(seed_at(window, at, length), length) | 1
  } by {
    seeds_mirror(window, at, length)
    ranks_mirror(seed_at(window, at, length), length)
  }
}

proof fn seeds_mirror(window: Strand, at: Int, length: Length) {
  require 0 <= at < seeds_in_window(length)
  claim seed_at(dna.opposite(window, length), seeds_in_window(length) - 1 - at, length)
    == dna.opposite(seed_at(window, at, length), seed_size(length))

  (other, size, mirror) =
    (dna.opposite(window, length), seed_size(length), seeds_in_window(length) - 1 - at)
  dna.opposite_pairs_letters(window, length)
  dna.opposite_pairs_letters(seed_at(window, at, length), size)
  dna.letters_of_part(window, at, size)
  dna.letters_of_part(other, mirror, size)
  dna.same_letters(seed_at(other, mirror, length), dna.opposite(seed_at(window, at, length), size))
}

proof fn ranks_mirror(seed: Strand, length: Length) {
  require seed <= dna.mask(seed_size(length))
  claim seed_rank(dna.opposite(seed, seed_size(length)), length) | 1 == seed_rank(seed, length) | 1

  size = seed_size(length)
  dna.strands_mirror(seed, size)
  rank_ignores_order(
    u32.wrap(~dna.opposite(seed, size) & dna.mask(size)),
    u32.wrap(~seed & dna.mask(size)),
  )
}

proof fn rank_ignores_order(one: u32, other: u32) {
  claim rank(one, other) | 1 == rank(other, one) | 1

  product = min(one, other) *% rank_multiplier
  offsets_differ_in_last_bit(product)
}

proof fn offsets_differ_in_last_bit(even: u32) {
  require even % 2 == 0
  claim (even +% rank_offset) | 1 == (even +% (rank_offset | 1)) | 1
}

proof fn mirrored_has_seeds(letters: u32, next: u32, at: Int, size: SeedSize) {
  require 0 <= at < 16

  spec halves = mirrored(letters, next, 2 * size)
  spec seed = (joined(letters, next) >> (2 * at)) & dna.mask(size)
  claim ((halves.0 <<% (2 * at)) | (halves.1 >> 1 >> (31 - 2 * at))) & u32((1 << (2 * size)) - 1)
    == u32.wrap(~dna.opposite(seed, size) & dna.mask(size)) by bits
}

proof fn second_half_has_seeds(first: u32, second: u32, at: Int, length: Length) {
  require 0 <= at < 16
  claim seed_at(joined(second, 0), at, length) == seed_at(joined(first, second), 16 + at, length)
}

proof fn first_window_gives_key(run: Run, length: Length) {
  claim key_of(lowest_rank(run.low, seeds_in_window(length), length))
    == word_key(run.word(0, length), length)

  window = run.strand(0, length)
  prove every at in 0..seeds_in_window(length) {
    seed_at(run.low, at, length) == seed_at(window, at, length)
  }

  prove lowest_rank(run.low, seeds_in_window(length), length) == minimizer_of(window, length)
  key_ignores_the_strand(window, length)
}
