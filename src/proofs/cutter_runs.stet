// Why the cutter's stages, put together, give runs that have just the windows of the letters.
part of cutter

spec fn Cutter.cuts(self, count: Int) -> [Cut] {
  opaque

  require 0 <= count <= block_windows
  claim result.size == count and every i in 0..count { result[i] == @cut_at(i) }

  if count == 0 { [] } else { @cuts(count - 1) + [@cut_at(count - 1)] }
}

spec fn loaded(packed: Packed, byte: Int) -> Run {
  opaque

  if not (0 <= byte <= packed.size - 16) { return Run {} }
  Run { low: packed.load_le64(byte), high: packed.load_le64(byte + 8) }
}

spec fn run_from(
  packed: Packed,
  start: u16,
  size: RunSize,
  variety: Variety,
  length: Length,
) -> Run {
  opaque

  letters = loaded(packed, start / 4)
  Run.sighting(letters.low, letters.high, start % 4, size, length, variety)
}

spec fn Piece.cut(self, minimizer: Rank, packed: Packed, variety: Variety, length: Length) -> Cut {
  Cut {
    run: run_from(packed, @packed_start(minimizer, length), @size, variety, length),
    key: key_of(minimizer),
  }
}

spec fn word_in(packed: Packed, at: Int, length: Length) -> Word {
  opaque

  dna.word_of(strand_in(packed, at, length), length)
}

spec fn minimizer_in(packed: Packed, at: Int, length: Length) -> Rank {
  opaque

  minimizers.minimizer_of(strand_in(packed, at, length), length)
}

spec fn key_in(packed: Packed, at: Int, length: Length) -> Key {
  minimizers.word_key(word_in(packed, at, length), length)
}

spec fn is_mirrored(packed: Packed) -> Bool {
  opaque

  every at in 0..block_letters {
    code_in(packed, 2 * block_letters - 1 - at) == 3 - code_in(packed, at)
  }
}

spec fn has_letters(packed: Packed, unknown: Bitmap, block: [u8]) -> Bool {
  opaque

  is_mirrored(packed)
    and (every at, letter in block { code_in(packed, at) == dna.code_of(letter) })
    and every at in 0..block_letters {
      is_set(unknown, at) == (at >= block.size or not dna.is_known(block[at]))
    }
}

proof fn padding_is_unknown(packed: Packed, unknown: Bitmap, block: [u8], padded: [u8]) {
  require is_packed(packed, padded, block_letters), block.size <= block_letters
  require every at in 0..block_letters { is_set(unknown, at) == not dna.is_known(padded[at]) }
  require every at in 0..block_letters {
    padded[at] == if at < block.size { block[at] } else { 'N' }
  }

  claim has_letters(packed, unknown, block)

  prove every at in 0..block_letters {
    code_in(packed, at) == dna.code_of(padded[at])
      and code_in(packed, 2 * block_letters - 1 - at) == 3 - code_in(packed, at)
  } by {
    packed_letter(packed, padded, at)
  }
}

spec fn has_words(packed: Packed, unknown: Bitmap, block: [u8], length: Length) -> Bool {
  opaque

  is_mirrored(packed) and every at in 0..block_windows {
    if is_set(unknown, at) {
      dna.word_at(block, at, length) is none
    } else {
      dna.word_at(block, at, length) == word_in(packed, at, length)
    }
  }
}

proof fn known_windows_are_words(
  packed: Packed,
  unknown_letters: Bitmap,
  unknown: Bitmap,
  block: [u8],
  length: Length,
) {
  require has_letters(packed, unknown_letters, block)
  require every at in 0..block_windows {
    is_set(unknown, at) == any_set(unknown_letters, at, length)
  }

  claim has_words(packed, unknown, block, length)

  prove every at in 0..block_windows {
    if is_set(unknown, at) {
      dna.word_at(block, at, length) is none
    } else {
      dna.word_at(block, at, length) == word_in(packed, at, length)
    }
  } by {
    known_window_is_word(packed, unknown_letters, block, at, length)
  }
}

proof fn known_window_is_word(
  packed: Packed,
  unknown: Bitmap,
  block: [u8],
  at: Int,
  length: Length,
) {
  require has_letters(packed, unknown, block), 0 <= at < block_windows
  claim if any_set(unknown, at, length) {
    dna.word_at(block, at, length) is none
  } else {
    dna.word_at(block, at, length) == word_in(packed, at, length)
  }

  if not any_set(unknown, at, length) {
    prove not is_set(unknown, at + length - 1)
    dna.same_letters(
      strand_in(packed, at, length),
      dna.strand_of(block[at..at + length].map(letter => dna.code_of(letter))),
    )
  }
}

spec fn have_minimizers(rows: [Row], packed: Packed, length: Length) -> Bool {
  opaque

  rows.size == row_count and every at in 0..block_windows {
    rows[at % stretch][at / stretch] == minimizer_in(packed, at, length)
      and rows[at % stretch + 1][at / stretch] == minimizer_in(packed, at + 1, length)
  }
}

proof fn least_ranks_are_minimizers(rows: [Row], ranks: [Row], packed: Packed, length: Length) {
  require rows.size == row_count,
    have_ranks(ranks, packed, length, steps),
    have_least(rows, ranks, seeds_in_window(length), stretch + 1)
  claim have_minimizers(rows, packed, length)

  prove every at in 0..block_windows {
    rows[at % stretch][at / stretch] == minimizer_in(packed, at, length)
      and rows[at % stretch + 1][at / stretch] == minimizer_in(packed, at + 1, length)
  } by {
    least_is_lowest(ranks, packed, at / stretch, at % stretch, seeds_in_window(length), length)
    least_is_lowest(ranks, packed, at / stretch, at % stretch + 1, seeds_in_window(length), length)
  }
}

proof fn least_is_lowest(
  ranks: [Row],
  packed: Packed,
  lane: Int,
  row: Int,
  count: Int,
  length: Length,
) {
  require have_ranks(ranks, packed, length, steps),
    0 <= lane < lanes,
    0 <= row <= stretch,
    0 <= count <= seeds_in_window(length)

  spec window = strand_in(packed, lane * stretch + row, length)
  claim least(ranks, lane, row, row + count) == minimizers.lowest_rank(window, count, length)

  if count > 0 {
    (seed, size) = (count - 1, minimizers.seed_size(length))
    least_is_lowest(ranks, packed, lane, row, seed, length)
    dna.letters_of_part(window, seed, size)
    dna.same_letters(
      minimizers.seed_at(window, seed, length),
      strand_in(packed, lane * stretch + row + seed, size),
    )
    prove ranks[row + seed][lane] == rank_in(packed, lane * stretch + row + seed, length)
  }
}

proof fn strand_fits(packed: Packed, at: Int, length: Length) {
  claim strand_in(packed, at, length) <= dna.mask(length)

  window = strand_in(packed, at, length)
  dna.same_letters(window, window & dna.mask(length))
}

proof fn minimizer_gives_key(packed: Packed, at: Int, length: Length) {
  claim key_of(minimizer_in(packed, at, length)) == key_in(packed, at, length)

  strand_fits(packed, at, length)
  minimizers.key_ignores_the_strand(strand_in(packed, at, length), length)
}

spec fn is_good(
  packed: Packed,
  unknown: Bitmap,
  at: Int,
  first: Key,
  last: Key,
  length: Length,
) -> Bool {
  not is_set(unknown, at) and first <= key_in(packed, at, length) <= last
}

// The pieces have each good window once, and each has its minimizer's key throughout.
spec fn is_cover(
  pieces: [Piece],
  lowest: [Rank],
  packed: Packed,
  unknown: Bitmap,
  first: Key,
  last: Key,
  length: Length,
) -> Bool {
  opaque

  pieces.size <= lowest.size
    and (every i, piece in pieces { piece.has_key(key_of(lowest[i]), packed, length) })
    and every at in 0..block_windows {
      times_cut(pieces, at) == Int(is_good(packed, unknown, at, first, last, length))
    }
}

spec fn Piece.has_key(self, key: Key, packed: Packed, length: Length) -> Bool {
  runs.fits(@size, length)
    and @start + @size <= block_windows
    and every at in Int(@start)..@start + @size { key_in(packed, at, length) == key }
}

// A window that isn't an end is like the next.
spec fn Cutter.joins_only_likes(self) -> Bool {
  every at in 0..block_windows {
    is_set(@ends, at)
      or (key_in(@packed, at, @length) == key_in(@packed, at + 1, @length)
        and not is_set(@unknown, at)
        and not is_set(@unknown, at + 1))
  }
}

proof fn likeness_lasts(cutting: Cutter, start: Int, at: Int) {
  require cutting.joins_only_likes(),
    0 <= start <= at < block_windows,
    every i in start..at { not is_set(cutting.ends, i) }
  claim key_in(cutting.packed, at, cutting.length) == key_in(cutting.packed, start, cutting.length)
  claim is_set(cutting.unknown, at) == is_set(cutting.unknown, start)

  if start < at { likeness_lasts(cutting, start, at - 1) }
}

proof fn pieces_cover(cutting: Cutter, starts: [u16], changes: Bitmap, first: Key, last: Key) {
  spec (length, rows, packed, unknown, wanted, ends, keys, pieces) = (
    cutting.length,
    cutting.rows,
    cutting.packed,
    cutting.unknown,
    cutting.wanted,
    cutting.ends,
    cutting.keys,
    cutting.pieces,
  )

  require first <= last, have_minimizers(rows, packed, length)
  require every at in 0..block_windows {
    is_flagged(wanted, changes, at, rows, first, last - first)
  }

  require every at in 0..block_windows {
    is_set(ends, at) == (is_end(changes, unknown, at) or at == block_windows - 1)
  }

  require are_starts(starts, changes, unknown, wanted, block_windows)
  require are_measured(pieces, cutting.starts, cutting.sizes, keys, rows)
  require every piece in pieces {
    piece.is_unbroken(ends) and piece.size <= seeds_in_window(length)
  }

  require every at in 0..block_windows { times_cut(pieces, at) == leading_to(starts, ends, at) }

  claim is_cover(pieces, keys, packed, unknown, first, last, length)

  prove every at in 0..block_windows {
    is_set(wanted, at) == (first <= key_in(packed, at, length) <= last)
      and (is_set(changes, at) or key_in(packed, at, length) == key_in(packed, at + 1, length))
  } by {
    flags_follow_keys(cutting, changes, at, first, last)
  }

  prove every at in 0..block_windows {
    times_cut(pieces, at) == Int(is_good(packed, unknown, at, first, last, length))
  } by {
    likeness_lasts(cutting, origin(ends, at), at)
    only_first_starts(starts, changes, unknown, wanted, origin(ends, at), at)
  }

  prove every i, piece in pieces { piece.has_key(key_of(keys[i]), packed, length) } by {
    prove every at in Int(piece.start)..piece.start + piece.size {
      key_in(packed, at, length) == key_in(packed, piece.start, length)
    } by {
      likeness_lasts(cutting, piece.start, at)
    }
  }
}

proof fn flags_follow_keys(cutting: Cutter, changes: Bitmap, at: Int, first: Key, last: Key) {
  spec (length, rows, packed, wanted) =
    (cutting.length, cutting.rows, cutting.packed, cutting.wanted)

  require first <= last,
    0 <= at < block_windows,
    have_minimizers(rows, packed, length),
    is_flagged(wanted, changes, at, rows, first, last - first)

  claim key_of(rows[at % stretch][at / stretch]) == key_in(packed, at, length)
  claim is_set(wanted, at) == (first <= key_in(packed, at, length) <= last)
  claim is_set(changes, at) or key_in(packed, at, length) == key_in(packed, at + 1, length)

  minimizer_gives_key(packed, at, length)
}

proof fn only_first_starts(
  starts: [u16],
  changes: Bitmap,
  unknown: Bitmap,
  wanted: Bitmap,
  first: Int,
  last: Int,
) {
  require are_starts(starts, changes, unknown, wanted, block_windows),
    0 <= first <= last < block_windows
  require every at in first..last { not is_end(changes, unknown, at) }
  claim starts.count(start => first <= start <= last)
    == Int(is_start(changes, unknown, wanted, first))

  prove starts.count_of(u16(last)) == Int(is_start(changes, unknown, wanted, last))

  if first < last {
    only_first_starts(starts, changes, unknown, wanted, first, last - 1)
  }
}

proof fn run_has_windows(
  packed: Packed,
  start: u16,
  size: RunSize,
  variety: Variety,
  length: Length,
) {
  require runs.fits(size, length), start < 2 * block_letters

  spec run = run_from(packed, start, size, variety, length)
  claim run.size() == size and run.count() == 1 and run.owner() == variety
  claim every at in 0..size { run.word(at, length) == word_in(packed, start + at, length) }

  prove every at in 0..size {
    run.strand(at, length) == strand_in(packed, start + at, length)
  } by {
    loaded_window(packed, start / 4, start % 4 + at, length)
  }
}

proof fn loaded_window(packed: Packed, byte: Int, at: Int, length: Length) {
  require 0 <= byte <= packed.size - 16, 0 <= at < 32
  claim loaded(packed, byte).strand(at, length) == strand_in(packed, 4 * byte + at, length)

  loaded_letters(packed, byte)
  loaded_letters(packed, byte + 8)
  runs.letters_of_window(loaded(packed, byte), at, length)
  dna.same_letters(
    loaded(packed, byte).strand(at, length),
    strand_in(packed, 4 * byte + at, length),
  )
}

proof fn mirror_has_same_word(packed: Packed, at: Int, length: Length) {
  require is_mirrored(packed), 0 <= at < block_windows
  claim word_in(packed, 2 * block_letters - length - at, length) == word_in(packed, at, length)

  (window, start) = (strand_in(packed, at, length), 2 * block_letters - length - at)
  dna.opposite_pairs_letters(window, length)

  dna.same_letters(strand_in(packed, start, length), dna.opposite(window, length))
  strand_fits(packed, at, length)
  dna.strands_mirror(window, length)
}

spec fn Piece.positions(self) -> [Int] { range_list(@start, @start + @size) }

proof fn cut_has_piece(
  piece: Piece,
  minimizer: Rank,
  packed: Packed,
  variety: Variety,
  length: Length,
  word: Word,
) {
  require is_mirrored(packed), piece.has_key(key_of(minimizer), packed, length)

  spec cut = piece.cut(minimizer, packed, variety, length)
  claim cut.is_sighting(variety, length)
  claim cut.run.words(length).count_of(word)
    == piece.positions().count(at => word_in(packed, at, length) == word)

  words = piece.positions().map(at => word_in(packed, at, length))
  start = piece.packed_start(minimizer, length)
  run_has_windows(packed, start, piece.size, variety, length)
  if minimizer & 1 == 0 {
    prove cut.run.words(length) == words
  } else {
    prove every at in 0..piece.size { cut.run.words(length)[at] == words[piece.size - 1 - at] } by {
      mirror_has_same_word(packed, piece.start + piece.size - 1 - at, length)
    }

    prove cut.run.words(length) == words.reversed()
  }
}

proof fn runs_cover(
  cutting: Cutter,
  lowest: [Rank],
  block: [u8],
  variety: Variety,
  first: Key,
  last: Key,
) {
  spec (length, packed, unknown, pieces) =
    (cutting.length, cutting.packed, cutting.unknown, cutting.pieces)

  require has_words(packed, unknown, block, length),
    is_cover(pieces, lowest, packed, unknown, first, last, length)
  require pieces.size <= lowest.size <= block_windows
  require every i, piece in pieces {
    cutting.cut_at(i) == piece.cut(lowest[i], packed, variety, length)
  }

  claim are_cut_from(cutting.cuts(pieces.size), block, block_windows, variety, first, last, length)

  cuts = cutting.cuts(pieces.size)
  prove every i, cut in cuts { cut.is_sighting(variety, length) } by {
    cut_has_piece(pieces[i], lowest[i], packed, variety, length, 0)
  }

  prove every word: Word {
    times_among(cuts, word, length)
      == if first <= minimizers.word_key(word, length) <= last {
        dna.times_in(block, block_windows, word, length)
      } else {
        0
      }
  } by {
    prove every i, cut in cuts {
      cut.run.words(length).count_of(word)
        == pieces[i].positions().count(at => word_in(packed, at, length) == word)
    } by {
      cut_has_piece(pieces[i], lowest[i], packed, variety, length, word)
    }

    cuts_add_up(cuts, pieces, packed, word, length)
    cover_counts_words(cutting, lowest, block, first, last, word)
  }
}

spec fn all_positions(pieces: [Piece]) -> [Int] {
  last = pieces.last() else return []
  all_positions(pieces[..pieces.size - 1]) + last.positions()
}

proof fn cuts_add_up(cuts: [Cut], pieces: [Piece], packed: Packed, word: Word, length: Length) {
  require cuts.size == pieces.size,
    every i, cut in cuts {
      cut.run.words(length).count_of(word)
        == pieces[i].positions().count(at => word_in(packed, at, length) == word)
    }

  claim times_among(cuts, word, length)
    == all_positions(pieces).count(at => word_in(packed, at, length) == word)

  if cuts.size > 0 {
    cuts_add_up(cuts[..cuts.size - 1], pieces[..cuts.size - 1], packed, word, length)
  }
}

proof fn cover_counts_words(
  cutting: Cutter,
  lowest: [Rank],
  block: [u8],
  first: Key,
  last: Key,
  word: Word,
) {
  spec (length, packed, unknown, pieces) =
    (cutting.length, cutting.packed, cutting.unknown, cutting.pieces)

  require has_words(packed, unknown, block, length),
    is_cover(pieces, lowest, packed, unknown, first, last, length)

  claim all_positions(pieces).count(at => word_in(packed, at, length) == word)
    == if first <= minimizers.word_key(word, length) <= last {
      dna.times_in(block, block_windows, word, length)
    } else {
      0
    }

  cover_counts_first_words(cutting, block, first, last, word, block_windows)
  positions_are_inside(pieces)
  count_same(
    all_positions(pieces),
    at => at < block_windows and word_in(packed, at, length) == word,
    at => word_in(packed, at, length) == word,
  )
}

proof fn cover_counts_first_words(
  cutting: Cutter,
  block: [u8],
  first: Key,
  last: Key,
  word: Word,
  end: Int,
) {
  spec (length, packed, unknown, pieces) =
    (cutting.length, cutting.packed, cutting.unknown, cutting.pieces)

  require has_words(packed, unknown, block, length), 0 <= end <= block_windows
  require every at in 0..block_windows {
    times_cut(pieces, at) == Int(is_good(packed, unknown, at, first, last, length))
  }

  claim all_positions(pieces).count(at => at < end and word_in(packed, at, length) == word)
    == if first <= minimizers.word_key(word, length) <= last {
      dna.times_in(block, end, word, length)
    } else {
      0
    }

  if end == 0 {
    positions_are_inside(pieces)
  } else {
    unfold has_words(packed, unknown, block, length)
    cover_counts_first_words(cutting, block, first, last, word, end - 1)
    last_position_apart(all_positions(pieces), packed, word, end, length)
    positions_are_cut(pieces, end - 1)
  }
}

proof fn positions_are_inside(pieces: [Piece]) {
  claim every at in all_positions(pieces) { at >= 0 }
  claim if every piece in pieces { piece.start + piece.size <= block_windows } {
    every at in all_positions(pieces) { at < block_windows }
  }

  if pieces.size > 0 { positions_are_inside(pieces[..pieces.size - 1]) }
}

proof fn last_position_apart(list: [Int], packed: Packed, word: Word, end: Int, length: Length) {
  claim list.count(at => at < end and word_in(packed, at, length) == word)
    == list.count(at => at < end - 1 and word_in(packed, at, length) == word)
      + if word_in(packed, end - 1, length) == word { list.count_of(end - 1) } else { 0 }

  if list.size > 0 {
    last_position_apart(list[..list.size - 1], packed, word, end, length)
  }
}

proof fn positions_are_cut(pieces: [Piece], at: Int) {
  claim all_positions(pieces).count_of(at) == times_cut(pieces, at)

  if pieces.last() is some(last) {
    positions_are_cut(pieces[..pieces.size - 1], at)
    range_has_each_once(last.start, last.start + last.size, at)
  }
}

proof fn range_has_each_once(start: Int, end: Int, at: Int) {
  decreases end - start
  claim range_list(start, end).count_of(at) == Int(start <= at < end)

  if start < end { range_has_each_once(start, end - 1, at) }
}

proof fn one_more_block(
  cuts: [Cut],
  more: [Cut],
  letters: [u8],
  start: Int,
  variety: Variety,
  first: Key,
  last: Key,
  length: Length,
) {
  require 0 <= start <= letters.size,
    are_cut_from(cuts, letters, start, variety, first, last, length)
  require are_cut_from(more, block_at(letters, start), block_windows, variety, first, last, length)
  claim are_cut_from(cuts + more, letters, start + block_windows, variety, first, last, length)

  prove every word: Word {
    dna.times_in(letters, start + block_windows, word, length)
      == dna.times_in(letters, start, word, length)
        + dna.times_in(block_at(letters, start), block_windows, word, length)
  } by {
    block_has_next_windows(letters, start, block_windows, word, length)
  }
}

spec fn block_at(letters: [u8], start: Int) -> [u8] {
  require 0 <= start <= letters.size

  letters[start..min(start + block_letters, letters.size)]
}

proof fn block_has_next_windows(letters: [u8], start: Int, count: Int, word: Word, length: Length) {
  require 0 <= start <= letters.size, 0 <= count <= block_windows
  claim dna.times_in(letters, start + count, word, length)
    == dna.times_in(letters, start, word, length)
      + dna.times_in(block_at(letters, start), count, word, length)

  if count > 0 {
    block_has_next_windows(letters, start, count - 1, word, length)
    block_has_window(letters, start, count - 1, length)
  }
}

proof fn block_has_window(letters: [u8], start: Int, at: Int, length: Length) {
  require 0 <= start <= letters.size, 0 <= at < block_windows
  claim dna.word_at(block_at(letters, start), at, length)
    == dna.word_at(letters, start + at, length)
}

proof fn no_more_windows(
  cuts: [Cut],
  letters: [u8],
  end: Int,
  variety: Variety,
  first: Key,
  last: Key,
  length: Length,
) {
  require 0 <= end,
    end + length > letters.size,
    are_cut_from(cuts, letters, end, variety, first, last, length)
  claim are_cut_from(cuts, letters, letters.size, variety, first, last, length)

  prove every word: Word {
    dna.times_in(letters, end, word, length) == dna.times_in(letters, letters.size, word, length)
  } by {
    none_past_the_end(letters, min(end, letters.size), max(end, letters.size), word, length)
  }
}

proof fn none_past_the_end(letters: [u8], end: Int, later: Int, word: Word, length: Length) {
  require 0 <= end <= later, end + length > letters.size
  claim dna.times_in(letters, later, word, length) == dna.times_in(letters, end, word, length)

  if end < later { none_past_the_end(letters, end, later - 1, word, length) }
}
