part of sieve

// A run is only dropped if a shared run has every one of its words. If it might be one of the
// shared runs itself, that one is longer, so they can't all drop each other.
pub proof fn drops_only_shared(sifting: Sieve, shared: [Run], run: Run, are_new: Bool) {
  spec length = sifting.length()

  require sifting.has_learned(shared), runs.fits(run.size(), length)
  require every other in shared { runs.fits(other.size(), length) }

  claim if sifting.drops(run, are_new) {
    any other in shared {
      other.covers(run, length) and (are_new or other.size() > run.size())
    }
  }

  known = sifting.known
  equal = known.shared[known.by_letters[known.letters_cell(run)]]
  runs.letters_decide_words(run, length)
  runs.letters_decide_words(equal, length)
  prove if known.finds_equal(run) { equal.covers(run, length) and shared.has(equal) }
}

proof fn steps_add_up(sifting: Sieve, list: [Run]) {
  spec known = sifting.known
  claim sifting.sifted(list, false) == list.filter(run => not known.finds_whole(run, 1))
  claim sifting.sifted(list, true)
    == list.filter(run => not known.finds_equal(run)).filter(run => not known.finds_whole(run, 0))

  if list.size > 0 { steps_add_up(sifting, list[..list.size - 1]) }
}

spec fn Known.drops(self, run: Run, is_new: Bool) -> Bool {
  if is_new { @finds_equal(run) or @finds_whole(run, 0) } else { @finds_whole(run, 1) }
}

spec fn Known.finds_equal(self, run: Run) -> Bool {
  opaque

  run.has_same_letters(@shared[@by_letters[@letters_cell(run)]])
}

spec fn Known.finds_whole(self, run: Run, spare: u64) -> Bool {
  opaque

  run.is_part_of(@at_end(@first_cell(run)), @at_end(@last_cell(run)), spare, @length)
}

spec fn Known.at_end(self, cell: u32) -> Run {
  require cell < @by_end.size

  @shared[position_in(@by_end[cell])]
}

spec fn Known.letters_cell(self, run: Run) -> u32 {
  opaque

  claim result < @by_letters.size

  cell_of(run.hash(multiplier), @bits)
}

spec fn Known.first_cell(self, run: Run) -> u32 {
  opaque

  claim result < @by_end.size

  cell_of(run.end_windows(@length).0 *% multiplier, @bits)
}

spec fn Known.last_cell(self, run: Run) -> u32 {
  opaque

  claim result < @by_end.size

  cell_of(~run.end_windows(@length).1 *% multiplier, @bits)
}

spec fn cell_of(hash: u64, bits: Bits) -> u32 {
  claim result < 1 << bits

  u32.wrap(hash >> (64 - bits))
}
