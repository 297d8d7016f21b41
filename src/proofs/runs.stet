part of runs

// A run's words don't depend on its count or its owner.
pub proof fn letters_decide_words(run: Run, length: Length) {
  claim run.letters().size() == run.size()
  claim run.letters().words(length) == run.words(length)

  if fits(run.size(), length) {
    prove every at in 0..run.size() { run.letters().word(at, length) == run.word(at, length) } by {
      prove run.letters().strand(at, length) == run.strand(at, length) by bits
    }
  }
}

proof fn no_difference_covers(part: Run, whole: Run, skipped: Int, length: Length) {
  require 0 <= skipped < 32
  claim if part.difference(whole, skipped, length) == 0
      and skipped + part.size() <= whole.size()
      and fits(whole.size(), length) {
    whole.covers(part, length)
  }

  if part.difference(whole, skipped, length) == 0
      and skipped + part.size() <= whole.size()
      and fits(whole.size(), length) {
    prove every at in 0..part.words(length).size {
      part.words(length)[at] == whole.words(length)[skipped + at]
    } by {
      no_difference_in_window(part, whole, skipped, at, length)
    }
  }
}

proof fn no_difference_in_window(part: Run, whole: Run, skipped: Int, at: Int, length: Length) {
  require 0 <= skipped, 0 <= at < part.size(), skipped + at < 32
  require part.difference(whole, skipped, length) == 0
  claim part.strand(at, length) == whole.strand(skipped + at, length)

  moved = Run {
    low: letters_from(whole.low, whole.high, skipped),
    high: whole.high >> (2 * skipped),
  }

  prove moved.strand(at, length) == whole.strand(skipped + at, length) by bits
  masks_keep_windows(part, moved, part.size(), at, length)
}

proof fn masks_keep_windows(one: Run, other: Run, size: Int, at: Int, length: Length) {
  require 0 <= at < size < 32
  require (other.low ^ one.low) & letter_masks(size, length).0 == 0
  require (other.high ^ one.high) & letter_masks(size, length).1 == 0
  claim one.strand(at, length) == other.strand(at, length)

  (low_mask, high_mask) = letter_masks(size, length)
  prove one.low & low_mask == other.low & low_mask
    and one.high & high_mask == other.high & high_mask
  prove Run { low: one.low & low_mask, high: one.high & high_mask }.strand(at, length)
    == one.strand(at, length) by bits
  prove Run { low: other.low & low_mask, high: other.high & high_mask }.strand(at, length)
    == other.strand(at, length) by bits
}

pub proof fn letters_of_window(run: Run, start: Int, length: Length) {
  require 0 <= start < 32
  claim every at in 0..32 {
    dna.code_at(run.strand(start, length), at)
      == if at >= length {
        0
      } else if start + at < 32 {
        dna.code_at(run.low, start + at)
      } else {
        dna.code_at(run.high, start + at - 32)
      }
  }
}
