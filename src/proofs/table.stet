part of table

spec fn are_used(slots: [Slot]) -> Bool {
  every slot in slots { slot.is_used() }
}

pub spec fn another(variety: Variety) -> Variety {
  if variety == 0 { 1 } else { 0 }
}

spec fn are_alike(one: [Slot], other: [Slot]) -> Bool {
  every word: Word {
    every except: Variety? {
      agree(tallied(one, word, except), tallied(other, word, except), except)
    }
  }
}

spec fn kept_in(slots: [Slot], span: Span) -> [Slot] {
  slots.filter(slot => slot.tally != unused and is_in(span, slot.word))
}

proof fn slots_of_a_run(slots: [Slot], run: Run, tally: u64, carries: Carries, length: Length) {
  require run.is_valid(length), slots.size == run.size()
  require tally >> count_shift == run.times_seen(carries), Owner.wrap(tally) == run.owner()
  require tally != unused
  require every at in 0..slots.size {
    slots[at].word == run.word(at, length) and slots[at].tally == tally
  }

  claim are_used(slots) and has_sightings(slots, [run], carries, length, spans.whole)
}

proof fn adding_keeps_sightings(
  slots: [Slot],
  more_slots: [Slot],
  group: [Run],
  more_runs: [Run],
  carries: Carries,
  length: Length,
  span: Span,
) {
  require has_sightings(slots, group, carries, length, span)
  require has_sightings(more_slots, more_runs, carries, length, span)
  claim has_sightings(slots + more_slots, group + more_runs, carries, length, span)
}

proof fn merging_keeps_sightings(
  slots: [Slot],
  merged: [Slot],
  group: [Run],
  carries: Carries,
  length: Length,
  span: Span,
) {
  require has_sightings(slots, group, carries, length, span), are_alike(merged, slots)
  claim has_sightings(merged, group, carries, length, span)
}

proof fn dropping_keeps_sightings(
  slots: [Slot],
  group: [Run],
  carries: Carries,
  length: Length,
  span: Span,
  narrower: Span,
) {
  require has_sightings(slots, group, carries, length, span)
  require span.first <= narrower.first, narrower.last <= span.last
  claim has_sightings(kept_in(slots, narrower), group, carries, length, narrower)
}

proof fn dropping_keeps_tally(
  slots: [Slot],
  group: [Run],
  carries: Carries,
  length: Length,
  span: Span,
  narrower: Span,
) {
  require is_tally(slots, group, carries, length, span)
  require span.first <= narrower.first, narrower.last <= span.last
  claim is_tally(kept_in(slots, narrower), group, carries, length, narrower)
  claim every slot in kept_in(slots, narrower) { slot.is_used() and is_in(narrower, slot.word) }

  dropping_keeps_sightings(slots, group, carries, length, span, narrower)
}

proof fn has_one_slot(slots: [Slot], word: Word) {
  require every j in 0..slots.size {
    every i in 0..j {
      if slots[i].is_used() and slots[j].is_used() { slots[i].word != slots[j].word }
    }
  }

  claim slots_with(slots, word) <= 1

  if slots.size > 0 { has_one_slot(slots[..slots.size - 1], word) }
}

// So a table that's too full can always narrow its span.
proof fn two_words_have_two_hashes(slots: [Slot], span: Span) {
  require slots.size >= 2, slots_with(slots, slots[0].word) <= 1
  require every slot in slots { slot.is_used() and is_in(span, slot.word) }
  claim span.first < span.last

  hashing.hashes_differ(slots[0].word, slots[1].word)
}

spec fn is_tally_before(
  slots: [Slot],
  group: [Run],
  carries: Carries,
  length: Length,
  next: u64,
) -> Bool {
  if next == 0 {
    slots.size == 0
  } else {
    is_tally(slots, group, carries, length, Span { first: 0, last: next - 1 })
  }
}

proof fn spans_add_up(
  slots: [Slot],
  more: [Slot],
  group: [Run],
  carries: Carries,
  length: Length,
  span: Span,
) {
  require is_tally_before(slots, group, carries, length, span.first)
  require is_tally(more, group, carries, length, span)
  claim is_tally(slots + more, group, carries, length, Span { first: 0, last: span.last })

  prove every word: Word { slots_with(slots + more, word) <= 1 } by {
    no_slot(slots, word)
    no_slot(more, word)
  }
}

// No slot is the first variety's and the second's too.
proof fn no_slot(slots: [Slot], word: Word) {
  claim (slots_with(slots, word) == 0) == (tallied(slots, word, 0) + tallied(slots, word, 1) == 0)

  if slots.size > 0 { no_slot(slots[..slots.size - 1], word) }
}

proof fn only_slot(slots: [Slot], slot: Slot, except: Variety?) {
  require slots.has(slot), slot.is_used(), slots_with(slots, slot.word) <= 1
  claim tallied(slots, slot.word, except) == weight(slot.count(), slot.owner(), except)
}

pub proof fn is_sighted(
  group: [Run],
  carries: Carries,
  length: Length,
  word: Word,
  except: Variety?,
) {
  claim (sighted(group, carries, length, word, except) > 0) == any run in group {
    run.words(length).has(word) and weight(run.times_seen(carries), run.owner(), except) > 0
  }

  if group.last() is some(run) {
    is_sighted(group[..group.size - 1], carries, length, word, except)
  }
}

pub proof fn tally_of_word(
  slots: [Slot],
  group: [Run],
  carries: Carries,
  length: Length,
  word: Word,
) {
  require is_tally(slots, group, carries, length, spans.whole)
  claim every except: Variety? {
    agree(tallied(slots, word, except), sighted(group, carries, length, word, except), except)
  }

  claim slots_with(slots, word) == min(tallied(slots, word, 0) + tallied(slots, word, 1), 1)
}
