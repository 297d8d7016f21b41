// Why sifting and merging a bin's runs loses nothing.
part of bin

spec fn have_own_letters(list: [Run]) -> Bool {
  opaque

  every letters: Run {
    list.count(run => run.size() > 0 and run.letters() == letters) <= 1
  }
}

spec fn used(list: [Run]) -> [Run] { list.filter(run => run.high != 0) }

proof fn same_letters_are_alike(one: Run, other: Run, length: Length) {
  claim one.letters().words(length) == one.words(length)
  claim if one.letters() == other.letters() {
    one.words(length) == other.words(length) and one.size() == other.size()
  }

  claim if one.letters() == other.letters() and is_keyed(one, length) { is_keyed(other, length) }

  runs.letters_decide_words(one, length)
  runs.letters_decide_words(other, length)
}

spec fn is_being_merged(
  before: [Run],
  old_carries: Carries,
  after: [Run],
  carries: Carries,
  length: Length,
) -> Bool {
  opaque

  not are_keyed(before, length)
    or (loses_nothing(before, old_carries, after, carries, length)
      and every run in after { run.high == 0 or is_keyed(run, length) })
}

// What `Run.absorb` does to two runs.
spec fn is_absorbed(
  pair: (Run, Run),
  old_carries: Carries,
  merged: (Run, Run),
  carries: Carries,
) -> Bool {
  (one, other) = pair
  sum = merged.0
  if one.letters() != other.letters() { return merged == pair and identical(carries, old_carries) }

  sum.letters() == one.letters()
    and merged.1.high == 0
    and sum.owner() == owners.combined(one.owner(), other.owner())
    and (one.count() == 0 or sum.count() > 0)
    and (one.high != 0 or other.high != 0 or sum.high == 0)
    and (every letters: Run {
      letters == sum.letters() or carries.get(letters) == old_carries.get(letters)
    })
    and (sum.owner() == shared_mark
      or (sum.count() + sum.carry(carries) == one.count() + other.count() + sum.carry(old_carries)
        and (sum.may_carry()
          or (not one.may_carry() and not other.may_carry() and identical(carries, old_carries)))))
}

proof fn one_more_merge(
  start: [Run],
  first_carries: Carries,
  list: [Run],
  old_carries: Carries,
  pair: (Run, Run),
  merged: (Run, Run),
  carries: Carries,
  length: Length,
) {
  require is_being_merged(start, first_carries, list, old_carries, length),
    is_absorbed(pair, old_carries, merged, carries)
  claim every i in 0..list.size {
    every j in 0..list.size {
      if i != j and list[i] == pair.0 and list[j] == pair.1 {
        is_being_merged(
          start,
          first_carries,
          list.with_item_at(i, merged.0).with_item_at(j, merged.1),
          carries,
          length,
        )
      }
    }
  } by {
    if are_keyed(start, length) {
      pair_loses_nothing(list, old_carries, i, j, merged, carries, length)
    }
  }
}

proof fn pair_loses_nothing(
  list: [Run],
  old_carries: Carries,
  i: Int,
  j: Int,
  merged: (Run, Run),
  carries: Carries,
  length: Length,
) {
  require 0 <= i < list.size,
    0 <= j < list.size,
    i != j,
    is_absorbed((list[i], list[j]), old_carries, merged, carries)
  require every run in list { run.high == 0 or is_keyed(run, length) }

  spec after = list.with_item_at(i, merged.0).with_item_at(j, merged.1)
  claim loses_nothing(list, old_carries, after, carries, length)
  claim every run in after { run.high == 0 or is_keyed(run, length) }

  if list[i].letters() != list[j].letters() { return }

  same_letters_are_alike(list[i], merged.0, length)
  prove every word: Word {
    every variety: Variety {
      (rivals(list, word, variety, length) == 0) == (rivals(after, word, variety, length) == 0)
    }
  } by {
    pair_keeps_word(list, old_carries, i, j, merged, carries, length, word, variety, Run {})
  }

  prove every word: Word {
    every variety: Variety {
      every letters: Run {
        if rivals(list, word, variety, length) == 0 and letters.words(length).has(word) {
          keeps_count(
            list,
            old_carries.get(letters) else 0,
            after,
            carries.get(letters) else 0,
            letters,
          )
        }
      }
    }
  } by {
    pair_keeps_word(list, old_carries, i, j, merged, carries, length, word, variety, letters)
  }
}

proof fn pair_keeps_word(
  list: [Run],
  old_carries: Carries,
  i: Int,
  j: Int,
  merged: (Run, Run),
  carries: Carries,
  length: Length,
  word: Word,
  variety: Variety,
  letters: Run,
) {
  require 0 <= i < list.size,
    0 <= j < list.size,
    i != j,
    is_absorbed((list[i], list[j]), old_carries, merged, carries)
  require list[i].letters() == list[j].letters()

  spec after = list.with_item_at(i, merged.0).with_item_at(j, merged.1)
  claim (rivals(list, word, variety, length) == 0) == (rivals(after, word, variety, length) == 0)
  claim if rivals(list, word, variety, length) == 0 and letters.words(length).has(word) {
    keeps_count(list, old_carries.get(letters) else 0, after, carries.get(letters) else 0, letters)
  }

  same_letters_are_alike(list[i], list[j], length)
  same_letters_are_alike(list[i], merged.0, length)
  prove merged.1.size() == 0 and merged.1.count() == 0 and not merged.1.words(length).has(word)
  one_run_changes(list, i, merged.0, length, word, variety, letters)
  one_run_changes(list.with_item_at(i, merged.0), j, merged.1, length, word, variety, letters)
  one_run_changes(after, i, merged.0, length, word, variety, letters)
}

proof fn one_run_changes(
  list: [Run],
  at: Int,
  run: Run,
  length: Length,
  word: Word,
  variety: Variety,
  letters: Run,
) {
  require 0 <= at < list.size

  spec (after, gone) = (list.with_item_at(at, run), [list[at]])
  claim rivals(list, word, variety, length) >= rivals(gone, word, variety, length)
  claim rivals(after, word, variety, length)
    == rivals(list, word, variety, length)
      - rivals(gone, word, variety, length)
      + rivals([run], word, variety, length)
  claim counted(after, letters)
    == counted(list, letters) - counted(gone, letters) + counted([run], letters)
  claim carriers(list, letters) >= carriers(gone, letters)
  claim carriers(after, letters)
    == carriers(list, letters) - carriers(gone, letters) + carriers([run], letters)
}

proof fn used_runs_differ(list: [Run]) {
  require every j in 0..list.size {
    every i in 0..j {
      if list[i].is_used() and list[j].is_used() { list[i].name() != list[j].name() }
    }
  }

  claim have_own_letters(used(list))

  prove every letters: Run {
    used(list).count(run => run.size() > 0 and run.letters() == letters) <= 1
  } by {
    has_one_run(list, letters)
  }
}

proof fn has_one_run(list: [Run], letters: Run) {
  require every j in 0..list.size {
    every i in 0..j {
      if list[i].is_used() and list[j].is_used() { list[i].name() != list[j].name() }
    }
  }

  claim list.count(run => run.size() > 0 and run.letters() == letters) <= 1

  if list.size > 0 { has_one_run(list[..list.size - 1], letters) }
}

proof fn unused_runs_count_for_nothing(
  list: [Run],
  word: Word,
  variety: Variety,
  letters: Run,
  length: Length,
) {
  claim rivals(used(list), word, variety, length) == rivals(list, word, variety, length)
  claim counted(used(list), letters) == counted(list, letters)
    and carriers(used(list), letters) == carriers(list, letters)
  claim used(list).count(run => run.size() > 0 and run.letters() == letters)
    == list.count(run => run.size() > 0 and run.letters() == letters)

  if list.last() is some(last) {
    unused_runs_count_for_nothing(list[..list.size - 1], word, variety, letters, length)
    prove if last.high == 0 {
      last.size() == 0 and last.count() == 0 and last.words(length).size == 0
    }
  }
}

proof fn unused_runs_can_go(
  before: [Run],
  old_carries: Carries,
  after: [Run],
  carries: Carries,
  length: Length,
) {
  require is_being_merged(before, old_carries, after, carries, length)
  claim is_merged_from(before, old_carries, used(after), carries, length)

  prove have_same_totals(after, used(after), length) by {
    prove every word: Word {
      every variety: Variety {
        rivals(after, word, variety, length) == rivals(used(after), word, variety, length)
      }
    } by {
      unused_runs_count_for_nothing(after, word, variety, Run {}, length)
    }

    prove every letters: Run {
      counted(after, letters) == counted(used(after), letters)
        and carriers(after, letters) == carriers(used(after), letters)
    } by {
      unused_runs_count_for_nothing(after, 0, 0, letters, length)
    }
  }
}

spec fn have_same_totals(one: [Run], other: [Run], length: Length) -> Bool {
  (every word: Word {
    every variety: Variety {
      rivals(one, word, variety, length) == rivals(other, word, variety, length)
    }
  })
    and every letters: Run {
      counted(one, letters) == counted(other, letters)
        and carriers(one, letters) == carriers(other, letters)
    }
}

proof fn order_is_ignored(
  before: [Run],
  old_carries: Carries,
  after: [Run],
  shuffled: [Run],
  carries: Carries,
  length: Length,
) {
  require is_merged_from(before, old_carries, after, carries, length),
    is_permutation(shuffled, after)
  claim is_merged_from(before, old_carries, shuffled, carries, length)

  prove have_same_totals(after, shuffled, length)
}

proof fn rest_is_untouched(
  rest: [Run],
  before: [Run],
  old_carries: Carries,
  after: [Run],
  carries: Carries,
  length: Length,
) {
  require is_merged_from(before, old_carries, after, carries, length)
  claim is_merged_from(rest + before, old_carries, rest + after, carries, length)
}

proof fn merges_follow_on(
  first: [Run],
  second: [Run],
  old_carries: Carries,
  third: [Run],
  carries: Carries,
  length: Length,
) {
  require is_merged_from(first, old_carries, second, old_carries, length)
  require is_merged_from(second, old_carries, third, carries, length)
  claim is_merged_from(first, old_carries, third, carries, length)
}

spec fn after_sifting(
  sifting: Sieve,
  shared: [Run],
  unshared: [Run],
  arrivals: [Run],
  is_thorough: Bool,
) -> [Run] {
  earlier = if is_thorough {
    sifting.sifted(shared, false) + sifting.sifted(unshared, false)
  } else {
    shared + unshared
  }

  earlier + sifting.sifted(arrivals, true)
}

proof fn sifting_loses_nothing(
  sifting: Sieve,
  shared: [Run],
  unshared: [Run],
  arrivals: [Run],
  is_thorough: Bool,
  carries: Carries,
) {
  spec (before, length) = (shared + unshared + arrivals, sifting.length())
  spec after = after_sifting(sifting, shared, unshared, arrivals, is_thorough)

  require sifting.has_learned(shared), every run in shared { run.owner() == shared_mark }

  claim is_merged_from(before, carries, after, carries, length)

  if not are_keyed(before, length) { return }
  prove are_keyed(after, length)
  prove every word: Word {
    every variety: Variety {
      (rivals(before, word, variety, length) == 0) == (rivals(after, word, variety, length) == 0)
    }
  } by {
    sifting_keeps_word(sifting, shared, unshared, arrivals, is_thorough, word, variety, Run {})
  }

  prove every word: Word {
    every variety: Variety {
      every letters: Run {
        if rivals(before, word, variety, length) == 0 and letters.words(length).has(word) {
          keeps_count(before, 0, after, 0, letters)
        }
      }
    }
  } by {
    sifting_keeps_word(sifting, shared, unshared, arrivals, is_thorough, word, variety, letters)
  }
}

// If a shared run has the word, one still does. If none has, no run that has it is dropped.
proof fn sifting_keeps_word(
  sifting: Sieve,
  shared: [Run],
  unshared: [Run],
  arrivals: [Run],
  is_thorough: Bool,
  word: Word,
  variety: Variety,
  letters: Run,
) {
  spec (before, length) = (shared + unshared + arrivals, sifting.length())
  spec after = after_sifting(sifting, shared, unshared, arrivals, is_thorough)

  require sifting.has_learned(shared), every run in shared { run.owner() == shared_mark }
  require are_keyed(shared, length), are_keyed(unshared, length), are_keyed(arrivals, length)

  claim (rivals(before, word, variety, length) == 0) == (rivals(after, word, variety, length) == 0)
  claim if rivals(before, word, variety, length) == 0 and letters.words(length).has(word) {
    keeps_count(before, 0, after, 0, letters)
  }

  if shared.first_where(run => run.words(length).has(word)) is some(holder) {
    longest_stays(sifting, shared, holder, word, variety)
    prove rivals(shared, word, variety, length) > 0
  } else {
    unshared_word_stays(sifting, shared, shared, false, word, variety, letters)
    unshared_word_stays(sifting, shared, unshared, false, word, variety, letters)
    unshared_word_stays(sifting, shared, arrivals, true, word, variety, letters)
  }
}

proof fn longest_stays(sifting: Sieve, shared: [Run], holder: Run, word: Word, variety: Variety) {
  spec length = sifting.length()

  require sifting.has_learned(shared),
    are_keyed(shared, length),
    every run in shared { run.owner() == shared_mark }
  require shared.has(holder), holder.words(length).has(word)
  decreases 32 - holder.size()

  claim rivals(sifting.sifted(shared, false), word, variety, length) > 0

  sieve.drops_only_shared(sifting, shared, holder, false)
  if shared.first_where(run => run.covers(holder, length) and run.size() > holder.size())
      is some(longer) {
    longest_stays(sifting, shared, longer, word, variety)
  }
}

proof fn unshared_word_stays(
  sifting: Sieve,
  shared: [Run],
  list: [Run],
  are_new: Bool,
  word: Word,
  variety: Variety,
  letters: Run,
) {
  spec (after, length) = (sifting.sifted(list, are_new), sifting.length())

  require sifting.has_learned(shared), are_keyed(shared, length), are_keyed(list, length)
  require every run in shared { not run.words(length).has(word) }

  claim rivals(after, word, variety, length) == rivals(list, word, variety, length)
  claim if letters.words(length).has(word) {
    counted(after, letters) == counted(list, letters)
      and carriers(after, letters) == carriers(list, letters)
  }

  if list.last() is some(last) {
    unshared_word_stays(sifting, shared, list[..list.size - 1], are_new, word, variety, letters)
    sieve.drops_only_shared(sifting, shared, last, are_new)
    runs.letters_decide_words(last, length)
    prove if sifting.drops(last, are_new) { not last.words(length).has(word) }
  }
}
