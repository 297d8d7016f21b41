// Why counting a bin's runs in groups gives what counting them all at once would.
part of bin

spec data Sorting { group_count: Size, length: Length }

spec fn Sorting.class(self, run: Run) -> Int {
  opaque

  claim result >= 0

  group_of(key_in(run, @length), @group_count) * owner_classes
    + Int(run.owner() +% 1) % owner_classes
}

spec fn Sorting.group(self, word: Word) -> Int {
  group_of(minimizers.word_key(word, @length), @group_count)
}

spec fn Sorting.members(self, list: [Run], class: Int) -> [Run] {
  list.filter(run => @class(run) == class)
}

spec fn Sorting.below(self, list: [Run], class: Int) -> Int {
  list.count(run => @class(run) < class)
}

spec fn Sorting.place(self, list: [Run], at: Int) -> Int {
  require 0 <= at < list.size

  @below(list, @class(list[at])) + @members(list[..at], @class(list[at])).size
}

// The first `count` runs are in their places.
spec fn Sorting.is_done(self, list: [Run], grouped: [Run], count: Int) -> Bool {
  opaque

  count <= list.size <= grouped.size
    and every at in 0..count { grouped.get(@place(list, at)) == list[at] }
}

proof fn classes_follow_on(sorting: Sorting, list: [Run], class: Int, later: Int) {
  claim sorting.below(list, class + 1)
    == sorting.below(list, class) + sorting.members(list, class).size
  claim if class < later { sorting.below(list, class + 1) <= sorting.below(list, later) }

  if list.size > 0 {
    classes_follow_on(sorting, list[..list.size - 1], class, later)
  }
}

proof fn is_a_later_member(sorting: Sorting, list: [Run], at: Int) {
  require 0 <= at < list.size
  claim sorting.members(list[..at], sorting.class(list[at])).size
    < sorting.members(list, sorting.class(list[at])).size
}

proof fn places_differ(sorting: Sorting, list: [Run], i: Int, j: Int) {
  require 0 <= i < j < list.size
  claim sorting.place(list, i) != sorting.place(list, j)

  classes_follow_on(sorting, list, sorting.class(list[i]), sorting.class(list[j]))
  classes_follow_on(sorting, list, sorting.class(list[j]), sorting.class(list[i]))
  is_a_later_member(sorting, list, i)
}

proof fn one_more_sorted(sorting: Sorting, list: [Run], grouped: [Run], at: Int) {
  require 0 <= at < list.size, sorting.is_done(list, grouped, at)

  spec place = sorting.place(list, at)
  claim place < grouped.size
    and sorting.is_done(list, grouped.with_item_at(place, list[at]), at + 1)

  classes_follow_on(sorting, list, sorting.class(list[at]), 0)
  prove every i in 0..at { sorting.place(list, i) != place } by {
    places_differ(sorting, list, i, at)
  }
}

proof fn class_is_together(sorting: Sorting, list: [Run], grouped: [Run], class: Int, count: Int) {
  require sorting.is_done(list, grouped, list.size), 0 <= count <= list.size
  claim every at, run in sorting.members(list[..count], class) {
    grouped.get(sorting.below(list, class) + at) == run
  }

  if count > 0 { class_is_together(sorting, list, grouped, class, count - 1) }
}

spec fn Sorting.between(self, list: [Run], first: Int, end: Int) -> [Run] {
  list.filter(run => first <= @class(run) < end)
}

proof fn classes_are_together(
  sorting: Sorting,
  list: [Run],
  grouped: [Run],
  first: Int,
  end: Int,
  carries: Carries,
  word: Word,
  except: Variety?,
) {
  require sorting.is_done(list, grouped, list.size), first <= end
  decreases end - first

  spec (start, stop) = (sorting.below(list, first), sorting.below(list, end))
  claim start <= stop <= grouped.size
    and table.sighted(grouped[start..stop], carries, sorting.length, word, except)
      == table.sighted(sorting.between(list, first, end), carries, sorting.length, word, except)

  if first < end {
    middle = sorting.below(list, end - 1)
    classes_are_together(sorting, list, grouped, first, end - 1, carries, word, except)
    classes_follow_on(sorting, list, end - 1, end)
    class_is_together(sorting, list, grouped, end - 1, list.size)
    prove grouped[middle..stop] == sorting.members(list, end - 1)
    prove grouped[start..stop] == grouped[start..middle] + grouped[middle..stop]
  }
}

// Every sighting of a word is in the group of its key.
proof fn word_is_in_one_group(
  sorting: Sorting,
  list: [Run],
  group: Int,
  carries: Carries,
  word: Word,
  except: Variety?,
) {
  require are_keyed(list, sorting.length)

  spec own = sorting.between(list, group * owner_classes, (group + 1) * owner_classes)
  claim table.sighted(own, carries, sorting.length, word, except)
    == if sorting.group(word) == group {
      table.sighted(list, carries, sorting.length, word, except)
    } else {
      0
    }

  if list.last() is some(last) {
    word_is_in_one_group(sorting, list[..list.size - 1], group, carries, word, except)

    unfold sorting.class(last)
  }
}

// The slots have the words of the groups before `end`, and no others.
spec fn Sorting.has_counted(self, slots: [Slot], list: [Run], carries: Carries, end: Int) -> Bool {
  opaque

  not are_keyed(list, @length)
    or every word: Word { @has_counted_word(slots, list, carries, end, word) }
}

spec fn Sorting.has_counted_word(
  self,
  slots: [Slot],
  list: [Run],
  carries: Carries,
  end: Int,
  word: Word,
) -> Bool {
  table.slots_with(slots, word) <= Int(@group(word) < end) and every except: Variety? {
    table.agree(
      table.tallied(slots, word, except),
      if @group(word) < end { table.sighted(list, carries, @length, word, except) } else { 0 },
      except,
    )
  }
}

proof fn one_more_group(
  sorting: Sorting,
  slots: [Slot],
  more: [Slot],
  list: [Run],
  grouped: [Run],
  carries: Carries,
  group: Int,
) {
  spec (first, end) = (group * owner_classes, (group + 1) * owner_classes)
  spec (start, stop) = (sorting.below(list, first), sorting.below(list, end))

  require sorting.is_done(list, grouped, list.size),
    sorting.has_counted(slots, list, carries, group)
  require start <= stop <= grouped.size,
    table.is_tally(more, grouped[start..stop], carries, sorting.length, spans.whole)

  claim sorting.has_counted(slots + more, list, carries, group + 1)

  if not are_keyed(list, sorting.length) { return }
  prove every word: Word {
    sorting.has_counted_word(slots + more, list, carries, group + 1, word)
  } by {
    table.tally_of_word(more, grouped[start..stop], carries, sorting.length, word)
    prove every except: Variety? {
      table.sighted(grouped[start..stop], carries, sorting.length, word, except)
        == if sorting.group(word) == group {
          table.sighted(list, carries, sorting.length, word, except)
        } else {
          0
        }
    } by {
      classes_are_together(sorting, list, grouped, first, end, carries, word, except)
      word_is_in_one_group(sorting, list, group, carries, word, except)
    }
  }
}

proof fn all_groups_are_counted(sorting: Sorting, slots: [Slot], list: [Run], carries: Carries) {
  require sorting.group_count > 0, sorting.has_counted(slots, list, carries, sorting.group_count)
  claim if are_keyed(list, sorting.length) {
    table.is_tally(slots, list, carries, sorting.length, spans.whole)
  }
}

proof fn slots_are_own_words(
  held: [Run],
  old_carries: Carries,
  merged: [Run],
  carries: Carries,
  slots: [Slot],
  length: Length,
) {
  require is_merged_from(held, old_carries, merged, carries, length)
  require if are_keyed(merged, length) {
    table.is_tally(slots, merged, carries, length, spans.whole)
  }

  claim if are_keyed(held, length) {
    every word: Word {
      every variety: Variety {
        has_slot(slots, word, variety) == is_own(held, word, variety, length)
      }
    }
  }

  if not are_keyed(held, length) { return }
  prove every word: Word {
    every variety: Variety {
      has_slot(slots, word, variety) == is_own(held, word, variety, length)
    }
  } by {
    merging_keeps_own_words(held, old_carries, merged, carries, word, variety, length)
    slot_is_own_word(merged, carries, slots, word, variety, length)
  }
}

proof fn merging_keeps_own_words(
  held: [Run],
  old_carries: Carries,
  merged: [Run],
  carries: Carries,
  word: Word,
  variety: Variety,
  length: Length,
) {
  require are_keyed(held, length), is_merged_from(held, old_carries, merged, carries, length)
  claim is_own(merged, word, variety, length) == is_own(held, word, variety, length)

  // A variety's own word is ruled out for any other.
  other = table.another(variety)
  prove (rivals(held, word, other, length) == 0) == (rivals(merged, word, other, length) == 0)
}

proof fn slot_is_own_word(
  list: [Run],
  carries: Carries,
  slots: [Slot],
  word: Word,
  variety: Variety,
  length: Length,
) {
  require are_keyed(list, length), table.is_tally(slots, list, carries, length, spans.whole)
  claim has_slot(slots, word, variety) == is_own(list, word, variety, length)

  if is_own(list, word, variety, length) {
    table.no_lost_word(slots, list, carries, length, word, variety)
  }

  if slots.first_where(slot => slot.word == word and slot.owner() == variety) is some(slot) {
    table.no_false_owner(slots, list, carries, length, slot)
  }
}

proof fn only_run(list: [Run], run: Run) {
  require have_own_letters(list), list.has(run), run.size() > 0
  claim counted(list, run.letters()) == run.count()
    and carriers(list, run.letters()) == Int(run.may_carry())

  if list.find(run) is some(at) {
    prove list.without(at).count(other => other.size() > 0 and other.letters() == run.letters())
      == 0

    prove counted(list.without(at), run.letters()) == 0
      and carriers(list.without(at), run.letters()) == 0
  }
}
