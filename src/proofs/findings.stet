part of findings

spec fn all_describe(by_owner: [Finding], slots: [Slot], criteria: Criteria) -> Bool {
  0 < by_owner.size <= owners.max_varieties + 1
    and every at in 1..by_owner.size { by_owner[at].describes(slots, at - 1, criteria) }
}

spec fn marker_of(slot: Slot) -> Marker { Marker { word: slot.word, count: slot.count() } }

spec fn are_usual(slots: [Slot], owner: Owner, cutoff: Marker) -> Bool {
  every slot in slots {
    if slot.owner() == owner {
      not ranks_before(marker_of(slot), cutoff)
    } else {
      slot.owner() == shared_mark
    }
  }
}

spec fn Finding.has_added(self, before: Finding, slot: Slot, criteria: Criteria) -> Bool {
  @marker_count() == before.marker_count() + Int(slot.count() >= criteria.min_count)
    and @rare_count() == before.rare_count() + Int(0 < slot.count() < criteria.min_count)
    and (every listed in @shortlist { listed == marker_of(slot) or before.shortlist.has(listed) })
    and (not before.can_list(before.marker_count(), criteria)
      or @can_list(@marker_count(), criteria))
}

spec fn Finding.has_counted(
  self,
  before: Finding,
  slots: [Slot],
  owner: Owner,
  min_count: Int,
) -> Bool {
  @shortlist == before.shortlist
    and @cutoff == before.cutoff
    and are_usual(slots, owner, @cutoff)
    and @marker_count()
      == before.marker_count() + slots.count(slot => is_marker(slot, owner, min_count))
    and @marker_count() + @rare_count()
      == before.marker_count() + before.rare_count() + slots.count(slot => is_counted(slot, owner))
}

spec fn Finding.has_joined(self, one: Finding, other: Finding, criteria: Criteria) -> Bool {
  @marker_count() == one.marker_count() + other.marker_count()
    and @rare_count() == one.rare_count() + other.rare_count()
    and (every listed in @shortlist { one.shortlist.has(listed) or other.shortlist.has(listed) })
    and (not one.can_list(one.marker_count(), criteria)
      or not other.can_list(other.marker_count(), criteria)
      or @can_list(@marker_count(), criteria))
}

proof fn one_more(before: Finding, after: Finding, slots: [Slot], slot: Slot, criteria: Criteria) {
  require after.has_added(before, slot, criteria)
  claim if before.describes(slots, slot.owner(), criteria) {
    after.describes(slots + [slot], slot.owner(), criteria)
  }
}

proof fn more_usual(
  before: Finding,
  after: Finding,
  slots: [Slot],
  more: [Slot],
  owner: Owner,
  criteria: Criteria,
) {
  require after.has_counted(before, more, owner, criteria.min_count)
  claim if before.describes(slots, owner, criteria) {
    after.describes(slots + more, owner, criteria)
  }
}

proof fn both_joined(
  one: Finding,
  other: Finding,
  joined: Finding,
  slots: [Slot],
  more: [Slot],
  variety: Int,
  criteria: Criteria,
) {
  require joined.has_joined(one, other, criteria)
  require one.describes(slots, variety, criteria), other.describes(more, variety, criteria)
  claim joined.describes(slots + more, variety, criteria)
}

// Slots that are one owner's, or shared, change no other variety's finding.
proof fn others_stand(
  before: [Finding],
  after: [Finding],
  slots: [Slot],
  more: [Slot],
  owner: Owner,
  criteria: Criteria,
) {
  require all_describe(before, slots, criteria), after.size == before.size
  require every slot in more { slot.owner() == owner or slot.owner() == shared_mark }
  require every at in 1..after.size {
    if at == owner + 1 {
      after[at].describes(slots + more, owner, criteria)
    } else {
      after[at] == before[at]
    }
  }

  claim all_describe(after, slots + more, criteria)
}

proof fn ones_are_counted(mask: u16, slots: [Slot], is_set: fn(Slot) -> Bool) {
  require slots.size <= lanes, Int(mask) >> slots.size == 0
  require every k in 0..slots.size { has_bit(mask, k) == is_set(slots[k]) }
  claim mask.count_ones() == slots.count(is_set)

  if slots.size > 0 {
    ones_are_counted(mask >> 1, slots[1..], is_set)
    prove mask.count_ones() == (mask >> 1).count_ones() + Int(has_bit(mask, 0)) by bits
  }
}
