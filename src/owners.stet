// Who a string belongs to: one variety, or more than one. Which ones share it is never needed.

// A variety's number, or else `shared_mark`.
pub type Owner = u16

pub const shared_mark: Owner = 0xffff
pub const max_varieties = Int(shared_mark)

pub type Variety = u16 where it != shared_mark

// Returns a string's owner once two sets of its sightings have been put together.
pub inline fn combined(one: Owner, other: Owner) -> Owner {
  if one == other { one } else { shared_mark }
}

// What's recorded for a string once the runs or slots with these owners have been merged into one.
spec fn recorded_owner(parts: [Owner]) -> Owner {
  latest = parts.last() else return 0
  if parts.size == 1 { latest } else { combined(recorded_owner(parts[..parts.size - 1]), latest) }
}

// One owner or a mark says all that a list of owners would: a variety is the owner exactly when it
// owned every part. A part is one sighting, or else was merged in the same way.
pub proof fn owner_is_the_only_one(parts: [Owner], variety: Variety) {
  require parts.size > 0
  claim (recorded_owner(parts) == variety) == every part in parts { part == variety }

  if parts.size > 1 { owner_is_the_only_one(parts[..parts.size - 1], variety) }
}
