// Who a string belongs to: one variety, or more than one. Which ones share it is never needed.

// A variety's number, or else `shared_mark`.
pub type Owner = u16

pub const shared_mark: Owner = 0xffff
pub const max_varieties = Int(shared_mark)

pub type Variety = u16 where it != shared_mark

// Returns a string's owner once `variety` has been seen to have it. `owner` means nothing for a
// string that's new.
pub inline fn after_sighting(is_new: Bool, owner: Owner, variety: Variety) -> Owner {
  // No branch, since whether a string is new can't be predicted.
  if is_new | (owner == variety) { variety } else { shared_mark }
}

// Returns a string's owner once two sets of its sightings have been put together.
pub inline fn combined(one: Owner, other: Owner) -> Owner {
  if one == other { one } else { shared_mark }
}

// What a slot records after a string has been seen in these varieties, in this order.
spec fn recorded_owner(sightings: [Variety]) -> Owner {
  latest = sightings.last() else return 0
  earlier = sightings[..sightings.size - 1]
  after_sighting(earlier.is_empty(), recorded_owner(earlier), latest)
}

// One owner or a mark says all that a list of owners would: a variety is the owner exactly when
// every sighting was in it.
pub proof fn owner_is_the_only_one(sightings: [Variety], variety: Variety) {
  require sightings.size > 0
  claim (recorded_owner(sightings) == variety) == every seen in sightings { seen == variety }

  if sightings.size > 1 {
    owner_is_the_only_one(sightings[..sightings.size - 1], variety)
  }
}
