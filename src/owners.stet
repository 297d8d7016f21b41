// Who a string belongs to: one variety, or more than one. Which ones share it is never needed.

// A variety's number, or else `shared_mark`.
pub type Owner = u16

pub const shared_mark: Owner = 0xffff
pub const max_varieties = Int(shared_mark)

pub type Variety = u16 where it != shared_mark

// Returns a string's owner once two sets of its sightings have been put together.
pub inline fn combined(one: Owner, other: Owner) -> Owner {
  if one == other { one } else { shared_mark }
}
