// Who a string belongs to: one variety, or more than one. Which ones share it is never needed.

// A variety's number, or else `shared_mark`.
pub type Owner = u16

pub const shared_mark: Owner = 0xffff
pub const max_varieties = Int(shared_mark)

pub type Variety = u16 where it != shared_mark

// Returns a string's owner once `variety` has been seen to have it. `owner` means nothing for a
// string that's new.
pub inline fn after_sighting(is_new: Bool, owner: Owner, variety: Variety) -> Owner {
  // No branch, since whether a string is new can't be predicted.
  if is_new | (owner == variety) { variety } else { shared_mark }
}
