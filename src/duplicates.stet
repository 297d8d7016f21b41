// Finds the equal items of a list by hashing, with no branch that depends on the items.
//
// Every item writes its position into the cell that it hashes to, and the first item wins. A loser
// is then merged into the winner if they're equal, and otherwise tries again with another hash.
// Equal items always hash alike, so they stay together until one of them wins. A cell is only read
// after it has been written in the same round, so the cells never have to be cleared.

const first_multiplier: u64 = 0x9e37_79b9_7f4a_7c15
const multiplier_step: u64 = 0xd6e8_feb8_6659_fd93

data Loss { loser: u32, winner: u32 }

// Scratch space, which grows to suit the longest list.
pub type Index { cells: List<u32> = [], homes: List<u32> = [], losses: List<Loss> = [] }

pub fn Index.new() -> Index { Index {} }

// Merges each item into the first that equals it. `hash` mixes an item with the odd number that
// it's given, and only its top bits are used. If two items are equal, `merge` adds the second to
// the first, marks the second as unused and returns true.
pub inline fn Index.merge_equal<T: Plain>(
  edit self,
  edit items: [T],
  hash: fn(T, u64) -> u64,
  merge: fn(edit T, edit T) -> Bool,
) {
  require items.size <= 1 << 30

  // There are two to four cells for each item.
  bits = u64(items.size).bit_width() + 1
  @cells.grow_to(1 << bits, 0)
  @homes.grow_to(items.size, 0)
  @losses.grow_to(items.size, Loss { loser: 0, winner: 0 })
  edit cells = @cells[..]
  edit homes = @homes[..items.size]
  edit losses = @losses[..items.size]

  var multiplier = first_multiplier
  for i in 0..items.size {
    homes[i] = u32.wrap(hash(items[i], multiplier) >> (64 - bits))
  }

  for i in reverse 0..items.size { cells[homes[i]] = u32(i) }

  var count = 0
  for i, home in homes {
    loss = Loss { loser: u32(i), winner: cells[home] }
    losses[count] = loss
    count += Int(loss.loser != loss.winner)
  }

  while count > 0 {
    // If this loop dropped the losers that it merged, each pass would have to wait for the last.
    for n, loss in losses[..count] {
      var first = items[loss.winner], second = items[loss.loser]
      homes[n] = u32(Int(not merge(edit first, edit second)))
      (items[loss.winner], items[loss.loser]) = (first, second)
    }

    var unmatched = 0
    for n in 0..count {
      losses[unmatched].loser = losses[n].loser
      unmatched += homes[n]
    }

    multiplier *%= multiplier_step
    for n in reverse 0..unmatched {
      i = losses[n].loser
      homes[n] = u32.wrap(hash(items[i], multiplier) >> (64 - bits))
      cells[homes[n]] = i
    }

    count = 0
    for n in 0..unmatched {
      loss = Loss { loser: losses[n].loser, winner: cells[homes[n]] }
      losses[count] = loss
      count += Int(loss.loser != loss.winner)
    }
  }
}
