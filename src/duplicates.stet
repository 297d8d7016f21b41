// Finds the equal items of a list by hashing, with no branch that depends on the items.
//
// Every item writes its position into the cell that it hashes to, and the first item wins. A loser
// is then merged into the winner if they're equal, and otherwise tries again with another hash.
// Equal items always hash alike, so they stay together until one of them wins. A cell is only read
// after it has been written in the same round, so the cells never have to be cleared.
part proofs/duplicates

const first_multiplier: u64 = 0x9e37_79b9_7f4a_7c15
const multiplier_step: u64 = 0xd6e8_feb8_6659_fd93

pub type Name = (u64, u64)

// Items are equal if they have the same name.
pub trait Mergeable {
  spec name(self) -> Name
  spec is_used(self) -> Bool
}

data Loss { loser: u32, winner: u32 }

// Scratch space, which grows to suit the longest list.
pub type Merger { cells: List<u32> = [], homes: List<u32> = [], losses: List<Loss> = [] }

pub fn Merger.new() -> Merger { Merger {} }

// Merges each item into the first that equals it. `hash` mixes an item with the odd number that
// it's given, and only its top bits are used. If two items are equal, `merge` adds the second to
// the first, leaves the second unused and returns true.
pub inline fn Merger.merge_equal<T: Plain + Mergeable>(
  edit self,
  edit items: [T],
  hash: fn(T, u64) -> u64,
  merge: fn(edit T, edit T) -> Bool,
) {
  require items.size <= 1 << 30

  // Of any two equal items, one has been merged away.
  claim every j in 0..items.size {
    every i in 0..j {
      if items[i].is_used() and items[j].is_used() { items[i].name() != items[j].name() }
    }
  }

  // There are two to four cells for each item.
  bits = u64(items.size).bit_width() + 1
  @cells.grow_to(1 << bits, 0)
  @homes.grow_to(items.size, 0)
  @losses.grow_to(items.size, Loss { loser: 0, winner: 0 })
  edit cells = @cells[..]
  edit homes = @homes[..items.size]
  edit losses = @losses[..items.size]

  // An item has won, or has a place among the losses, or has been merged away.
  spec names = items.map(item => item.name())
  spec var has_won = items.map(_ => false)
  spec var places = items.map(_ => nowhere)

  var multiplier = first_multiplier
  for i in 0..items.size {
    invariant every j in 0..i { homes[j] == home_of(hash(items[j], multiplier), bits) }

    homes[i] = home_of(hash(items[i], multiplier), bits)
  }

  prove every i in 0..items.size {
    every j in 0..items.size {
      if names[i] == names[j] { homes[i] == homes[j] }
    }
  }

  for i in reverse 0..items.size {
    invariant every j in i..items.size {
      homes[j] < cells.size and cells[homes[j]] < items.size and homes[cells[homes[j]]] == homes[j]
    }

    cells[homes[i]] = u32(i)
  }

  spec has_won = range_list(0, items.size)
    .map(i => cells.get(homes.get(i) else 0) is some(winner) and winner == i)
  prove every i in 0..items.size { has_won[i] == (cells[homes[i]] == i) }
  var count = 0
  for i, home in homes {
    invariant 0 <= count <= i and places.size == items.size
    invariant are_listed(places, losses, count)
    invariant every j in 0..items.size { (places[j] != nowhere) == (j < i and not has_won[j]) }
    invariant every n in 0..count { losses[n].winner == cells[homes[losses[n].loser]] }

    loss = Loss { loser: u32(i), winner: cells[home] }
    losses[count] = loss
    spec places[i] = if loss.loser != loss.winner { count } else { nowhere }
    count += Int(loss.loser != loss.winner)
  }

  while count > 0 {
    invariant 0 <= count <= items.size and places.size == items.size and has_won.size == items.size
    invariant are_listed(places, losses, count)
    invariant winners_differ(names, has_won)
    invariant every n in 0..count { is_fair(losses[n], names, has_won) }
    invariant every i in 0..items.size {
      if has_won[i] or places[i] != nowhere {
        items[i].name() == names[i] and (items[i].is_used() or not (old items)[i].is_used())
      } else {
        not items[i].is_used()
      }
    }

    // If this loop dropped the losers that it merged, each pass would have to wait for the last.
    for n, loss in losses[..count] {
      invariant every m in 0..n {
        homes[m] == Int(names[losses[m].loser] != names[losses[m].winner])
      }

      invariant every i in 0..items.size {
        if has_won[i] or places[i] >= n or (places[i] != nowhere and homes[places[i]] == 1) {
          items[i].name() == names[i] and (items[i].is_used() or not (old items)[i].is_used())
        } else {
          not items[i].is_used()
        }
      }

      prove places[loss.loser] == n and has_won[loss.winner] and not has_won[loss.loser]
      var first = items[loss.winner], second = items[loss.loser]
      homes[n] = u32(Int(not merge(edit first, edit second)))
      (items[loss.winner], items[loss.loser]) = (first, second)
    }

    spec (earlier, earlier_places) = (losses, places)
    spec places = items.map(_ => nowhere)
    var unmatched = 0
    for n in 0..count {
      invariant 0 <= unmatched <= n and places.size == items.size
      invariant every m in n..count { losses[m].loser == earlier[m].loser }
      invariant are_listed(places, losses, unmatched)
      invariant every i in 0..items.size {
        (places[i] != nowhere) == (0 <= earlier_places[i] < n and homes[earlier_places[i]] == 1)
      }

      prove earlier_places[losses[n].loser] == n
      spec places[losses[n].loser] = if homes[n] == 1 { unmatched } else { nowhere }
      losses[unmatched].loser = losses[n].loser
      unmatched += homes[n]
    }

    prove every n in 0..unmatched { is_new(losses[n].loser, names, has_won) }
    prove every n in 0..unmatched { items[losses[n].loser].name() == names[losses[n].loser] }
    multiplier *%= multiplier_step
    for n in reverse 0..unmatched {
      invariant every m in n..unmatched {
        homes[m] == home_of(hash(items[losses[m].loser], multiplier), bits)
      }

      invariant every m in n..unmatched {
        homes[m] < cells.size
          and cells[homes[m]] < items.size
          and places[cells[homes[m]]] >= n
          and homes[places[cells[homes[m]]]] == homes[m]
      }

      i = losses[n].loser
      homes[n] = home_of(hash(items[i], multiplier), bits)
      cells[homes[n]] = i
    }

    spec (tried, tried_places) = (losses, places)
    prove every n in 0..unmatched {
      every m in 0..unmatched {
        if names[tried[n].loser] == names[tried[m].loser] { homes[n] == homes[m] }
      }
    }

    spec has_won = with_new_winners(has_won, places, homes, cells)
    spec places = items.map(_ => nowhere)
    prove winners_differ(names, has_won)
    count = 0
    for n in 0..unmatched {
      invariant 0 <= count <= n and places.size == items.size
      invariant every m in n..unmatched { losses[m].loser == tried[m].loser }
      invariant are_listed(places, losses, count)
      invariant every i in 0..items.size {
        (places[i] != nowhere) == (0 <= tried_places[i] < n and not has_won[i])
      }

      invariant every m in 0..count { is_fair(losses[m], names, has_won) }

      loss = Loss { loser: losses[n].loser, winner: cells[homes[n]] }
      prove tried_places[loss.loser] == n
      prove has_won[loss.loser] == (loss.loser == loss.winner)
      prove if loss.loser != loss.winner { is_fair(loss, names, has_won) }
      losses[count] = loss
      spec places[loss.loser] = if loss.loser != loss.winner { count } else { nowhere }
      count += Int(loss.loser != loss.winner)
    }
  }
}

inline fn home_of(hash: u64, bits: Int) -> u32 {
  require 1 <= bits <= 64

  u32.wrap(hash >> (64 - bits))
}
