part of duplicates

const nowhere = -1

// The first `count` losses are those of the items that have a place, each at its place.
spec fn are_listed(places: [Int], losses: [Loss], count: Int) -> Bool {
  count <= losses.size
    and (every n in 0..count {
      losses[n].loser < places.size and places[losses[n].loser] == n
    })
    and every i in 0..places.size {
      places[i] == nowhere or (0 <= places[i] < count and losses[places[i]].loser == i)
    }
}

spec fn winners_differ(names: [Name], has_won: [Bool]) -> Bool {
  names.size == has_won.size and every j in 0..names.size {
    every i in 0..names.size {
      if i != j and has_won[i] and has_won[j] { names[i] != names[j] }
    }
  }
}

// It lost to a winner, and no other winner has its name.
spec fn is_fair(loss: Loss, names: [Name], has_won: [Bool]) -> Bool {
  names.size == has_won.size
    and loss.loser < names.size
    and loss.winner < names.size
    and has_won[loss.winner]
    and not has_won[loss.loser]
    and every i in 0..names.size {
      if has_won[i] and names[i] == names[loss.loser] { i == loss.winner }
    }
}

// No winner has its name.
spec fn is_new(item: u32, names: [Name], has_won: [Bool]) -> Bool {
  names.size == has_won.size and item < names.size and every i in 0..names.size {
    if has_won[i] { names[i] != names[item] }
  }
}

// Those that find themselves in their cells have won too.
spec fn with_new_winners(has_won: [Bool], places: [Int], homes: [u32], cells: [u32]) -> List<Bool> {
  opaque

  require places.size == has_won.size
  claim result.size == has_won.size
  claim every i in 0..result.size {
    result[i] == (has_won[i] or is_at_home(i, places, homes, cells))
  }

  range_list(0, has_won.size)
    .map(i => has_won.get(i) == true or is_at_home(i, places, homes, cells))
}

spec fn is_at_home(i: Int, places: [Int], homes: [u32], cells: [u32]) -> Bool {
  0 <= i < places.size
    and 0 <= places[i] < homes.size
    and homes[places[i]] < cells.size
    and cells[homes[places[i]]] == i
}
