// Judges a tuber by how much of each variety's markers it has.
import ./catalog { Heading }
import ./findings { Positive }

pub type Percent = Int where 1 <= it <= 100

// How many markers a tuber has of each variety, by its number. Those with none are left out, since
// there can be a great many tubers and varieties.
pub type Found = Map<Int, Int>

pub data Share { variety: Int, found: Int, total: Positive }

pub type Verdict = no_match | named(variety: Int) | mixture(match_count: Int)

// Returns a share for each variety that has markers, in the list's order.
pub fn shares_of(headings: [Heading], found: Found) -> List<Share> {
  var shares = List<Share>()
  for variety, heading in headings {
    if heading.marker_count == 0 { continue }
    shares.push(Share { variety, found: found.get(variety) else 0, total: heading.marker_count })
  }

  shares
}

pub fn verdict(shares: [Share], min_share: Percent) -> Verdict {
  matching = shares.filter(share => share.matches(min_share))
  match matching[..] {
    [] => :no_match
    [only] => :named(only.variety)
    else => :mixture(matching.size)
  }
}

fn Share.matches(self, min_share: Percent) -> Bool {
  100 * i128(@found) >= min_share * i128(@total)
}

// Returns the `top` highest shares, with the highest first. Those that tie keep their order.
pub fn highest(take shares: List<Share>, top: Positive) -> List<Share> {
  shares.sort_with((a, b) => a.is_above(b))
  shares.truncate(top)
  shares
}

fn Share.is_above(self, other: Share) -> Bool {
  i128(@found) * other.total > i128(other.found) * @total
}

// It's rounded down, so that a share which just fails to match never looks as if it did.
pub fn Share.tenths_of_percent(self) -> Int { Int(1000 * i128(@found) / @total) }
