// Judges a tuber by how much of each variety's markers it has.
import ./catalog { Heading }
import ./numbers { Positive }

pub type Percent = Int where 1 <= it <= 100

// How many markers a tuber has of each variety, by its number. Those with none are left out, since
// there can be a great many tubers and varieties.
pub type Evidence = Map<Int, Int>

pub data Share { variety: Int, found: Int, total: Positive }

pub type Verdict = no_match | named(variety: Int) | mixture(match_count: Int)

// The variety has markers, and the tuber has at least `min_share` percent of them.
pub spec fn is_match(
  variety: Int,
  headings: [Heading],
  evidence: Evidence,
  min_share: Int,
) -> Bool {
  0 <= variety < headings.size
    and headings[variety].marker_count > 0
    and 100 * (evidence.get(variety) else 0) >= min_share * headings[variety].marker_count
}

// How many of the first `end` varieties match.
pub spec fn match_count(end: Int, headings: [Heading], evidence: Evidence, min_share: Int) -> Int {
  range_list(0, end).count(variety => is_match(variety, headings, evidence, min_share))
}

pub spec fn Share.is_from(self, headings: [Heading], evidence: Evidence) -> Bool {
  0 <= @variety < headings.size
    and @total == headings[@variety].marker_count
    and @found == (evidence.get(@variety) else 0)
}

spec fn are_in_list_order(shares: [Share]) -> Bool {
  every later in 0..shares.size {
    every at in 0..later { shares[at].variety < shares[later].variety }
  }
}

// Returns a share for each variety that has markers, in the list's order.
pub fn shares_of(headings: [Heading], evidence: Evidence) -> List<Share> {
  claim are_in_list_order(result) and every share in result { share.is_from(headings, evidence) }
  claim result.size == headings.count(heading => heading.marker_count > 0)
  claim every variety, heading in headings {
    heading.marker_count == 0 or any share in result { share.variety == variety }
  }

  claim every min_share: Percent {
    result.count(share => share.matches(min_share))
      == match_count(headings.size, headings, evidence, min_share)
  }

  var shares = List<Share>()
  for variety, heading in headings {
    invariant every min_share: Percent {
      shares.count(share => share.matches(min_share))
        == match_count(variety, headings, evidence, min_share)
    }

    if heading.marker_count == 0 { continue }
    shares.push(Share { variety, found: evidence.get(variety) else 0, total: heading.marker_count })
  }

  shares
}

pub fn verdict(headings: [Heading], evidence: Evidence, min_share: Percent) -> Verdict {
  // A tuber is given a variety's name exactly when that variety matches, and no other does.
  claim every variety: Int {
    (result is :named(given) and given == variety)
      == (is_match(variety, headings, evidence, min_share) and every other in 0..headings.size {
        other == variety or not is_match(other, headings, evidence, min_share)
      })
  }

  claim (result is :no_match)
    == every variety in 0..headings.size { not is_match(variety, headings, evidence, min_share) }

  claim if result is :mixture(count) {
    count == match_count(headings.size, headings, evidence, min_share)
  }

  // A tuber is never given the name of a variety that it has nothing of, or if it has every marker
  // of another.
  claim if result is :named(given) {
    (evidence.get(given) else 0) > 0 and every other, heading in headings {
      other == given
        or heading.marker_count == 0
        or (evidence.get(other) else 0) < heading.marker_count
    }
  }

  matching = shares_of(headings, evidence).filter(share => share.matches(min_share))
  match matching[..] {
    [] => :no_match
    [only] => :named(only.variety)
    else => :mixture(matching.size)
  }
}

fn Share.matches(self, min_share: Percent) -> Bool {
  100 * i128(@found) >= min_share * i128(@total)
}

// Returns the `top` highest shares, with the highest first. Those that tie keep their order.
pub fn highest(take shares: List<Share>, top: Positive) -> List<Share> {
  proved require are_in_list_order(shares)
  claim result.size == min(old shares.size, top)
  claim every share in result { (old shares).has(share) }
  claim every later in 0..result.size {
    every at in 0..later { result[at].ranks_before(result[later]) }
  }

  claim every other in old shares {
    result.has(other) or every share in result { share.ranks_before(other) }
  }

  shares.sort_with((a, b) => a.is_above(b))
  shares.truncate(top)
  shares
}

spec fn Share.ranks_before(self, other: Share) -> Bool {
  @found * other.total > other.found * @total
    or (@found * other.total == other.found * @total and @variety < other.variety)
}

fn Share.is_above(self, other: Share) -> Bool {
  i128(@found) * other.total > i128(other.found) * @total
}

// It's rounded down, so that a share which just fails to match never looks as if it did.
pub fn Share.tenths_of_percent(self) -> Int {
  claim if @found >= 0 { result * @total <= 1000 * @found < (result + 1) * @total }

  Int(1000 * i128(@found) / @total)
}
