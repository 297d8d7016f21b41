import random
import ./made_up { any_letters }

fn run_of(letters: Str, length: Length) -> Run {
  var halves = [u64(0), 0]
  for at, letter in letters.bytes {
    halves[at / 32] |= u64("ACGT".bytes.find_or_end(letter)) << (2 * (at % 32))
  }

  Run.sighting(halves[0], halves[1], 0, u8(letters.size - length + 1), length, 0)
}

fn pages_of(list: [Text], length: Length) -> Pages {
  var all = Pages.new(), spare = pages.Spare.new()
  all.extend(list.map(letters => run_of(letters, length)), edit spare)
  all
}

// Returns the letters of the runs that get through.
fn sifted(shared: [Text], list: [Text], length: Length, are_new: Bool) -> List<Text> {
  var sifting = Sieve.new(length), kept = List<Run>()
  sifting.learn(pages_of(shared, length))
  sifting.sift(pages_of(list, length), are_new, edit kept)
  kept.map(run => list.first_where(letters => run_of(letters, length) == run) else "?")
}

test "a shared run's start and end are dropped, and so is a new copy of it" {
  list: List<Text> = ["GATTACA", "GATTA", "TACA", "ATTAC", "GATTC", "GATTACAA", "AGATTACA"]
  expect sifted(["GATTACA"], list, 4, true) == list[3..]
  expect sifted(["GATTACA"], list, 4, false) == list[..1] + list[3..]
  expect sifted([], list + ["AAAA"], 4, each(false, true)) == list + ["AAAA"]
}

test "a run is only dropped if a shared one has all its letters" (
  seed: u32,
  length: Length,
  are_new: Bool,
) {
  // The letters are mostly alike, so that many runs only just differ.
  var rng = random.new(seed), list = List<Text>()
  genome = any_letters(edit rng, 90, "AAAAAAAAAAACGT")
  for _ in 0..300 {
    size = rng.between(length, min(length + runs.max_windows - 1, runs.max_letters))
    list.push(genome[rng.below(40)..][..size])
  }

  shared = list[..20]
  kept = sifted(shared, list, length, are_new)
  for letters in list {
    has_it = shared.any(other => other.contains(letters) and (are_new or other != letters))
    expect kept.has(letters) or has_it
  }
}
