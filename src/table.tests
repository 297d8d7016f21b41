import random
import ./cutter { Cutter }
import ./made_up { any_letters }
import ./minimizers { Key }
import ./model
import ./owners { Variety }

// Returns the string, the owner and the count of each slot that isn't shared. The tests of bins and
// of the counter use this too.
pub fn unshared_among(slots: [Slot], length: Length) -> List<(Text, Owner, Int)> {
  slots
    .filter(slot => slot.owner() != owners.shared_mark)
    .map(slot => (dna.spell(slot.word, length), slot.owner(), slot.count()))
}

fn runs_of(samples: [(Text, u16)], length: Length) -> List<Run> {
  var cutting = Cutter.new(length), found = List<Run>()
  for (letters, variety) in samples {
    _ = cutting.cut(letters, Variety(variety), 0, Key.max_value(), (run, _) => found.push(run))
  }

  found
}

// The windows of `uncounted` come first, with a count of zero.
fn unshared(
  edit counts: Table,
  capacity: Size,
  samples: [(Text, u16)],
  uncounted: [(Text, u16)] = [],
) -> List<(Text, Owner, Int)> {
  length = counts.length
  var found = List<(Text, Owner, Int)>()
  group = runs_of(uncounted, length).map(run => run.uncounted()) + runs_of(samples, length)
  _ = counts.count(group, Map(), capacity, slots => found.append(unshared_among(slots, length)))
  found.sorted()
}

test "a word is shared for good once a second variety has it" {
  var counts = Table.new(3)
  expect unshared(edit counts, min_capacity, [
    ("AAA>CAC>CAC", 0),
    ("GTG>GAA", 65_534),
    ("CAC>TTT", 0),
  ]) == [("AAA", 0, 2), ("GAA", 65_534, 1)]
}

test "an uncounted sighting adds nothing to a word's count, but can make it shared" {
  var counts = Table.new(3)
  expect unshared(edit counts, min_capacity, [("AAA>CAC", 0)], [("AAA>AGA", 0), ("CAC", 1)])
    == [("AAA", 0, 1), ("AGA", 0, 0)]
}

test "a shared word whose count is zero is kept when the table is full" {
  var counts = Table.new(3)
  uncounted: [(Text, u16)] = [("CAC", 0), ("CAC", 1), ("AAA>".repeat(2 * min_capacity), 0)]
  expect unshared(edit counts, min_capacity, [("CAC", 0)], uncounted) == [("AAA", 0, 0)]
}

test "a count is exact past 16 bits" {
  count = each(65_535, 65_536, 131_073)
  var counts = Table.new(31)
  expect unshared(edit counts, 1000, [("T".repeat(count + 30), 1)]) == [("A".repeat(31), 1, count)]
}

test "it counts every word, however often it has been full" (seed: u32, length: Length) {
  var rng = random.new(seed)
  genome = any_letters(edit rng, 300)

  var counts = Table.new(length)
  capacity = rng.between(min_capacity, 400)
  for _ in 0..2 {
    samples = List.filled_by(6, _ => {
      (Text(genome[rng.below(200)..][..rng.below(100)]), u16(rng.below(9) / 6))
    })

    expect unshared(edit counts, capacity, samples) == model.unshared(samples, length)
    expect counts.slots.size <= capacity
  }
}
