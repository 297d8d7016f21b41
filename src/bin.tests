import random
import ./cutter { Cutter }
import ./made_up { any_letters }
import ./model
import ./owners { Owner, Variety }

fn Bin.add(edit self, letters: Str, variety: Variety, length: Length, is_counted: Bool = true) {
  var cutting = Cutter.new(length), found = List<Run>()
  _ = cutting.cut(letters, variety, 0, Key.max_value(), (run, _) => {
    found.push(if is_counted { run } else { run.uncounted() })
  })

  var arrivals = Pages.new(), spare = Spare.new()
  arrivals.extend(found, edit spare)
  @receive(arrivals)
}

fn Bin.unshared(self, length: Length) -> List<(Text, Owner, Int)> {
  var scratch = Scratch.new(length)
  var found = List<(Text, Owner, Int)>(), emptied = copy self
  _ = emptied.count(edit scratch, slots => found.append(table.unshared_among(slots, length)))
  found.sorted()
}

test "merging leaves one of each run, and the same counts" (seed: u32, length: Length) {
  var rng = random.new(seed), bin = Bin.new(), scratch = Scratch.new(length)
  genome = any_letters(edit rng, 500)

  var samples = List<(Text, u16)>()
  for _ in 0..12 {
    piece: Text = genome[50 * rng.below(6)..][..50 * rng.below(5)]
    letters = if rng.below(2) == 0 { piece } else { model.opposite_strand(piece) }
    variety = u16(rng.below(9) / 7)
    samples.push((letters, variety))
    bin.add(letters, Variety(variety), length)
    if rng.below(2) == 0 { bin.merge(edit scratch, rng.below(2) == 0) }
  }

  expect bin.unshared(length) == model.unshared(samples, length)

  bin.merge(edit scratch, true)
  var stored = List<Run>()
  bin.sample_into(1, edit stored)
  expect Set.of(stored.map(run => run.letters())).size == stored.size
  expect bin.unshared(length) == model.unshared(samples, length)
}

test "a run's count is exact past seven bits, however it's added up" {
  (count, times, is_thorough) = (each(63, 64, 127, 128, 129, 1000), each(1, 3), each(false, true))
  var bin = Bin.new(), scratch = Scratch.new(4)
  for _ in 0..times {
    bin.add("AAAA>".repeat(count) + "CCCC", 1, 4)
    bin.merge(edit scratch, is_thorough)
  }

  expect bin.unshared(4) == [("AAAA", 1, count * times), ("CCCC", 1, times)]
  bin.merge(edit scratch, true)
  expect bin.size() <= 2 + runs_per_carry
}

test "merging an uncounted run changes no count, but can make a run shared" {
  (count, is_thorough) = (each(1, 127, 1000), each(false, true))
  var bin = Bin.new(), scratch = Scratch.new(4)
  bin.add("AAAA>CCCC>AGGA>AGGA", 0, 4, is_counted: false)
  bin.add("CCCC", 1, 4, is_counted: false)
  bin.merge(edit scratch, is_thorough)
  bin.add("AAAA>CCCC>".repeat(count), 0, 4)
  bin.merge(edit scratch, is_thorough)
  bin.add("AAAA", 0, 4, is_counted: false)
  expect bin.unshared(4) == [("AAAA", 0, count), ("AGGA", 0, 0)]
}

test "a large count stays with its run, and is forgotten with it" {
  var bin = Bin.new(), scratch = Scratch.new(4)
  bin.add("AAAA>CCCC>".repeat(300), 0, 4)
  bin.merge(edit scratch, false)
  bin.retain(edit scratch, (run, _) => run.windows(4)[0] == 0)
  expect bin.unshared(4) == [("AAAA", 0, 300)]

  bin.add("CCCC>".repeat(100), 1, 4)
  bin.merge(edit scratch, false)
  expect bin.unshared(4) == [("AAAA", 0, 300), ("CCCC", 1, 100)]
}

test "varieties whose numbers differ in any one bit are told apart" {
  other = Variety(1 << each(0..16))
  var bin = Bin.new(), scratch = Scratch.new(4)
  bin.add("AAAC>CCCA", 0, 4)
  bin.merge(edit scratch, each(false, true))
  bin.add("GTTT>AGGA", other, 4)
  expect bin.unshared(4) == [("AGGA", other, 1), ("CCCA", 0, 1)]
}
