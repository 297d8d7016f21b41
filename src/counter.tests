import random
import ./model

fn unshared(counter: Counter) -> Map<Text, (Variety, Int)> {
  var found = Map<Text, (Variety, Int)>()
  for part in counter.shards {
    part.each_unshared((word, variety, count) => {
      found[dna.spell(word, counter.length)] = (variety, count)
    })
  }

  found
}

test "a window on the other strand is the same string" {
  var counter = Counter.new(4, 1024)
  counter.add("AAACC", 0)
  counter.add("GTTT>GGGG>CCCC", 1)
  expect unshared(counter) == Map.of_pairs([("AACC", (0, 1)), ("CCCC", (1, 2))])
}

test "each window is counted once, wherever the parts meet" (seed: u32, length: Length, size: u8) {
  var rng = random.new(seed), letters = ""
  for _ in 0..size { letters.push("ACGT"[rng.below(4)]) }

  var counter = Counter.new(length, 64 * 1024), expected = Map<Text, (Variety, Int)>()
  counter.add(letters, 3)
  for window in model.windows(letters, length) { expected.get_or_insert(window, (3, 0)).1 += 1 }
  expect unshared(counter) == expected
}

test "the table is no larger than it's allowed to be" {
  max_bytes = each(64, 127, 1000, 40_000, 3_000_000)
  slots = Counter.new(31, max_bytes).shards.sum(part => part.capacity())
  expect max_bytes / 2 <= 16 * slots and 12 * slots <= max_bytes
}

test "passes over several shards count each word once, and nearly fill the table" {
  var rng = random.new(1), letters = ""
  for _ in 0..12_000 { letters.push("ACGT"[rng.below(4)]) }

  var expected = Map<Text, (Variety, Int)>()
  for window in model.windows(letters, 8) { expected.get_or_insert(window, (0, 0)).1 += 1 }

  var counter = Counter.new(8, 2 * min_shard_buckets * bucket_bytes), passes = 1
  var found = Map<Text, (Variety, Int)>()
  expect counter.shards.size == 2
  loop {
    counter.add(letters, 0)
    next = counter.end_pass()
    for window, entry in unshared(counter) {
      expect not found.has(window)
      found[window] = entry
    }

    counter.begin_pass(next else break)
    passes += 1
  }

  expect found == expected

  // A pass aims a little short of a full table, so that it seldom has to narrow.
  expect passes == expected.size.ceil_div(2 * counter.shards[0].capacity() * 7 / 8)
}

test "each window is counted once, wherever the blocks meet" {
  var counter = Counter.new(32, 1024)
  size = part_count * block_size + each(0, 31, 600)
  counter.add("A".repeat(size), 0)
  expect unshared(counter) == Map.of_pairs([("A".repeat(32), (0, size - 31))])
}
