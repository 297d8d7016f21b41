import random
import ./made_up { any_letters }
import ./model
import ./outbox { SparePages }
import ./owners { Owner, Variety }
import ./quality

const lower = ascii_set("acgt")

fn unshared(edit counter: Counter) -> List<(Text, Owner, Int)> {
  length = counter.length
  found = counter.count(List<(Text, Owner, Int)>(), (edit own, slots) => {
    own.append(table.unshared_among(slots, length))
  })

  found.flatten().sorted()
}

// In these tests, a letter in lower case is poorly read.
fn marked(letters: Str) -> List<u8> {
  var batch = copy letters.bytes
  scores = batch.map(letter => if letter is 'a'..='z' { u8('!') } else { u8('~') })
  quality.mark(edit batch, scores, 1)
  batch
}

// Reads each sample in a round of its own. Returns false if the pass has to begin again.
fn Counter.read(edit self, samples: [(Text, u16)]) -> Bool {
  for number, (letters, variety) in samples {
    filled = with SparePages = @take_spare() {
      var empty = @new_outbox()
      _ = empty.add(marked(letters), Variety(variety))
      empty
    }

    if not @add([filled], F64(number + 1) / F64(samples.size)) { return false }
    expect @size <= @capacity
  }

  true
}

// Returns what all the passes found, and how many times the samples were read.
fn Counter.read_in_passes(edit self, samples: [(Text, u16)]) -> (List<(Text, Owner, Int)>, Int) {
  var found = List<(Text, Owner, Int)>(), passes = 0
  loop {
    passes += 1
    if not @read(samples) { continue }
    found.append(unshared(edit self))
    span = @next_span() else return (found.sorted(), passes)
    @begin_pass(span)
  }
}

test "a window on the other strand is the same string" {
  var counter = Counter.new(4, 1024, 1)
  expect counter.read([("AAACC", 0), ("GTTT>GGGG>CCCC", 1)])
  expect unshared(edit counter) == [("AACC", 0, 1), ("CCCC", 1, 2)]
}

test "each window is counted once, however often the span narrows" (seed: u32, length: Length) {
  var rng = random.new(seed)
  var counter = Counter.new(length, rng.between(256, 2000), rng.between(1, 3))
  genome = any_letters(edit rng, 200)
  samples = List.filled_by(4, _ => (Text(genome[rng.below(100)..][..100]), u16(rng.below(2))))
  expect counter.read_in_passes(samples).0 == model.unshared(samples, length)
}

test "a poorly read window isn't counted, but rules out another variety's" {
  var counter = Counter.new(4, 1024, 1)
  expect counter.read([("AAACc>AAAC>GGGG", 0), ("CCcC", 1)])
  expect unshared(edit counter) == [("AAAC", 0, 2), ("AACC", 0, 0)]
}

test "poorly read windows are left uncounted in every pass, even in a divided key" (seed: u32) {
  var rng = random.new(seed), counter = Counter.new(16, each(min_bytes, 1024), 1)
  core = any_letters(edit rng, 14)
  samples = List.filled_by(16, _ => {
    letters = any_letters(edit rng, 2) + core + any_letters(edit rng, 2)
    end = rng.between(14, 18)
    (letters[..end] + letters[end..].lower_ascii(), u16(rng.below(2)))
  })

  well_read = samples.flat_map(((letters, _)) => model.windows(letters.trim_chars(lower), 16))
  expect counter.read_in_passes(samples).0
    == model.unshared(samples, 16)
      .map(((word, owner, _)) => { (word, owner, well_read.count(window => window == word)) })
}

test "the runs and their spare pages take no more than they're allowed" {
  (max_bytes, threads) = (each(64, 127, 1000, 40_000, 3_000_000, 1 << 31), each(1, 4, 64))
  counter = Counter.new(31, max_bytes, threads)
  spare = (counter.bins.size - threads) * (threads + 1) * page_runs
  expect max_bytes * 3 / 4 <= run_bytes * counter.capacity
  expect run_bytes * (counter.capacity + spare) <= max_bytes
}

test "passes over several bins count each word once, and nearly fill the memory" {
  var rng = random.new(1), counter = Counter.new(8, 16 * 1024, 1)
  counter.bins = List.filled(3, Bin.new())
  samples = [(any_letters(edit rng, 6000), u16(0))]
  (found, passes) = counter.read_in_passes(samples)
  expect found == model.unshared(samples, 8)
  expect passes == found.size.ceil_div(counter.limit())
}

test "a key that has too many words for one pass is divided among several" {
  var rng = random.new(1), counter = Counter.new(31, 2048, each(1, 3))

  // Some window of each sample is sure to have its minimizer in the letters that they all have.
  common = any_letters(edit rng, 30)
  samples = List.filled_by(3, number => {
    reads = List.filled_by(100, _ => any_letters(edit rng, 6) + common + any_letters(edit rng, 6))
    (reads.join(">"), u16(number / 2))
  })

  var whole = Counter.new(31, 1 << 20, 1)
  expect whole.read(samples)
  whole.merge(true)
  keys = whole.sample_places().map(place => key_at(place))
  expect keys.any(key => keys.count(other => other == key) > counter.capacity)
  expect counter.read_in_passes(samples).0 == model.unshared(samples, 31)
}

test "a word that's last in a narrowed span keeps its sightings" {
  var rng = random.new(1), counter = Counter.new(16, 5 * run_bytes, 1)
  core = any_letters(edit rng, each(14, 21, 28))
  reads = List.filled_by(4, _ => any_letters(edit rng, 3) + core + any_letters(edit rng, 3) + ">")

  // One word and the carry of its count fill the memory, so a span ends at its first word.
  samples = reads.map(letters => (letters.repeat(130), u16(0)))
  expect counter.read_in_passes(samples).0 == model.unshared(samples, 16)
}

test "a word of a divided key keeps its owner, whatever its number" {
  var rng = random.new(1), counter = Counter.new(16, min_bytes, 1)
  core = any_letters(edit rng, 14)
  numbers: [u16] = [0, 256, 32_768, 65_534]
  samples = List.filled_by(24, read => {
    (any_letters(edit rng, 2) + core + any_letters(edit rng, 2), numbers[read % 4])
  })

  expect counter.read_in_passes(samples).0 == model.unshared(samples, 16)
}

test "one word that's seen many times needs only one pass" {
  var counter = Counter.new(32, 1024, 1)
  expect counter.read_in_passes([("A".repeat(33_000), 0)]) == ([("A".repeat(32), 0, 32_969)], 1)
}

test "a bin that has far more than its share also pays for its scratch space" {
  var counter = Counter.new(1, 1 << 22, 1)
  with SparePages = counter.take_spare() {
    var filling = counter.new_outbox()
    usual = counter.usual_size()
    expect filling.add("A".repeat(usual / page_runs * page_runs), 0)
      == usual / page_runs * page_runs
    expect filling.add("A".repeat(page_runs), 0) == (1 + scratch_factor) * page_runs
  }
}
