import system { FakeDisk }
import ./packing { gzipped }

with Fs, Disk, FileInfo, FileControl = FakeDisk.new()

// Every third file is gzipped.
fn sources_of(texts: [Text]) -> List<Source> {
  List.filled_by(texts.size, number => {
    text = copy texts[number].bytes
    io.save("./{number}", if number % 3 == 0 { gzipped(text) } else { text })
    Source.new("./{number}", "{number}")
  })
}

// Returns each window of three letters with its source's position, and how many rounds it took.
fn windows(sources: [Source], thread_count: Size, quota: Int) -> (List<(Int, Text)>, Int) {
  var reader = Reader.new(sources, 3, 10, thread_count), found = List<(Int, Text)>(), rounds = 0
  while not reader.is_finished() {
    states = reader.read(
      quota,
      () => List<(Int, Text)>(),
      (edit own, number, letters) => {
        for at in 0..letters.size - 2 { own.push((number, letters[at..at + 3].utf8_lossy())) }
        1
      },
    )

    found.append(states.flatten())
    rounds += 1
  }

  (found.sorted(), rounds)
}

test "files that several threads read side by side are kept apart, and each is read once" {
  var texts = List<Text>(), expected = List<(Int, Text)>()
  for number in 0..each(1, 2 * min_streams + 1) {
    letters = ">ACG" + "{Char(u8('A' + number))}bcdefg".repeat((number + 1) * 37 % 10)
    texts.push(">\n{letters[1..]}")
    for at in 0..letters.size - 2 { expected.push((number, letters[at..at + 3])) }
  }

  sources = sources_of(texts)
  (thread_count, quota) = (each(1, 3), each(1, 1000))
  simulate(only: [], () => {
    (found, rounds) = windows(sources, thread_count, quota)
    expect found == expected.sorted()
    expect quota == 1 or rounds == 1
  })
}

test "files that several threads read side by side each get their own count of mixed letters" {
  expected = List.filled_by(2 * min_streams + 1, number => number * 7 % 12)
  sources = sources_of(expected.map(count => ">\nACG" + "Rn".repeat(count)))
  (thread_count, quota) = (each(1, 3), each(1, 1000))
  simulate(only: [], () => {
    var reader = Reader.new(sources, 3, 10, thread_count)
    while not reader.is_finished() { _ = reader.read(quota, () => 0, (edit _own, _, _) => 1) }
    expect reader.mixed_counts()
      == List.filled_by(expected.size, at => MixedCount { file: "{at}", count: expected[at] })
  })
}

test "a round ends once its quota has been spent" {
  sources = sources_of([">\nAAA", ">\n" + "A".repeat(98)])
  expect windows(sources, 1, 2).1 == 6
}

test "a source that fails stops every thread, and the first such is named" {
  sources = sources_of([">\n" + "A".repeat(99), ">\nAC-", "GT"])
  thread_count = each(1, 3)
  simulate(only: [], () => {
    expect windows(sources, thread_count, 1000) fails Unusable { file: "1", .. }
  })
}

test "if the disk fails, that's reported, and no letters are quietly left out" {
  sources = sources_of([">\nACGTACGTACGTACGT", ">\nTTTTGGGGTTTTGGGG"])
  expected = windows(sources, 1, 1000).0
  simulate(only: [:error], () => {
    found = windows(sources, 2, 1000).0 catch io.Error(_) { return }
    expect found == expected
  })
}
