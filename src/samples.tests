import random
import system { FakeDisk }

with Fs, Disk, FileInfo, FileControl = FakeDisk.new()

fn source_of(contents: [u8]) -> Source {
  io.save("a.fa", contents)
  Source.new("a.fa", "a.fa")
}

fn batches(source: Source, length: Length, batch_size: Size) -> List<Text> {
  var found = List<Text>()
  source.each_batch(length, batch_size, letters => found.push(letters.utf8_lossy()))
  found
}

test "every window is in exactly one batch" {
  length = each(1, 2, 32)
  var rng = random.new(1), letters = ""
  for _ in 0..70_000 { letters.push("ACGT"[rng.below(4)]) }

  found = batches(source_of(">a\n{letters}\n"), length, 100)
  expect found.size > 2
  expect found[0] + found[1..].map(batch => Text(batch[length - 1..])).join("") == ">{letters}"
  for i in 1..found.size {
    expect found[i].first_bytes(length - 1) == found[i - 1].last_bytes(length - 1)
  }
}

test "a byte-order mark is passed over" {
  expect batches(source_of(concat([byte_order_mark, ">a\nAC"])), 2, 100) == [">AC"]
}

test "a malformed file is named, with the line" {
  expect batches(source_of("@a\nAC\n+\nI"), 2, 100) fails Unusable {
    file: "a.fa",
    reason: "line 4: the file ends in the middle of a read",
  }
}

test "a file that has changed since the run began is refused" {
  source = source_of(">a\nACGT\n")
  io.save("a.fa", each(">a\nACGTA\n", ">a\nTTTT\n"))
  expect batches(source, 2, 100) fails io.Error { reason: :changed, .. }
}

test "a read that fails isn't taken for the end of the file" {
  source = source_of(">a\nACGT\n")
  Disk.read_at_yielding.answer_next(:failed(:other))
  expect batches(source, 2, 100) fails io.Error { reason: :other, .. }
}
