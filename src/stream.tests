import random
import system { FakeDisk }
import tasks
import ./made_up { any_letters }
import ./packing { bgzip_block, final_block, gzipped, gzipped_with }
import ./source { Unusable }

with Fs, Disk, FileInfo, FileControl = FakeDisk.new()

fn source_of(contents: [u8]) -> Source {
  io.save("a.fa", contents)
  Source.new("a.fa", "a.fa")
}

fn batches(source: Source, length: Length, batch_size: Size) -> List<Text> {
  var stream = Stream.new(source, length), buffers = Buffers.new(batch_size), found = List<Text>()
  while not stream.is_finished() {
    stream.read_batch(source, edit buffers)
    found.push(buffers.batch.utf8_lossy())
  }

  found
}

// Checks that each batch begins with the end of the last, and returns the letters without that.
fn joined(found: [Text], length: Length) -> Text {
  var letters = ""
  for batch in found {
    overlap: Text = letters.last_bytes(length - 1)
    expect batch.starts_with(overlap)
    letters.add(batch[overlap.size..])
  }

  letters
}

test "every window is in exactly one batch" {
  length = each(1, 2, 32)
  var rng = random.new(1)
  letters = any_letters(edit rng, 3000)
  text = copy ">a\n{letters}\n".bytes
  found = batches(source_of(each(text, gzipped(text))), length, each(7, 100))
  expect found.size > 2
  expect joined(found, length) == ">{letters}"
}

test "a file's only window is found wherever its batches end, and a letter less is refused" {
  (length, batch_size) = (each(1, 5, 32), each(1, 7, 100))
  before = ">a\n" + "N".repeat(each(0..8))
  after = each("", "N".repeat(40))
  window = "ACGT".repeat(8).first_bytes(length).text()
  expect batches(source_of(before + window + after), length, batch_size) succeeds
  expect batches(source_of(before + window[1..] + after), length, batch_size) fails Unusable { .. }
}

test "a long read keeps its marks, wherever its batches end" {
  (letters, scores) = ("ACGTN".repeat(60), "II#".repeat(100))
  text = copy "@a\n{letters}\n+\n{scores}\n".bytes
  source = source_of(each(text, gzipped(text)))
  var stream = Stream.new(source, 4, 20), buffers = Buffers.new(each(7, 100)), found = List<u8>()
  while not stream.is_finished() {
    stream.read_batch(source, edit buffers)
    overlap = copy found.last_items(3)
    expect buffers.batch.starts_with(overlap)
    found.extend(buffers.batch[overlap.size..])
  }

  var expected = copy ">{letters}".bytes
  quality.mark(edit expected[1..], scores, 20)
  expect found == expected
}

test "each mixed letter is counted once, whatever its score and wherever its batches end" {
  letters = "ACGTU" + "RYSWKMBDHVryswkmbdhvNXnxEFIJLOPQZ".repeat(9)
  text = copy "@MY\n{letters}\n+MY\n{"R#".repeat(151)}\n@DRY\nY\n+\nY\n".bytes
  source = source_of(each(text, gzipped(text)))
  var stream = Stream.new(source, each(1, 5), each(0, 20)), buffers = Buffers.new(each(1, 7, 1000))
  while not stream.is_finished() { stream.read_batch(source, edit buffers) }
  expect stream.mixed_count == 20 * 9 + 1
}

test "a little gzipped input can fill many batches" {
  letters = "A".repeat(300_000)
  found = batches(source_of(gzipped(">a\n{letters}")), 31, 1000)
  expect found.all(batch => batch.size < 70_000)
  expect joined(found, 31) == ">{letters}"
}

test "a gzipped file may have several parts, as bgzip writes" {
  source = source_of(gzipped(">a\nAC") + gzipped("GT\n") + gzipped(""))
  expect joined(batches(source, 2, each(1, 100)), 2) == ">ACGT"
}

test "a gzipped file that's cut short or damaged is refused" {
  var packed = gzipped(">a\nACGT\n")
  expect batches(source_of(packed[..each(2..packed.size)]), 2, 100) fails Unusable { .. }
  packed[packed.size - 6] ^= 1
  expect batches(source_of(packed), 2, 100) fails Unusable { .. }
}

// Returns a few extra fields that aren't bgzip's, though their names or contents look like it.
fn other_fields(edit rng: random.Rng) -> List<u8> {
  choices = [
    concat(["BD", [2, 0, 9, 9]]),
    concat(["RA", [6, 0], "BC", [2, 0, 9, 9]]),
    concat(["AC", [0, 0]]),
  ]
  List.filled_by(rng.below(3), _ => choices[rng.below(3)]).flatten()
}

test "FASTA in bgzip's format is only read if it ends where a whole file does" (seed: u32) {
  var rng = random.new(seed), packed = List<u8>(), letters = "", letters_by_end = Map<Int, Text>()
  for _ in 0..rng.between(1, 2) {
    sequence = "ACGT".repeat(rng.between(1, 5))
    for text in ">a\n{sequence}\n".bytes.chunks(rng.between(4, 25)) {
      packed.append(bgzip_block(text, other_fields(edit rng), other_fields(edit rng)))
    }

    packed.append(final_block())
    letters.add(">{sequence}")
    letters_by_end[packed.size] = letters
  }

  batch_size = rng.between(1, 100)
  for end in 0..=packed.size {
    source = source_of(packed[..end])
    if letters_by_end.get(end) is some(expected) {
      expect joined(batches(source, 2, batch_size), 2) == expected
    } else {
      expect batches(source, 2, batch_size) fails Unusable { .. }
    }
  }
}

test "a file that's cut inside a bgzip block is refused as damaged gzip data" {
  packed = bgzip_block(">a\nACGT\n")
  expect batches(source_of(packed[..each(2..packed.size)]), 2, 100) fails Unusable {
    reason: "the gzip data is truncated",
    ..,
  }
}

test "nothing may follow bgzip's last final block" {
  whole = bgzip_block(">a\nACGT\n") + final_block()
  source = source_of(whole + each(gzipped(">b\nAC\n"), List.filled(100, u8(0))))
  expect batches(source, 2, 100) fails Unusable {
    reason: "bgzip's final block is missing, so the file may have been cut short",
    ..,
  }
}

test "a file whose first part is ordinary gzip needs no final block" (seed: u32) {
  var rng = random.new(seed)
  first = each(gzipped(">a\nAC"), gzipped_with(other_fields(edit rng), ">a\nAC"))
  source = source_of(first + each(gzipped("GT"), bgzip_block("GT")))
  expect joined(batches(source, 2, 100), 2) == ">ACGT"
}

test "a byte-order mark is passed over" {
  text = concat([[0xef, 0xbb, 0xbf], ">a\nAC"])
  expect joined(batches(source_of(each(text, gzipped(text))), 2, 100), 2) == ">AC"
}

test "a byte-order mark anywhere else is refused, even where a read begins" {
  text = concat([">a\nA", [0xef, 0xbb, 0xbf], "C"])
  expect batches(source_of(text), 2, each(4, 100)) fails Unusable { .. }
}

test "a malformed file is named, with the line" {
  text = copy "@a\nAC\n+\nI".bytes
  expect batches(source_of(each(text, gzipped(text))), 2, 100) fails Unusable {
    file: "a.fa",
    reason: "line 4: the file ends in the middle of a read",
  }
}

test "a file that has changed since the run began is refused" {
  source = source_of(">a\nACGT\n")
  io.save("a.fa", each(">a\nACGTA\n", ">a\nTTTT\n", ">a\nA\n"))
  expect batches(source, 2, 100) fails io.Error { reason: :changed, .. }
}

test "a read that fails isn't taken for the end of the file" {
  source = source_of(">a\nACGT\n")
  Disk.read_at_yielding.answer_next(:failed(:other))
  expect batches(source, 2, 100) fails io.Error { reason: :other, .. }
}

test "a file that's replaced between two batches is refused" {
  source = source_of(">a\nACGTACGT\n")
  var stream = Stream.new(source, 2), buffers = Buffers.new(4)
  stream.read_batch(source, edit buffers)
  io.save("a.fa", ">a\nACGTTTTT\n")
  expect stream.read_batch(source, edit buffers) fails io.Error { reason: :changed, .. }
}

test "a file that changes in place is refused, even once it has been read" {
  source = source_of(">a\nACGT\n")
  expect batches(source, 2, 100) == [">ACGT"]
  expect source.check_unchanged() succeeds

  _ = tasks.sleep(1s)
  io.open_to_write("a.fa").write_at(each(3, 8), "T")
  expect source.check_unchanged() fails io.Error { reason: :changed, .. }
  expect batches(source, 2, 100) fails io.Error { reason: :changed, .. }
}
