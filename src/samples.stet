// Reads the letters of a sequence file, in batches, so that its size doesn't matter.
import io
import ./dna { Length }
import ./parser { Parser }

const byte_order_mark: [u8] = [0xef, 0xbb, 0xbf]

pub data Unusable { file: Text, reason: Text }

// A regular file, and how it looked when the run began.
pub type Source { path: Path, pub readonly name: Text, pub readonly stat: io.Stat }

pub fn Source.new(path: Path, name: Str) -> Source {
  stat = io.stat(path) else fail io.error(path, :missing)
  if stat.kind == :folder { fail io.error(path, :is_folder) }
  if stat.kind != :file {
    fail Unusable { file: name, reason: "it isn't a regular file, so it can't be read again" }
  }

  Source { path, name, stat }
}

// Visits the file's letters, about `batch_size` at a time. Each batch begins with the end of the
// last one, so that every window of `length` letters is wholly inside exactly one batch.
pub fn Source.each_batch(self, length: Length, batch_size: Size, visit: fn([u8])) {
  var letters = List<u8>(), reading = Parser.new()
  {
    @each_chunk(chunk => {
      reading.feed(chunk, edit letters)
      if letters.size >= batch_size + length {
        visit(letters)
        letters.remove_range(0, letters.size - (length - 1))
      }
    })

    reading.finish()
  } catch parser.Malformed(e) {
    fail Unusable { file: @name, reason: "line {e.line}: {e.problem.message}" }
  }

  visit(letters)
}

fn Source.each_chunk<E>(self, visit: fn([u8]) fails E) {
  file = io.open(@path)
  var at: Size = 0, is_first = true
  while file.next_at(edit at) is some(chunk) {
    visit(if is_first { chunk.strip_prefix(byte_order_mark) else chunk } else { chunk })
    is_first = false
  }

  if file.stat() != @stat { fail file.error(:changed) }
}
