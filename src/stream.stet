// Reads the letters of a sequence file, in batches, so that its size doesn't matter.
import gzip
import io
import ./decoder { Decoder }
import ./dna { Length }
import ./mixed
import ./parser
import ./quality { Score }
import ./source { Source }

const max_read_size = 1 << 17

// A thread's room for a file's bytes and for their letters, which stays in its own cache.
pub type Buffers {
  input: List<u8> where it.size > 0,
  pub readonly batch: List<u8> = [],
  batch_size: Size,
}

pub fn Buffers.new(batch_size: Size) -> Buffers {
  require batch_size > 0

  Buffers { input: List.filled(min(batch_size, max_read_size), 0), batch_size }
}

// A source that's being read.
pub type Stream {
  length: Length,
  pub readonly at: Size = 0,
  pub readonly mixed_count: Int = 0,
  decoding: Decoder,
  overlap: List<u8> = [],
  has_window: Bool = false,
}

pub fn Stream.new(source: Source, length: Length, min_quality: Score = 0) -> Stream {
  claim not result.has_window and not result.is_finished()

  Stream { length, decoding: Decoder.new(source.is_gzipped, min_quality) }
}

pub fn Stream.is_finished(self) -> Bool { @decoding.state == :finished }

// Reads the next batch of letters into the buffers. Each batch begins with the end of the last, so
// that every window is wholly inside exactly one. Its poorly read letters are marked.
pub fn Stream.read_batch(edit self, source: Source, edit buffers: Buffers) {
  // It only finishes once a read has come up short, which says that no more of the file is left.
  claim if succeeds and @is_finished() and not (old self).is_finished() {
    last io.File.read_at(_, _, room) returned size and size < room.size
  }

  // It only finishes if one of its batches has had a window of known letters, however poorly read.
  claim if succeeds {
    @has_window == (old @has_window or dna.has_window(quality.unmarked(buffers.batch), @length))
  }

  claim if succeeds and @is_finished() { @has_window }

  // The letters that it repeats from the last batch aren't counted again.
  claim if succeeds {
    @mixed_count == old @mixed_count + mixed.count(buffers.batch[(old @overlap).size..])
  }

  @fill(source, edit buffers)
  @note_letters(buffers.batch)
  @overlap = buffers.batch.last_items(@length - 1)
  if @is_finished() { @check_usable(source) }
}

// Puts the overlap in the batch, and then new letters until it's full or the file has ended.
fn Stream.fill(edit self, source: Source, edit buffers: Buffers) {
  buffers.batch.clear()
  buffers.batch.extend(@overlap)

  // It's opened for each batch, so that a file that has been replaced is noticed.
  file = source.open()
  while buffers.batch.size < @overlap.size + buffers.batch_size and not @is_finished() {
    is_hungry = @decoding.state == :hungry
    size = if is_hungry { source.read_at(file, @at, edit buffers.input) } else { 0 }
    @at += size
    @decode(source, buffers.input[..size], edit buffers.batch)
  }
}

// Appends some more letters, or fails with what's wrong with the file, in a user's words.
fn Stream.decode(edit self, source: Source, input: [u8], edit letters: List<u8>) {
  @decoding.advance(input, edit letters) catch e {
    fail source.unusable(match e {
      parser.Malformed(malformed) => "line {malformed.line}: {malformed.problem.message}"
      gzip.Error(damage) => "{damage}"
    })
  }
}

// Counts the new mixed letters of a batch that begins with the overlap, and looks for a window.
fn Stream.note_letters(edit self, batch: [u8]) {
  @mixed_count += mixed.count(batch[@overlap.size..])
  @has_window = @has_window or dna.has_window(quality.unmarked(batch), @length)
}

// Fails if a well-formed file lacks letters, since other varieties could get markers that it has.
fn Stream.check_usable(self, source: Source) {
  // A cut in FASTQ nearly always falls inside a read, which the parser refuses.
  if source.lacks_final_block and @decoding.is_fasta() {
    fail source.unusable("bgzip's final block is missing, so the file may have been cut short")
  }

  if not @has_window {
    fail source.unusable("it has no string of {@length} known letters, so it can rule nothing out")
  }
}
