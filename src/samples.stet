// Reads the letters of sequence files, in batches, so that their size doesn't matter.
import gzip
import io
import ./decoder { Decoder }
import ./dna { Length }
import ./parser

// Unpacking a file takes longer than counting it, so several are decoded side by side.
const max_streams = 8

const gzip_magic: [u8] = [0x1f, 0x8b]

pub data Unusable { file: Text, reason: Text }

// A regular file, and how it looked when the run began.
pub type Source {
  path: Path,
  pub readonly name: Text,
  pub readonly stat: io.Stat,
  pub readonly is_gzipped: Bool,
}

pub fn Source.new(path: Path, name: Str) -> Source {
  stat = io.stat(path) else fail io.error(path, :missing)
  if stat.kind == :folder { fail io.error(path, :is_folder) }
  if stat.kind != :file {
    fail Unusable { file: name, reason: "it isn't a regular file, so it can't be read again" }
  }

  start = io.open(path).read_exact(0, gzip_magic.size) else []
  Source { path, name, stat, is_gzipped: start == gzip_magic }
}

// A source that's being read, and its position in the list of sources.
type Stream { number: Int, at: Size = 0, input: List<u8> = [], decoding: Decoder }

// Visits batches of about `batch_size` letters, each with the position of its source. Every window
// of `length` letters is wholly inside exactly one batch.
pub fn each_batch(sources: [Source], length: Length, batch_size: Size, visit: fn(Int, [u8])) {
  var streams = List<Stream>(), begun = 0
  while begun < sources.size or not streams.is_empty() {
    while begun < sources.size and streams.size < max_streams {
      decoding = Decoder.new(sources[begun].is_gzipped, length)
      streams.push(Stream { number: begun, decoding })
      begun += 1
    }

    for edit stream in streams { stream.read(sources[stream.number], batch_size) }
    streams.parallel_each((_, edit stream) => stream.decode(sources[stream.number], batch_size))
    for stream in streams { visit(stream.number, stream.decoding.batch) }
    streams.retain(stream => stream.decoding.state != :finished)
  }
}

fn Stream.read(edit self, source: Source, max_bytes: Size) {
  if @decoding.state != :hungry { return @input.clear() }

  // A parallel loop can't be given an open file, so it's opened for each read.
  file = io.open(source.path)
  @input =
    file.read_exact(@at, min(max_bytes, source.stat.size - @at)) else fail file.error(:changed)
  @at += @input.size

  // Passes that read different contents could miss that a string is shared.
  if file.stat() != source.stat { fail file.error(:changed) }
}

fn Stream.decode(edit self, source: Source, batch_size: Size) {
  @decoding.advance(@input, batch_size) catch e {
    reason = match e {
      parser.Malformed(malformed) => "line {malformed.line}: {malformed.problem.message}"
      gzip.Error(damage) => "{damage}"
    }

    fail Unusable { file: source.name, reason }
  }
}
