// Turns a file's bytes, plain or gzipped, into batches of letters. It uses no files itself, so
// several can run at once.
import gzip
import system
import ./dna { Length }
import ./parser { Parser }

const byte_order_mark: [u8] = [0xef, 0xbb, 0xbf]
const unpack_size = 1 << 16

// `hungry` needs more input, `fed` has some that it hasn't decoded yet, and `finished` has reached
// the end of a well-formed file.
pub type State = hungry | fed | finished

pub type Decoder {
  length: Length,
  pub readonly state: State = :hungry,
  // Each batch begins with the end of the last, so that every window is inside exactly one.
  pub readonly batch: List<u8> = [],
  unpacker: gzip.Decompressor?,  // A plain file has none.
  reading: Parser = Parser.new(),
  has_text_begun: Bool = false,
}

pub fn Decoder.new(is_gzipped: Bool, length: Length) -> Decoder {
  Decoder {
    length,
    unpacker: if is_gzipped { gzip.Decompressor.new(:gzip, system.no_limit) } else { none },
  }
}

// Moves on to the next batch. If it's hungry, `input` is the file's next bytes, or empty at the
// end.
pub fn Decoder.advance(edit self, input: [u8], batch_size: Size) {
  require @state == :hungry or (@state == :fed and input.is_empty())

  @batch.remove_range(0, max(@batch.size - (@length - 1), 0))
  if @state == :hungry and input.is_empty() {
    if @unpacker is some(unpacker) { unpacker.finish() }
    @reading.finish()
    @state = :finished
  } else if edit @unpacker is some(unpacker) {
    // A little input can unpack to a great many letters, so some may wait for the next batch.
    unpacker.push(input)
    loop {
      text = unpacker.read(unpack_size)
      @state = if text.is_empty() { :hungry } else { :fed }
      @reading.feed(without_mark(text, edit @has_text_begun), edit @batch)
      if @state == :hungry or @batch.size >= batch_size { break }
    }
  } else {
    @reading.feed(without_mark(input, edit @has_text_begun), edit @batch)
  }
}

fn without_mark(text: [u8], edit has_begun: Bool) -> [u8] {
  if has_begun or text.is_empty() { return text }
  has_begun = true
  text.strip_prefix(byte_order_mark) else text
}
