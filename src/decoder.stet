// Turns a file's bytes, plain or gzipped, into letters. It uses no files itself.
import gzip
import system
import ./parser { Parser }
import ./quality { Score }

pub const byte_order_mark: [u8] = [0xef, 0xbb, 0xbf]
const unpack_size = 1 << 16

// `hungry` needs more input, `fed` has some that it hasn't decoded yet, and `finished` has reached
// the end of a well-formed file.
pub type State = hungry | fed | finished

pub type Decoder {
  pub readonly state: State = :hungry,
  unpacker: gzip.Decompressor?,  // A plain file has none.
  parser: Parser,
  has_text_begun: Bool = false,
}

pub fn Decoder.new(is_gzipped: Bool, min_quality: Score) -> Decoder {
  Decoder {
    unpacker: if is_gzipped { gzip.Decompressor.new(:gzip, system.no_limit) } else { none },
    parser: Parser.new(min_quality),
  }
}

pub fn Decoder.is_fasta(self) -> Bool { @parser.is_fasta() }

// Appends some more letters. If it's hungry, `input` is the file's next bytes, or empty at the end.
pub fn Decoder.advance(edit self, input: [u8], edit letters: List<u8>) {
  require @state == :hungry or (@state == :fed and input.is_empty())

  if @state == :hungry and input.is_empty() {
    if @unpacker is some(unpacker) { unpacker.finish() }
    @parser.finish()
    @state = :finished
  } else if edit @unpacker is some(unpacker) {
    // A little input can unpack to a great many letters, so some may wait for the next call.
    unpacker.push(input)
    text = unpacker.read(unpack_size)
    @state = if text.is_empty() { :hungry } else { :fed }
    @parser.feed(without_byte_order_mark(text, edit @has_text_begun), edit letters)
  } else {
    @parser.feed(without_byte_order_mark(input, edit @has_text_begun), edit letters)
  }
}

fn without_byte_order_mark(text: [u8], edit has_begun: Bool) -> [u8] {
  if has_begun or text.is_empty() { return text }
  has_begun = true
  text.strip_prefix(byte_order_mark) else text
}
