// Writes gzip and bgzip data, for tests. It calls nothing of the program's.
import codec
import gzip

pub fn gzipped(text: [u8]) -> List<u8> {
  var packed = List<u8>()
  gzip.Compressor.new(:gzip).compress_to(chunk => packed.extend(chunk), pack => pack(text))
  packed
}

// Returns a gzip part that has these extra fields in its header.
pub fn gzipped_with(fields: [u8], text: [u8]) -> List<u8> {
  header: [u8] = [0x1f, 0x8b, 8, 4, 0, 0, 0, 0, 0, 0xff]
  concat([header, u16(fields.size).le_bytes(), fields, gzipped(text)[header.size..]])
}

// A block's header gives its size, in a field that may have others before and after it.
pub fn bgzip_block(text: [u8], before: [u8] = [], after: [u8] = []) -> List<u8> {
  size = gzipped_with(concat([before, [0; 6], after]), text).size
  gzipped_with(concat([before, "BC", [2, 0], u16(size - 1).le_bytes(), after]), text)
}

pub fn final_block() -> List<u8> {
  codec.from_hex("1f8b08040000000000ff0600424302001b0003000000000000000000") else panic("it's hex")
}
