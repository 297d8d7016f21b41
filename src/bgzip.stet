// bgzip writes gzip data in many small parts, called blocks, and ends it with an empty one. Data
// that's cut between two blocks is still valid gzip, so only that final block shows that it's
// whole. Section 4.1 of the SAM specification has the format.
import io

const final_block: [u8] = [
  0x1f, 0x8b, 8, 4, 0, 0, 0, 0, 0, 0xff, 6, 0, 'B', 'C', 2, 0, 0x1b, 0,  // its header
  3, 0, 0, 0, 0, 0, 0, 0, 0, 0,  // no text, with its checksum and size
]

// A gzip header with this flag has extra fields after this many bytes, the last two of which give
// their size.
const extra_fields_flag = 4
const header_size = 12

// Says whether a gzipped file of this size begins with a block, but doesn't end with the final one.
pub fn lacks_final_block(file: io.File, size: Size) -> Bool {
  if not begins_with_block(file) { return false }
  if size < final_block.size { return true }
  ending = file.read_exact(size - final_block.size, final_block.size) else []
  ending != final_block
}

// A block has an extra field of two bytes that's named BC, which needn't be its first.
fn begins_with_block(file: io.File) -> Bool {
  header = file.read_exact(0, header_size) else return false
  if header[3] & extra_fields_flag == 0 { return false }
  fields = file.read_exact(header_size, header.load_le16(header_size - 2)) else return false

  var at = 0
  while fields.le16(at + 2) is some(size) {
    if fields[at..].starts_with("BC") and size == 2 { return true }
    at += 4 + Int(size)
  }

  false
}
