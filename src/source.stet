// A file on the command line. It may be read many times, so it has to stay as it was.
import io
import ./bgzip

const gzip_magic: [u8] = [0x1f, 0x8b]

pub data Unusable { file: Text, reason: Text }

// A regular file, and how it looked when the run began.
pub type Source {
  path: Path,
  pub readonly name: Text,
  pub readonly stat: io.Stat,
  pub readonly is_gzipped: Bool,
  pub readonly lacks_final_block: Bool,
}

pub fn Source.new(path: Path, name: Str) -> Source {
  stat = io.stat(path) else fail io.error(path, :missing)
  if stat.kind == :folder { fail io.error(path, :is_folder) }
  if stat.kind != :file {
    fail Unusable { file: name, reason: "it isn't a regular file, so it can't be read again" }
  }

  file = io.open(path)
  start = file.read_exact(0, gzip_magic.size) else []
  is_gzipped = start == gzip_magic
  lacks_final_block = is_gzipped and bgzip.lacks_final_block(file, stat.size)
  Source { path, name, stat, is_gzipped, lacks_final_block }
}

pub fn Source.open(self) -> io.File { io.open(@path) }

// Fails if the file isn't as it was when the run began.
pub fn Source.check_unchanged(self) { @check_same(@open()) }

// The same check, for a caller that has the file open.
pub fn Source.check_same(self, file: io.File) {
  if file.stat() != @stat { fail file.error(:changed) }
}

// Reads the bytes from `at` on, and returns how many there were.
pub fn Source.read_at(self, file: io.File, at: Size, edit input: [u8]) -> Int {
  size = file.read_at(at, edit input)

  // Passes that read different contents could miss that a string is shared.
  @check_same(file)
  if size != min(input.size, @stat.size - at) { fail @wrong_size() }
  size
}

pub fn Source.unusable(self, reason: Str) -> Unusable { Unusable { file: @name, reason } }

// A change to a file that isn't the size that it's said to be couldn't be noticed.
pub fn Source.wrong_size(self) -> Unusable {
  @unusable("it isn't the size that the system says it is")
}
