// Takes the letters out of FASTA or FASTQ. The input comes in chunks that may end anywhere, since
// one line can be a whole chromosome.
import masks
import cpu/simd512
import ./quality { Score }

// This goes before each record's letters. It's an unknown letter, so no window crosses it.
const record_break = '>'

const letter_set = ascii_set_where(byte => byte.is_letter())
const score_set = ascii_set_where(byte => byte is '!'..='~')
const line_ends = ascii_set("\r\n")

pub table Problem    | message: Str {
  not_sequences      | "this isn't FASTA or FASTQ, plain or gzipped"
  not_a_letter       | "a sequence has something that isn't a letter"
  no_header          | "expected a FASTQ header, which starts with @"
  mismatched_quality | "a read doesn't have one quality score for each letter"
  wrapped_quality    | "a read's scores are too few, or are wrapped though its letters aren't"
  split_header       | "a header has a CR inside it, though the file's lines end in LF"
  cut_short          | "the file ends in the middle of a read"
}

pub data Malformed { line: Int, problem: Problem }

type Format = fasta | fastq

type Stage =
  | before_record
  | header
  | header_end  // This follows a CR, which may or may not have an LF after it.
  | line_start  // A sequence can be wrapped over several lines, and then so can its quality scores.
  | sequence
  | quality_header
  | quality_start  // This line has had no score yet.
  | quality

pub type Parser {
  min_quality: Score,
  format: Format? = none,  // The first record decides this.
  stage: Stage = :before_record,
  lf_count: Int = 0,
  cr_count: Int = 0,
  scores_due: Int = 0,  // the record's letters, less the quality scores that have been read
  letter_lines: Int = 0,  // the record's lines that have letters
  score_lines: Int = 0,  // and those that have scores
  held: List<u8> = [],  // the record's letters, if they have to wait for their scores
  split_header_line: Int? = none,  // where a CR alone first ended a header
}

pub fn Parser.new(min_quality: Score) -> Parser { Parser { min_quality } }

pub fn Parser.is_fasta(self) -> Bool { @format == :fasta }

fn Parser.uses_scores(self) -> Bool { @min_quality > 0 and @format == :fastq }

// Appends the chunk's sequence letters to `letters`, with the poorly read ones marked. If scores
// are used, a letter is only appended once its score has come.
pub fn Parser.feed(edit self, chunk: [u8], edit letters: List<u8>) {
  var at = 0
  while at < chunk.size {
    if @format == :fastq and @stage == :before_record {
      at += @read_usual_records(chunk[at..], edit letters)
    } else if @format == :fasta and @stage == :line_start {
      at += @read_usual_lines(chunk[at..], edit letters)
    }

    rest = chunk[at..]
    at += match rest[0] {
      '\n' | '\r' => @end_line(rest[0])
      // A window that a stray space hid would look absent from this sample, so it joins across one.
      ' ' | '\t' => 1
      else => @read_in_line(rest, edit letters)
    }
  }
}

// These two are shortcuts for what nearly all files look like. They stop at anything else, or near
// the end of the chunk, so they always leave some of it. They return how many bytes they used.
//
// They go by the last line's width, and start again if that's wrong, so that the processor needn't
// wait for one line's end before it begins the next.

// Reads whole FASTQ records of four lines.
simd fn Parser.read_usual_records(edit self, text: [u8], edit letters: List<u8>) -> Int {
  simd512.enable()

  var at = 0, width = 0
  while text[at] == '@' {
    start = line_after(text, at, is_in_header) else break
    found = line_after(text, start, byte => byte.is_letter()) else break
    if found != start + width {
      width = found - start
      continue
    }

    plus = start + width
    if text[plus] != '+' { break }

    is_bare = text.get(plus + 1) == '\n'
    scores = if is_bare { plus + 2 } else { line_after(text, plus, is_in_header) else break }
    if line_after(text, scores, byte => byte is '!'..='~') != scores + width { break }

    letters.push(record_break)
    letters.extend(text[start..plus - 1])
    if @uses_scores() { @mark_last(edit letters, text[scores..scores + width - 1]) }
    @lf_count += 4
    at = scores + width
  }

  at
}

// Reads whole lines of a FASTA sequence.
simd fn Parser.read_usual_lines(edit self, text: [u8], edit letters: List<u8>) -> Int {
  simd512.enable()

  var at = 0, width = 0
  while line_after(text, at, byte => byte.is_letter()) is some(found) {
    if found != at + width {
      width = found - at
      continue
    }

    letters.extend(text[at..at + width - 1])
    @lf_count += 1
    at += width
  }

  at
}

// Marks those of the last letters that these scores say were poorly read.
inline fn Parser.mark_last(self, edit letters: [u8], scores: [u8]) {
  quality.mark(edit letters[letters.size - scores.size..], scores, @min_quality)
}

inline fn is_in_header(byte: u8) -> Bool { (byte != '\n') & (byte != '\r') }

// Returns where the next line starts, if the bytes from `start` are all allowed until an LF.
inline fn line_after(text: [u8], start: Size, is_allowed: fn(u8) -> Bool) -> Size? {
  var at = start
  while at + 64 < text.size {
    others = masks.bitmask_x64(k => not is_allowed(text[at + k]))
    if others != 0 {
      end = at + masks.first_set_bit(others)
      return if text[end] == '\n' { end + 1 } else { none }
    }

    at += 64
  }

  none
}

// Fails if the input can't end here, or if it's now clear that a header was misread.
pub fn Parser.finish(self) {
  // In a file that has LFs, what followed that CR may be more of the header, and not letters.
  if @split_header_line is some(line) and @lf_count > 0 {
    fail Malformed { line, problem: :split_header }
  }

  is_complete = match @stage {
    :before_record => true
    :header | :header_end | :line_start | :sequence => @format == :fasta
    :quality_header | :quality_start | :quality => @scores_due == 0
  }

  if not is_complete { fail @malformed(:cut_short) }
}

// Empty lines mean nothing, so CR LF can be read as two line ends. Returns the bytes that it used.
fn Parser.end_line(edit self, byte: u8) -> Int {
  @stage = match @stage {
    :before_record => :before_record
    :header | :header_end => if byte == '\r' { :header_end } else { :line_start }
    :line_start | :sequence => :line_start
    :quality_header | :quality_start | :quality => if @scores_due == 0 {
      :before_record
    } else {
      :quality_start
    }
  }

  if byte == '\n' { @lf_count += 1 } else { @cr_count += 1 }
  1
}

// Reads bytes of one kind, from a line that hasn't ended, and returns how many it used.
fn Parser.read_in_line(edit self, rest: [u8], edit letters: List<u8>) -> Int {
  match @stage {
    :before_record => @begin_record(rest[0], edit letters)
    :header | :quality_header => rest.find_in_or_end(line_ends)
    :header_end => {
      @split_header_line = @split_header_line else (@lf_count + 1)
      @stage = :line_start
      0
    }
    :line_start if rest[0] == '>' and @format == :fasta => @begin_record(rest[0], edit letters)
    :line_start if rest[0] == '+' and @format == :fastq => {
      @stage = :quality_header
      1
    }
    :line_start | :sequence => {
      size = rest.skip(0, letter_set)
      if size == 0 { fail @malformed(:not_a_letter) }
      if @uses_scores() { @held.extend(rest[..size]) } else { letters.extend(rest[..size]) }
      @scores_due += size
      if @stage == :line_start { @letter_lines += 1 }
      @stage = :sequence
      size
    }
    :quality_start => {
      // Otherwise a read that lacks scores could take the next read's lines for them.
      if @letter_lines == 1 and @score_lines == 1 { fail @malformed(:wrapped_quality) }
      @score_lines += 1
      @stage = :quality
      0
    }
    :quality => {
      size = rest.skip(0, score_set)
      if size == 0 or size > @scores_due { fail @malformed(:mismatched_quality) }
      if @uses_scores() {
        letters.extend(@held[@held.size - @scores_due..][..size])
        @mark_last(edit letters, rest[..size])
      }

      @scores_due -= size
      size
    }
  }
}

fn Parser.begin_record(edit self, first: u8, edit letters: List<u8>) -> Int {
  if @format == :fastq and first != '@' { fail @malformed(:no_header) }
  @format = match first {
    '>' => :fasta
    '@' => :fastq
    else => fail @malformed(:not_sequences)
  }

  letters.push(record_break)
  @held.clear()
  (@scores_due, @letter_lines, @score_lines) = (0, 0, 0)
  @stage = :header
  1
}

// Lines are counted by their LFs, unless they end in CR alone.
fn Parser.malformed(self, problem: Problem) -> Malformed {
  Malformed { line: 1 + if @lf_count > 0 { @lf_count } else { @cr_count }, problem }
}
