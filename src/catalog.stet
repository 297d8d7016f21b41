// Reads a saved report, as a list of markers. Its markers may not fit in memory, so they're handed
// on one at a time, and only its headings are kept.
import streams
import system
import ./decoder { byte_order_mark }
import ./dna { Length, Word }
import ./roster
import ./source { Source }

const digits = ascii_set("0123456789")

pub data Heading { name: Text, marker_count: Size, line: Int }

// A variety's number is the position of its heading.
pub data Catalog { headings: List<Heading>, length: Length }

pub data Listed { word: Word, variety: Int, line: Int }

// Visits each marker in turn, and fails if the list is malformed. It doesn't notice a marker that
// comes twice, which takes memory.
pub fn read(list: Source, visit: fn(Listed)) -> Catalog {
  var parser = ListParser {}
  {
    each_line(list, line => {
      if parser.read_line(line) is some(marker) { visit(marker) }
    })

    parser.finish()
  } catch Fault(fault) {
    fail list.unusable(fault.reason)
  }
}

// Visits each line, without its LF or CR LF.
fn each_line<E>(list: Source, visit: fn([u8]) fails E) {
  file = list.open()
  list.check_same(file)

  var lines = streams.LineReader.new_fail_fast(system.no_limit)
  while file.next_line(edit lines) {
    line = lines.line()
    visit(if lines.number == 1 { line.strip_prefix(byte_order_mark) else line } else { line })
  }

  list.check_same(file)
  if lines.at != list.stat.size { fail list.wrong_size() }
}

data Fault { reason: Text }

fn fault_at(line: Int, problem: Str) -> Fault { Fault { reason: "line {line}: {problem}" } }

type ListParser {
  line: Int = 0,
  headings: List<Heading> = [],
  names: Set<Text> = Set(),
  length: Length? = none,  // The first marker decides this.
  marker_count: Int = 0,   // under the latest heading
}

// Returns the line's marker, if it has one.
fn ListParser.read_line(edit self, line: [u8]) -> Listed? {
  @line += 1
  if line.is_empty() { return none }

  text = line.utf8() else fail @not_in_form()
  heading = text.strip_prefix("# ") else return @read_marker(text)
  @read_heading(heading)
  none
}

fn ListParser.read_heading(edit self, text: Str) {
  // A name may have a colon, and a summary never does.
  (name, some(summary)) = text.cut_last_text(": ") else fail @not_in_form()
  if not roster.is_name(name) { fail @not_in_form() }
  if is_partial(summary) {
    fail fault_at(@line, "only the best markers of {name} are listed; make the list with --all")
  }

  marker_count = total_in(summary) else fail @not_in_form()
  @check_marker_count()
  if not @names.add(name) { fail fault_at(@line, "{name} has a heading already") }
  @headings.push(Heading { name, marker_count, line: @line })
  @marker_count = 0
}

fn ListParser.read_marker(edit self, text: Str) -> Listed {
  (name, some(columns)) = text.cut('\t') else fail @not_in_form()
  (letters, some(count)) = columns.cut('\t') else fail @not_in_form()
  word = dna.read_word(letters) else fail @not_in_form()
  if count.is_empty() or count.bytes.skip(0, digits) < count.size { fail @not_in_form() }
  if not (@headings.last() is some(heading) and heading.name == name) {
    fail fault_at(@line, "this marker isn't under its own variety's heading")
  }

  length = @length else Length(letters.size)
  if letters.size != length {
    size = letters.size.with_noun("letter")
    fail fault_at(@line, "this marker has {size}, and those before it have {length}")
  }

  @length = length
  @marker_count += 1
  Listed { word, variety: @headings.size - 1, line: @line }
}

fn ListParser.finish(self) -> Catalog {
  @check_marker_count()
  length = @length else fail Fault { reason: "it has no markers" }
  Catalog { headings: @headings, length }
}

fn ListParser.check_marker_count(self) {
  if @headings.last() is some(heading) and heading.marker_count != @marker_count {
    (given, listed) = (heading.marker_count.with_noun("marker"), @marker_count.with_commas())
    fail fault_at(heading.line, "the heading gives {given}, but it has {listed} under it")
  }
}

fn ListParser.not_in_form(self) -> Fault {
  fault_at(@line, "this is neither a heading nor a marker's line of a report")
}

// Says whether it's a summary such as "12 markers, best 10 listed".
fn is_partial(summary: Str) -> Bool { summary.contains(", best ") and summary.ends_with(" listed") }

// Returns how many markers a summary gives, if it's one of a whole list. It has to read
// whatever `summary` in report.stet writes.
fn total_in(summary: Str) -> Size? {
  if summary == "no markers (it has no string of its own)" { return 0 }

  rest = summary.strip_prefix("no markers (it has ") else return count_in(summary, "marker")
  (rare, support) = rest.cut_text(" of its own, seen fewer than ")
  _ = try count_in(rare, "string")
  _ = try (try (try support).strip_suffix(" times)")).parse_digits(10)
  0
}

// Reads a count with its noun, such as "1 marker" or "1,204 markers".
fn count_in(text: Str, noun: Str) -> Size? {
  count = try text.cut(' ').0.replace(",", "").parse_digits(10)
  if count > 0 and count.with_noun(noun) == text { Size.of(count) } else { none }
}
