import random
import ./made_up { any_letters }

const blanks = ascii_set(" \t\r")

// A letter that's marked as poorly read comes after a `?`.
fn parse(input: [u8], chunk_size: Int, min_quality: Score = 0) -> Text {
  var parser = Parser.new(min_quality), letters = List<u8>()
  for chunk in input.chunks(chunk_size) { parser.feed(chunk, edit letters) }
  parser.finish()
  letters
    .flat_map(byte => if byte < 128 { concat([[byte]]) } else { concat(["?", [byte - 128]]) })
    .utf8_lossy()
}

test "FASTA's lines are joined, and its records are kept apart" {
  size = each(1, 3, 99)
  expect parse(">a cat\nAC\ngn\n\n>tag\n>b\nTT", size) == ">ACgn>>TT"
  expect parse("\n>a\r\nAC \r\n\tG T\r\n", size) == ">ACGT"
  expect parse(">a\rAC\rGT\r>b\rA", size) == ">ACGT>A"
  expect parse(">a\r\nAC\rGT\r\n", size) == ">ACGT"
  expect parse("", size) == ""
}

test "FASTQ's quality scores are never taken for letters or headers" {
  size = each(1, 3, 99)
  expect parse("@a\nACGT\n+a\nGGGG\n@b\nTT\n+\n@>\n@c\nA\n+\n+", size) == ">ACGT>TT>A"
  expect parse("@wrapped\nAC\nGT\n+\nII\n@I\n@empty\n\n+\n\n@c\nA\n+\nI\n", size) == ">ACGT>>A"
}

test "scores go with a read's letters in order, however the lines are wrapped" {
  size = each(1, 3, 99)
  expect parse("@a\nACGT\n+\n45!~\n@b\nTT\n+\n54", size, 20) == ">?AC?GT>T?T"
  expect parse("@a\r\nAN\r\nc G\r\n+\r\n@\r\n+ @\t+\r\n@b\n\n+\n", size, 20) == ">A?Nc?G>"
  expect parse(">a\nACGT\n", size, 93) == ">ACGT"
}

test "malformed input is refused, with its line" {
  size = each(1, 3, 99)
  expect parse("\nACGT\n", size) fails Malformed { line: 2, problem: :not_sequences }
  expect parse(">a\nAC-GT\n", size) fails Malformed { line: 2, problem: :not_a_letter }
  expect parse(">a\r\nAC\r\nGT>b\r\n", size) fails Malformed { line: 3, problem: :not_a_letter }
  expect parse(">a\rAC\rGT>b\r", size) fails Malformed { line: 3, problem: :not_a_letter }
  expect parse(">a\nAC\n+\nII\n", size) fails Malformed { line: 3, problem: :not_a_letter }
  expect parse("@a\nAC\n@b\nAC\n", size) fails Malformed { line: 3, problem: :not_a_letter }
  expect parse("@a\nA\n+\nI\n>b\nA\n", size) fails Malformed { line: 5, problem: :no_header }
  expect parse("@a\nAC\n+\nIII\n", size) fails Malformed { line: 4, problem: :mismatched_quality }
  expect parse("@a\nAC\n+\nI\n@b\n", size) fails Malformed { line: 5, problem: :wrapped_quality }
  expect parse("@a\nA\nC\n+\nI\n@b", size) fails Malformed { line: 6, problem: :mismatched_quality }
}

// This is what `sed 's/^>.*/& cv Yana/'` makes of a file whose lines end in CR LF.
test "a header that goes on after a CR is refused" {
  size = each(1, 3, 99)
  expect parse(">1\r cv Yana\r\nGGCT\r\n", size) fails Malformed { line: 1, problem: :split_header }
  expect parse(">1\nGGCT\n>2\rcat", size) fails Malformed { line: 3, problem: :split_header }
}

test "a read that's cut anywhere is refused" {
  whole = "@a\nACG\n+\nIII"
  expect parse(whole[..each(1..whole.size)], 99) fails Malformed { problem: :cut_short, .. }
}

test "what's written in either format reads back" (
  seed: u32,
  sizes: List<u8>,
  is_fastq: Bool,
  width: u8,
  chunk_size: u8,
  min_quality: Score,
) {
  var rng = random.new(seed), input = List<u8>(), expected = "", marked = ""
  line_end = ["\n", "\r\n", "\r"][rng.below(3)]
  for size in sizes {
    letters = any_letters(edit rng, size, "ACGTNacgtn").into_bytes()
    scores = any_letters(edit rng, size, "@+>ACGT!~").into_bytes()
    var lines: List<[u8]> = [if is_fastq { "@ACGT +>".bytes } else { ">ACGT +@".bytes }]
    lines.append(letters.chunks(Int(width) + 1).list())
    if is_fastq {
      lines.push("+")
      lines.append(scores.chunks(Int(width) + 1).list())
    }

    for line in lines { input.extend(concat([line, line_end])) }
    expected.add(">{letters.utf8_lossy()}")
    marked.add(">")
    for at, letter in letters {
      if is_fastq and scores[at] - 33 < min_quality { marked.add("?") }
      marked.push_char(Char(letter))
    }
  }

  expect parse(input, Int(chunk_size) + 1) == expected
  expect parse(input, Int(chunk_size) + 1, min_quality) == marked
  expect parse(input, 10_000, min_quality) == marked
}

// The scores that are lost are as many as the next lines have characters, so the count is right.
test "a read on one line can't make up for lost scores with the lines after it" (
  seed: u32,
  chunk_size: u8,
  min_quality: Score,
) {
  var rng = random.new(seed), later = List<Text>()
  for _ in 0..rng.between(1, 3) {
    letters = "ACGT".repeat([1, 2, 40][rng.below(3)])
    later.append(["@" + "r".repeat(rng.below(9)), letters, "+", "I".repeat(letters.size)])
  }

  (kept, lost) = (rng.below(3), later[..rng.between(1, later.size)].sum(line => line.size))
  lines = ["@1", "C".repeat(kept + lost), "+", "I".repeat(kept)] + later
  input = lines.join(each("\n", "\r\n", "\r", "\n\n"))
  for size in [Int(chunk_size) + 1, 10_000] {
    expect parse(input, size, min_quality) fails Malformed { .. }
  }
}

// Returns the text on so many lines, among which may be blank ones.
fn spread(edit rng: random.Rng, text: Str, line_count: Int) -> List<Text> {
  var lines = List<Text>()
  for line in 0..line_count {
    if rng.below(4) == 0 { lines.push(["", " \t"][rng.below(2)]) }
    lines.push(text[line * text.size / line_count..(line + 1) * text.size / line_count])
  }

  if rng.below(4) == 0 { lines.push("") }
  lines
}

test "a read's scores may be wrapped just if its letters are" (
  seed: u32,
  chunk_size: u8,
  min_quality: Score,
) {
  var rng = random.new(seed), lines = List<Text>(), expected = "", is_allowed = true
  for _ in 0..rng.between(1, 4) {
    letters = "ACGT".repeat([1, 40][rng.below(2)])
    (letter_lines, score_lines) = (rng.between(1, 3), max(rng.below(4), 1))
    lines.append(["@r"] + spread(edit rng, letters, letter_lines))
    lines.append(["+"] + spread(edit rng, "~".repeat(letters.size), score_lines))
    expected.add(">{letters}")
    is_allowed = is_allowed and (letter_lines > 1 or score_lines == 1)
  }

  input = lines.join(each("\n", "\r\n", "\r"))
  for size in [Int(chunk_size) + 1, 10_000] {
    if is_allowed {
      expect parse(input, size, min_quality) == expected
    } else {
      expect parse(input, size, min_quality) fails Malformed { .. }
    }
  }
}

test "no part of a header is taken for letters, whatever bytes it has" (
  seed: u32,
  is_fastq: Bool,
  chunk_size: u8,
) {
  var rng = random.new(seed), input = List<u8>(), expected = "", has_inner_cr = false
  line_end = ["\n", "\r\n", "\r\r\n"][rng.below(3)]
  for _ in 0..rng.between(1, 3) {
    header = List
      .filled_by(rng.below(6), _ => {
        if rng.below(4) == 0 { u8(rng.below(256)) } else { "\r\r \t>@+catG"[rng.below(11)] }
      })
      .filter(byte => byte != '\n')
    has_inner_cr = has_inner_cr or concat([">", header]).trim_chars(blanks).has('\r')

    // The longer sequence leaves room for the shortcuts.
    letters = "ACGT".repeat([1, 40][rng.below(2)])
    lines: List<List<u8>> = if is_fastq {
      [concat(["@", header]), concat([letters]), concat(["+", header]), concat([letters])]
    } else {
      [concat([">", header]), concat([letters])]
    }

    for line in lines { input.extend(concat([line, line_end])) }
    expected.add(">{letters}")
  }

  for size in [Int(chunk_size) + 1, 10_000] {
    found = parse(input, size) catch _ {
      expect has_inner_cr
      continue
    }

    expect found == expected
  }
}

fn outcome(input: [u8], chunk_size: Int, min_quality: Score = 0) -> Text {
  parse(input, chunk_size, min_quality) catch e { "{e.line}: {e.problem.message}" }
}

test "damaged input has the same outcome however it's cut into chunks" (
  is_fastq: Bool,
  damage: List<(u8, u8)>,
) {
  var input =
    copy (if is_fastq { "@a\nACG\n+\nIII\n@b\nT\n+\nI\n" } else { ">a\nAC\nG\n>b\nT" }).bytes
  for (position, byte) in damage.first_items(3) { input[Int(position) % input.size] = byte }
  expect outcome(input, 1) == outcome(input, 99)
}

test "an error names the line that was damaged, however lines end" (seed: u32, chunk_size: u8) {
  var rng = random.new(seed), lines = List<Text>()
  is_fastq = rng.below(2) == 0
  for _ in 0..rng.between(1, 4) {
    letters = "ACGT".repeat([1, 20][rng.below(2)])
    lines.append(if is_fastq { ["@r", letters, "+", letters] } else { [">r", letters, letters] })
    if rng.below(3) == 0 { lines.push("") }
  }

  // Only a header may have this byte, so a line that starts with it is never right.
  damaged = rng.below(lines.size)
  lines[damaged].insert(0, "\u{7f}")
  input = lines.join(each("\n", "\r\n", "\r"))
  for size in [Int(chunk_size) + 1, 10_000] {
    expect outcome(input, size).starts_with("{damaged + 1}: ")
  }
}

// The shortcuts need more than 64 bytes, so a byte at a time is the plain way.
test "the shortcuts give what the plain way does, damaged or not" (
  seed: u32,
  is_fastq: Bool,
  chunk_size: u8,
  min_quality: Score,
) {
  var rng = random.new(seed), text = ""
  for _ in 0..8 {
    size = [0, 1, 62, 63, 64, 65, 150][rng.below(7)]
    (name, letters) =
      ("x y".repeat(rng.below(3) * 20), "ACGTNacgtzZ".repeat(14).first_bytes(size).text())
    text.add(
      if is_fastq {
        "@{name}\n{letters}\n+{["", name][rng.below(2)]}\n{"@+!~I".repeat(30).first_bytes(size)}\n"
      } else {
        ">{name}\n{letters}\n{letters}\n"
      }
    )
  }

  var input = copy text.bytes
  for _ in 0..rng.below(3) {
    odd_bytes = concat(["\n\r \t@+>-A[`\{", [0, 0x7f, 0xc1]])
    (at, byte) = (rng.below(input.size), odd_bytes[rng.below(odd_bytes.size)])
    match rng.below(3) {
      0 => input[at] = byte
      1 => input.insert(at, byte)
      else => input.remove(at)
    }
  }

  expect outcome(input, 10_000) == outcome(input, 1)
  expect outcome(input, 100 + Int(chunk_size)) == outcome(input, 1)

  // Using the scores changes nothing but the marks, so the same input is refused in the same way.
  scored = outcome(input, 1, min_quality)
  expect scored.replace("?", "") == outcome(input, 1)
  expect outcome(input, 10_000, min_quality) == scored
  expect outcome(input, 100 + Int(chunk_size), min_quality) == scored
}
