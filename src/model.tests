// A slow, plain version of SPEC.md and of --identify, that works on text. It calls nothing of the
// program's.

pub fn opposite_strand(letters: Str) -> Text {
  var opposite = ""
  for letter in reverse letters.bytes {
    opposite.add(match letter {
      'A' => "T"
      'C' => "G"
      'G' => "C"
      'T' => "A"
      else => "N"
    })
  }

  opposite
}

// Returns each window of known letters, spelled as the strand that's first in the alphabet.
pub fn windows(sequence: Str, length: Int) -> List<Text> {
  letters = sequence.upper_ascii().replace("U", "T")
  var found = List<Text>()
  for start in 0..letters.size - length + 1 {
    window: Text = letters[start..start + length]
    if not window.bytes.all(letter => "ACGT".has(letter)) { continue }
    opposite = opposite_strand(window)
    found.push(if opposite < window { opposite } else { window })
  }

  found
}

// Says whether a file with these sequences has to be refused.
pub fn lacks_window(sequences: [Text], length: Int) -> Bool {
  sequences.all(sequence => windows(sequence, length).is_empty())
}

// Returns the line that a report comes with for a file with these sequences, if there is one.
pub fn warning(file: Str, sequences: [Text]) -> Text {
  count = sequences.join("").upper_ascii().bytes.count(letter => "RYSWKMBDHV".has(letter))
  if count == 0 { return "" }

  letters = if count == 1 { "1 mixed letter" } else { "{count.with_commas()} mixed letters" }
  harm = "so other varieties may get markers that it has"
  "potato-markers: {file}: it has {letters}, such as R or Y, {harm}\n"
}

// Returns each window that only one owner's letters have, with that owner and its count, in order.
pub fn unshared(samples: [(Text, u16)], length: Int) -> List<(Text, u16, Int)> {
  var sightings = Map<Text, List<u16>>(), found = List<(Text, u16, Int)>()
  for (letters, owner) in samples {
    for window in windows(letters, length) { sightings.get_or_insert(window, []).push(owner) }
  }

  for window, seen in sightings {
    if seen.all(owner => owner == seen[0]) { found.push((window, seen[0], seen.size)) }
  }

  found.sorted()
}

// `scores` has each sequence's quality characters, or nothing if they're in FASTA.
pub data Variety { name: Text, sequences: List<Text>, scores: List<Text> = [] }

fn all_windows(variety: Variety, length: Int) -> List<Text> {
  variety.sequences.flat_map(sequence => windows(sequence, length))
}

// Leaves out each window that has a letter whose score is below `min_quality`.
fn counted_windows(variety: Variety, length: Int, min_quality: Int) -> List<Text> {
  if variety.scores.is_empty() { return all_windows(variety, length) }

  var found = List<Text>()
  for number, sequence in variety.sequences {
    for start in 0..sequence.size - length + 1 {
      scores = variety.scores[number].bytes[start..start + length]
      if scores.any(character => Int(character) - 33 < min_quality) { continue }
      found.append(windows(sequence[start..start + length], length))
    }
  }

  found
}

// Searches the letters themselves, so that it doesn't depend on how windows are found.
fn has_string(variety: Variety, string: Str) -> Bool {
  opposite = opposite_strand(string)
  variety.sequences.any(sequence => {
    letters = sequence.upper_ascii().replace("U", "T")
    letters.contains(string) or letters.contains(opposite)
  })
}

// Returns all that the program should print.
pub fn report(
  varieties: [Variety],
  length: Int,
  min_count: Int,
  top: Int,
  min_quality: Int = 0,
) -> Text {
  var text = ""
  for variety in varieties {
    var own = Map<Text, Int>()
    for window in counted_windows(variety, length, min_quality) {
      if varieties.count(any_one => has_string(any_one, window)) == 1 { own.increment(window) }
    }

    markers = own.entry_list().filter(entry => entry.value >= min_count)
    summary = if own.size == 0 {
      "no markers (it has no string of its own)"
    } else if markers.size == 0 {
      strings = own.size.with_noun("string")
      "no markers (it has {strings} of its own, seen fewer than {min_count} times)"
    } else if markers.size > top {
      "{markers.size.with_noun("marker")}, best {top} listed"
    } else {
      markers.size.with_noun("marker")
    }

    text.add("# {variety.name}: {summary}\n")
    for marker in markers.sorted_by(entry => (-entry.value, entry.key[..])).first_items(top) {
      text.add("{variety.name}\t{marker.key}\t{marker.value}\n")
    }
  }

  text
}

// A variety of a saved list, whose markers may be spelled on either strand.
pub data Listed { name: Text, markers: List<Text> }

// Counts the windows that are this string on one strand or the other.
fn times_seen(tuber: Variety, string: Str) -> Int {
  opposite = opposite_strand(string)
  all_windows(tuber, string.size).count(window => window == string or window == opposite)
}

// Returns what follows the name of a variety that has so many markers.
pub fn caution(marker_count: Int) -> Text {
  match marker_count {
    1 => " (which has only 1 marker, so a stranger may match too)"
    2..=999 => " (which has only {marker_count} markers, so a stranger may match too)"
    else => ""
  }
}

// Returns all that --identify should print.
pub fn answer(list: [Listed], tubers: [Variety], min_count: Int, min_share: Int, top: Int) -> Text {
  var text = ""
  for variety in list.filter(listed => listed.markers.is_empty()) {
    text.add("# {variety.name}: can't be recognized (it has no markers)\n")
  }

  for tuber in tubers {
    var rows = List<(Text, Int, Int)>()
    for variety in list.filter(listed => not listed.markers.is_empty()) {
      found = variety.markers.count(marker => times_seen(tuber, marker) >= min_count)
      rows.push((variety.name, found, variety.markers.size))
    }

    matching = rows.filter(((_, found, total)) => 100 * found / total >= min_share)
    text.add(match matching.size {
      0 => "# {tuber.name}: no match\n"
      1 => "# {tuber.name}: matches {matching[0].0}{caution(matching[0].2)}\n"
      else => "# {tuber.name}: matches {matching.size} varieties, so it may be a mixture\n"
    })

    // These numbers are so small that floats tell all their shares apart.
    rows.sort_by(((_, found, total)) => -F64(found) / F64(total))
    for (name, found, total) in rows.first_items(top) {
      share = "{100 * found / total}.{1000 * found / total % 10}"
      text.add("{tuber.name}\t{name}\t{found}\t{total}\t{share}\n")
    }
  }

  text
}
