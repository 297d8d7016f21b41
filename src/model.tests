// A slow, plain version of SPEC.md that works on text. It calls nothing of the program's.

pub fn opposite_strand(letters: Str) -> Text {
  var opposite = ""
  for letter in reverse letters.bytes {
    opposite.add(match letter {
      'A' => "T"
      'C' => "G"
      'G' => "C"
      'T' => "A"
      else => "N"
    })
  }

  opposite
}

// Returns each window of known letters, spelled as the strand that's first in the alphabet.
pub fn windows(sequence: Str, length: Int) -> List<Text> {
  letters = sequence.upper_ascii().replace("U", "T")
  var found = List<Text>()
  for start in 0..letters.size - length + 1 {
    window: Text = letters[start..start + length]
    if not window.bytes.all(letter => "ACGT".has(letter)) { continue }
    opposite = opposite_strand(window)
    found.push(if opposite < window { opposite } else { window })
  }

  found
}

// Says whether a file with these sequences has to be refused.
pub fn lacks_window(sequences: [Text], length: Int) -> Bool {
  sequences.all(sequence => windows(sequence, length).is_empty())
}

// Returns each window that only one owner's letters have, with that owner and its count, in order.
pub fn unshared(samples: [(Text, u16)], length: Int) -> List<(Text, u16, Int)> {
  var sightings = Map<Text, List<u16>>(), found = List<(Text, u16, Int)>()
  for (letters, owner) in samples {
    for window in windows(letters, length) { sightings.get_or_insert(window, []).push(owner) }
  }

  for window, seen in sightings {
    if seen.all(owner => owner == seen[0]) { found.push((window, seen[0], seen.size)) }
  }

  found.sorted()
}

pub data Variety { name: Text, sequences: List<Text> }

fn all_windows(variety: Variety, length: Int) -> List<Text> {
  variety.sequences.flat_map(sequence => windows(sequence, length))
}

// Searches the letters themselves, so that it doesn't depend on how windows are found.
fn has_string(variety: Variety, string: Str) -> Bool {
  opposite = opposite_strand(string)
  variety.sequences.any(sequence => {
    letters = sequence.upper_ascii().replace("U", "T")
    letters.contains(string) or letters.contains(opposite)
  })
}

// Returns all that the program should print.
pub fn report(varieties: [Variety], length: Int, min_count: Int, top: Int) -> Text {
  var text = ""
  for variety in varieties {
    var own = Map<Text, Int>()
    for window in all_windows(variety, length) {
      if varieties.count(any_one => has_string(any_one, window)) == 1 { own.increment(window) }
    }

    markers = own.entry_list().filter(entry => entry.value >= min_count)
    summary = if own.size == 0 {
      "no markers (it has no string of its own)"
    } else if markers.size == 0 {
      strings = own.size.with_noun("string")
      "no markers (it has {strings} of its own, seen fewer than {min_count} times)"
    } else if markers.size > top {
      "{markers.size.with_noun("marker")}, best {top} listed"
    } else {
      markers.size.with_noun("marker")
    }

    text.add("# {variety.name}: {summary}\n")
    for marker in markers.sorted_by(entry => (-entry.value, entry.key[..])).first_items(top) {
      text.add("{variety.name}\t{marker.key}\t{marker.value}\n")
    }
  }

  text
}
