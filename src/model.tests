// A slow, plain version of SPEC.md that works on text. It calls nothing of the program's.

pub fn opposite_strand(letters: Str) -> Text {
  var opposite = ""
  for letter in reverse letters.bytes {
    opposite.add(match letter {
      'A' => "T"
      'C' => "G"
      'G' => "C"
      'T' => "A"
      else => "N"
    })
  }

  opposite
}

// Returns each window of known letters, spelled as the strand that's first in the alphabet.
pub fn windows(sequence: Str, length: Int) -> List<Text> {
  letters = sequence.upper_ascii().replace("U", "T")
  var found = List<Text>()
  for start in 0..letters.size - length + 1 {
    window: Text = letters[start..start + length]
    if not window.bytes.all(letter => "ACGT".has(letter)) { continue }
    opposite = opposite_strand(window)
    found.push(if opposite < window { opposite } else { window })
  }

  found
}
