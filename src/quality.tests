import ./dna

test "a letter is hidden just if its score is below the limit, and can be brought back" {
  for min_quality in 0..=93 {
    scores = List.filled_by(94, score => u8(33 + score))
    letters = List.filled_by(94, at => "ACGTUacgtu"[at % 10])
    var marked = copy letters
    mark(edit marked, scores, Score(min_quality))
    expect marked.map(letter => dna.is_known(letter))
      == List.filled_by(94, score => score >= min_quality)
    expect has_marks(marked) == (min_quality > 0)
    expect unmarked(marked) == letters
  }
}
