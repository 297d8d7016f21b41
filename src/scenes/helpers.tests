// What the tests of the whole command share: the results that they expect, and the files that they
// make up.
import random
import server/scenarios { CommandResult, write_file }
import /src/dna { Length }
import /src/made_up { any_letters }
import /src/model
import /src/quality { Score }

pub type MinCount = Int where 1 <= it <= 3

pub const wrapped_scores = "a read's scores are too few, or are wrapped though its letters aren't"

pub fn printed(lines: [Str]) -> CommandResult {
  CommandResult { stdout: lines.map(line => "{line}\n").join("") }
}

pub fn refused(exit_code: Int, message: Str) -> CommandResult {
  CommandResult { exit_code, stderr: "potato-markers: {message}\n" }
}

pub fn lacks_window(file: Str, length: Length) -> CommandResult {
  refused(1, "{file}: it has no string of {length} known letters, so it can rule nothing out")
}

pub fn one_read(letters: Str, scores: Str) -> Text { "@r\n{letters}\n+\n{scores}\n" }

pub fn file_text(sequences: [Text], is_fastq: Bool) -> Text {
  records = sequences.map(letters => {
    if is_fastq { one_read(letters, "G".repeat(letters.size)) } else { ">r\n{letters}\n" }
  })

  records.join("")
}

// Returns lookalikes: reads of one ancestor, from either strand, with a few letters changed.
pub fn lookalikes(seed: u32) -> List<model.Variety> {
  var rng = random.new(seed), varieties = List<model.Variety>()
  ancestor = any_letters(edit rng, 60)

  for number in 0..rng.between(1, 4) {
    var genome = "", sequences = List<Text>()
    for letter in ancestor.chars {
      if rng.below(20) == 0 { genome.push("ACGTN"[rng.below(5)]) } else { genome.push_char(letter) }
    }

    for _ in 0..rng.below(6) {
      piece: Text = genome[rng.below(20)..60 - rng.below(20)]
      sequences.push(match rng.below(3) {
        0 => piece
        1 => piece.lower_ascii()
        else => model.opposite_strand(piece)
      })
    }

    varieties.push(model.Variety { name: "v{number}", sequences })
  }

  varieties
}

// Gives a window to each variety that has none, since its file would be refused.
pub fn with_windows(take varieties: List<model.Variety>, length: Length) -> List<model.Variety> {
  for edit variety in varieties {
    if model.lacks_window(variety.sequences, length) { variety.sequences.push("A".repeat(length)) }
  }

  varieties
}

// Gives each letter a score. Most are `usual` or just above it, and the rest are anything.
pub fn add_scores(edit varieties: [model.Variety], length: Length, usual: Score, seed: u32) {
  var rng = random.new(seed)
  for edit variety in varieties {
    for letters in variety.sequences {
      scores = List.filled_by(letters.size, _ => {
        score = if rng.below(length + 4) == 0 { rng.below(94) } else { usual + rng.below(2) }
        u8(33 + min(score, 93))
      })

      variety.scores.push(scores.utf8_lossy())
    }
  }
}

// Writes NAME.seq for each, and returns those names. Without scores, every second one is FASTA.
pub fn write_samples(samples: [model.Variety]) -> Text {
  for number, sample in samples {
    text = if sample.scores.is_empty() {
      file_text(sample.sequences, number % 2 == 0)
    } else {
      List
        .filled_by(sample.scores.size, at => one_read(sample.sequences[at], sample.scores[at]))
        .join("")
    }

    write_file("{sample.name}.seq", text)
  }

  samples.map(sample => "{sample.name}.seq").join(" ")
}
