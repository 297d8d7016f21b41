// The warning for a file that has mixed letters.
import random
import server/scenarios { CommandResult, run_command, write_file }
import /src/dna { Length }
import /src/main { with_tool }
import /src/model
import /src/quality { Score }
import ./helpers { add_scores, lookalikes, printed, refused, with_windows, write_samples }

fn warning(file: Str, letters: Str) -> Text {
  harm = "so other varieties may get markers that it has"
  "potato-markers: {file}: it has {letters}, such as R or Y, {harm}\n"
}

// Leaves out the estimate of passes.
fn warnings(result: CommandResult) -> Text {
  lines = result.stderr.lines().filter(line => not line.contains("this takes about"))
  lines.map(line => "{line}\n").join("")
}

test "a mixed letter is unknown, and its file gets a warning" with scenarios {
  with_tool(() => {
    write_file("yana.fa", ">1\nGATTACAG\n")
    write_file("puka.fa", ">1\nGATTRCAG\n>2\nCCCCC\n")
    result = run_command("-k 5 -c 1 yana.fa puka.fa")
    expect result.stderr == warning("puka.fa", "1 mixed letter")
    expect CommandResult { ..result, stderr: "" } == printed([
      "# yana: 4 markers",
      "yana\tATTAC\t1",
      "yana\tCTGTA\t1",
      "yana\tGATTA\t1",
      "yana\tTGTAA\t1",
      "# puka: 1 marker",
      "puka\tCCCCC\t1",
    ])
  })
}

test "mixed letters count if they're poorly read or in a short record, but not in other lines"
    with scenarios {
  lines = "@RYK1,GATTACrYSwKMbDHvNXCCCCCT,+RYK1,IIIIII#RY#IIIIIIIIIIIIII,@RYK2,yR,+RYK2,VV,"
  with_tool(() => {
    write_file("yana.fa", ">1\nGATTACAG\n")
    write_file("p_1.fa", ">MY DRY\nCTCTAATC\n")
    write_file("p_2.fq", lines.replace(",", "\n"))
    result = run_command("-k 5 -c 1 -m 64 --min-quality 20 yana.fa -s puka p_1.fa -s puka p_2.fq")
    expect warnings(result) == warning("p_2.fq", "12 mixed letters")
    expect CommandResult { ..result, stderr: "" } == printed([
      "# yana: 2 markers",
      "yana\tCTGTA\t1",
      "yana\tTGTAA\t1",
      "# puka: 5 markers",
      "puka\tAGGGG\t1",
      "puka\tATTAG\t1",
      "puka\tCCCCC\t1",
      "puka\tCTCTA\t1",
      "puka\tTCTAA\t1",
    ])
  })
}

test "a pooled copy doubles the support, and the warnings for --sample come last" with scenarios {
  with_tool(() => {
    write_file("y.fa", ">1\nGATTACRY\n")
    write_file("copy.fa", ">1\nGATTACRY\n")
    write_file("puka.fa", ">1\nCTCTAATCK\n")
    result = run_command("-k 5 -c 2 -s yana y.fa -s yana copy.fa puka.fa")
    expect result.stderr
      == warning("puka.fa", "1 mixed letter")
        + warning("y.fa", "2 mixed letters")
        + warning("copy.fa", "2 mixed letters")
    expect CommandResult { ..result, stderr: "" } == printed([
      "# puka: no markers (it has 3 strings of its own, seen fewer than 2 times)",
      "# yana: 1 marker",
      "yana\tATTAC\t2",
    ])
  })
}

test "a large number has commas, and a run that's refused has no warning" with scenarios {
  with_tool(() => {
    write_file("puka.fa", ">1\nCCCCC" + "Y".repeat(1204))
    write_file("cut.fq", "@1\nACGT\n+\nII")
    expect run_command("-k 5 puka.fa cut.fq")
      == refused(1, "cut.fq: line 4: the file ends in the middle of a read")
    expect run_command("-k 5 puka.fa").stderr == warning("puka.fa", "1,204 mixed letters")
  })
}

test "the warnings are the model's, with any --min-quality and any amount of memory" (
  seed: u32,
  length: Length,
  min_quality: Score,
) with scenarios {
  var rng = random.new(seed), varieties = lookalikes(seed)
  for edit variety in varieties {
    for _ in 0..rng.below(3) {
      letters = List.filled_by(rng.below(40), _ => u8("Aa"[rng.below(2)] + rng.below(26)))
      variety.sequences.push(letters.utf8_lossy())
    }
  }

  varieties = with_windows(varieties, length)
  add_scores(edit varieties, length, min_quality, seed)
  with_tool(() => {
    _ = write_samples(varieties)
    files = varieties.map(one => "-s pool{rng.below(2)} {one.name}.seq").join(" ")
    expected = varieties.map(one => model.warning("{one.name}.seq", one.sequences)).join("")
    for memory in ["{64 * (1 + seed % 8)}", "1G"] {
      result = run_command("-k {length} --min-quality {min_quality} -m {memory} {files}")
      expect (result.exit_code, warnings(result)) == (0, expected)
    }
  })
}
