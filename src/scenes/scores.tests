// --min-quality, which leaves poorly read windows uncounted.
import server/scenarios { run_command, write_file }
import /src/dna { Length }
import /src/main { with_tool }
import /src/model
import /src/numbers { Positive }
import /src/quality { Score }
import ./helpers {
  MinCount, add_scores, lacks_window, lookalikes, one_read, printed, with_windows, write_samples,
}

test "a reading mistake that has a low score isn't a marker" with scenarios {
  with_tool(() => {
    (right, wrong) = (one_read("GATTACAG", "IIIIIIII"), one_read("GATTACAC", "IIIIIII#"))
    write_file("yana.fq", right.repeat(3) + wrong.repeat(3))
    write_file("puka.fq", one_read("CTCTAATC", "IIIIIIII").repeat(3))
    expect run_command("-k 5 --min-quality 20 yana.fq puka.fq") == printed([
      "# yana: 3 markers",
      "yana\tATTAC\t6",
      "yana\tTGTAA\t6",
      "yana\tCTGTA\t3",
      "# puka: 3 markers",
      "puka\tATTAG\t3",
      "puka\tCTCTA\t3",
      "puka\tTCTAA\t3",
    ])
  })
}

test "only the windows that have a score below --min-quality go uncounted" with scenarios {
  reads = [
    one_read("AACCGATTACA", "55555555555"),
    one_read("AACCGATTACA", "55555455555"),
    one_read("TGTAATCGGTT", "45555555555"),
  ]
  with_tool(() => {
    write_file("yana.fq", reads.join(""))
    expect run_command("-k 5 -c 2 --min-quality 20 yana.fq") == printed([
      "# yana: 7 markers",
      "yana\tAACCG\t3",
      "yana\tAATCG\t2",
      "yana\tACCGA\t2",
      "yana\tATCGG\t2",
      "yana\tATTAC\t2",
      "yana\tGATTA\t2",
      "yana\tTGTAA\t2",
    ])
  })
}

test "scores go with unknown letters too, however the lines are wrapped" with scenarios {
  lines = "@1,GANT,TACA,GGC,+,@I!,+IIIIII,*,@2,tta cag,+,++++++,"
  with_tool(() => {
    write_file("yana.fq", lines.replace(",", "\r\n"))
    expect run_command("-k 5 -c 1 --min-quality 10 yana.fq")
      == printed(["# yana: 3 markers", "yana\tCTGTA\t2", "yana\tTGTAA\t2", "yana\tACAGG\t1"])
  })
}

test "no letter of FASTA is poorly read, even if it's pooled with FASTQ" with scenarios {
  with_tool(() => {
    write_file("a.fq", one_read("GATTACA", "~~~~~~}"))
    write_file("b.fa", ">1\nGATTACA\n")
    expect run_command("-k 5 -c 1 --min-quality 93 -s yana a.fq -s yana b.fa")
      == printed(["# yana: 3 markers", "yana\tATTAC\t2", "yana\tGATTA\t2", "yana\tTGTAA\t1"])
  })
}

test "a poorly read file isn't refused, and has no string of its own" with scenarios {
  with_tool(() => {
    write_file("yana.fq", one_read("GATTACAG", "########").repeat(3))
    write_file("puka.fq", one_read("CCCTCTCC", "IIIIII##").repeat(2))
    expect run_command("-k 5 --min-quality 3 yana.fq puka.fq") == printed([
      "# yana: no markers (it has no string of its own)",
      "# puka: no markers (it has 2 strings of its own, seen fewer than 3 times)",
    ])

    write_file("puka.fq", one_read("CCCTNCTCC", "IIII#IIII"))
    expect run_command("-k 5 --min-quality 3 yana.fq puka.fq") == lacks_window("puka.fq", 5)
  })
}

test "a poorly read window still rules out another variety's marker" with scenarios {
  with_tool(() => {
    write_file("yana.fq", one_read("GATTACA", "IIIIIII"))
    write_file("puka.fq", one_read("GTAATC", "I#IIII"))
    expect run_command("-k 5 -c 1 --min-quality 20 yana.fq puka.fq") == printed([
      "# yana: 1 marker",
      "yana\tTGTAA\t1",
      "# puka: no markers (it has no string of its own)",
    ])
  })
}

test "a read whose scores are all 0 still rules markers out" with scenarios {
  with_tool(() => {
    write_file("yana.fq", "@1\nGATTACAG\n+\nIIIIIIII\n")
    write_file("puka.fq", "@1\nCTGTAA\n+\n!!!!!!\n")
    expect run_command("-k 5 -c 1 --min-quality 20 yana.fq puka.fq") == printed([
      "# yana: 2 markers",
      "yana\tATTAC\t1",
      "yana\tGATTA\t1",
      "# puka: no markers (it has no string of its own)",
    ])
  })
}

test "no score is too low for --min-quality 0, which is the default" with scenarios {
  with_tool(() => {
    write_file("yana.fq", one_read("GATTAC", "!!!!!!"))
    expect run_command("-k 5 -c 1 {each("--min-quality 0 ", "")}yana.fq")
      == printed(["# yana: 2 markers", "yana\tATTAC\t1", "yana\tGATTA\t1"])
  })
}

test "the report is the model's, with any --min-quality and any amount of memory" (
  seed: u32,
  length: Length,
  min_count: MinCount,
  top: Positive,
  min_quality: Score,
) with scenarios {
  with_tool(() => {
    var varieties = with_windows(lookalikes(seed), length)
    add_scores(edit varieties, length, min_quality, seed)
    files = write_samples(varieties)
    expected = model.report(varieties, length, min_count, top, min_quality)
    arguments = "-k {length} -c {min_count} -n {top} {files}"
    for memory in ["{64 * (1 + seed % 8)}", "1G"] {
      result = run_command("--min-quality {min_quality} -m {memory} {arguments}")
      expect (result.exit_code, result.stdout) == (0, expected)
    }

    expect run_command("--min-quality 0 {arguments}").stdout == run_command(arguments).stdout
  })
}
