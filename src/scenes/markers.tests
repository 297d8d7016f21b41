// The report, and that --memory has no part in it.
import server/scenarios { CommandResult, run_command, start_command, write_file }
import /src/dna { Length }
import /src/main { with_tool }
import /src/model
import /src/numbers { Positive }
import ./helpers { MinCount, file_text, lookalikes, printed, with_windows, write_samples }

test "it lists each variety's markers, and names those that have none" with scenarios {
  with_tool(() => {
    expect run_command("-k 5 yana.fa field/puka.fq wira.fasta") == printed([
      "# yana: 2 markers",
      "yana\tCTGTA\t3",
      "yana\tTGTAA\t3",
      "# puka: no markers (it has 3 strings of its own, seen fewer than 3 times)",
      "# wira: no markers (it has no string of its own)",
    ])
    expect run_command("-k 5 --min-count 1 --top 2 field/puka.fq yana.fa") == printed([
      "# puka: 3 markers, best 2 listed",
      "puka\tCTCTA\t2",
      "puka\tATTAG\t1",
      "# yana: 3 markers, best 2 listed",
      "yana\tCTGTA\t3",
      "yana\tTGTAA\t3",
    ])
  })
}

test "by default a marker has 31 letters and is seen three times, and ten are listed"
    with scenarios {
  letters = "GATTACAGGCTTCAACGGATCCTAGTTGACCATGCAAGTCTGA"
  yana: List<Text> = [letters, letters.lower_ascii(), model.opposite_strand(letters), letters[11..]]
  with_tool(() => {
    write_file("yana.fa", file_text(yana, false))
    write_file("puka.fa", file_text([letters[..31], "C".repeat(32)], false))
    expect run_command("yana.fa puka.fa") == printed([
      "# yana: 12 markers, best 10 listed",
      "yana\tCAACGGATCCTAGTTGACCATGCAAGTCTGA\t4",
      "yana\tCAGACTTGCATGGTCAACTAGGATCCGTTGA\t4",
      "yana\tACAGGCTTCAACGGATCCTAGTTGACCATGC\t3",
      "yana\tACTTGCATGGTCAACTAGGATCCGTTGAAGC\t3",
      "yana\tAGACTTGCATGGTCAACTAGGATCCGTTGAA\t3",
      "yana\tAGGCTTCAACGGATCCTAGTTGACCATGCAA\t3",
      "yana\tATGGTCAACTAGGATCCGTTGAAGCCTGTAA\t3",
      "yana\tATTACAGGCTTCAACGGATCCTAGTTGACCA\t3",
      "yana\tCAGGCTTCAACGGATCCTAGTTGACCATGCA\t3",
      "yana\tCATGGTCAACTAGGATCCGTTGAAGCCTGTA\t3",
      "# puka: no markers (it has 1 string of its own, seen fewer than 3 times)",
    ])
  })
}

test "--all lists more than the best ten" with scenarios {
  with_tool(() => {
    write_file("muru.fa", ">1\nAAAACCCAGATAGGACTTGC")
    best = run_command("-k 8 -c 1 muru.fa").stdout.lines().map(line => Text(line))
    all = run_command("-k 8 -c 1 --all muru.fa").stdout.lines().map(line => Text(line))
    expect (best[0], best.size) == ("# muru: 13 markers, best 10 listed", 11)
    expect (all[0], all.size) == ("# muru: 13 markers", 14)
    expect all[1..11] == best[1..]
  })
}

test "a window that's its own opposite strand counts once" with scenarios {
  with_tool(() => {
    write_file("yana.fa", ">1\nAACGTT\n>2\nGGATCC\n>3\nACGT\n")
    expect run_command("-k 9 -c 7 -n 1 --all -k 4 -c 1 yana.fa") == printed([
      "# yana: 4 markers",
      "yana\tAACG\t2",
      "yana\tACGT\t2",
      "yana\tATCC\t2",
      "yana\tGATC\t1",
    ])
  })
}

test "a reader that goes away ends the tool with 141" with scenarios {
  with_tool(() => {
    process = start_command("-k 5 yana.fa")
    process.close_output()
    expect process.wait_for_exit(1m) == 141
  })
}

test "a small --memory takes more passes, and says so" with scenarios {
  with_tool(() => {
    whole = run_command("-k 3 -c 1 yana.fa field/puka.fq")
    expect run_command("-k 3 -c 1 --memory 64 yana.fa field/puka.fq") == CommandResult {
      stdout: whole.stdout,
      stderr: "potato-markers: this takes about 4 passes; more --memory would need fewer\n",
    }
  })
}

test "the report is the model's, with any amount of memory" (
  seed: u32,
  length: Length,
  min_count: MinCount,
  top: Positive,
) with scenarios {
  varieties = with_windows(lookalikes(seed), length)
  expected = model.report(varieties, length, min_count, top)
  with_tool(() => {
    files = write_samples(varieties)
    for memory in ["{64 * (1 + seed % 8)}", "1G"] {
      result = run_command("-k {length} -c {min_count} -n {top} -m {memory} {files}")
      expect (result.exit_code, result.stdout) == (0, expected)
    }
  })
}
