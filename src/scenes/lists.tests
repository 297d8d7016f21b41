// Which saved lists are read, and which are refused.
import sim
import server/scenarios { run_command, write_file }
import /src/main { saved_list, with_list }
import ./helpers { printed, refused }

test "a list may have CR LF, empty lines, and markers in any order on either strand"
    with scenarios {
  lines = [
    "# plot 2: puka: 3 markers",
    "plot 2: puka\tTTAGA\t7",
    "plot 2: puka\tCTCTA\t9",
    "plot 2: puka\tATTAG\t1",
    "",
    "# wira: no markers (it has 1,204 strings of its own, seen fewer than 3 times)",
    "# yana: 1 marker",
    "yana\tCTGTA\t3",
  ]
  with_list(() => {
    write_file("list.txt", lines.join("\r\n") + "\r\n")
    write_file("t1.fa", ">1\nCTCTAA\n")
    write_file("t2.fa", ">1\nCTCTAAT\n")
    expect run_command("--identify list.txt --min-share 67 --all t1.fa t2.fa") == printed([
      "# wira: can't be recognized (it has no markers)",
      "# t1: no match",
      "t1\tplot 2: puka\t2\t3\t66.6",
      "t1\tyana\t0\t1\t0.0",
      "# t2: matches plot 2: puka (which has only 3 markers, so a stranger may match too)",
      "t2\tplot 2: puka\t3\t3\t100.0",
      "t2\tyana\t0\t1\t0.0",
    ])
  })
}

test "a bad list means no answer" with scenarios {
  with_list(() => {
    best = saved_list.replace("5 markers", "5 markers, best 3 listed")
    write_file("list.txt", best.replace("yana\tCTGTA\t1\nyana\tTGTAA\t1\n", ""))
    expect run_command("--identify list.txt t1.fa") == refused(
      1,
      "list.txt: line 1: only the best markers of yana are listed; make the list with --all",
    )

    write_file("list.txt", saved_list.cut_text("puka\tTCTAA").0)
    expect run_command("--identify list.txt t1.fa")
      == refused(1, "list.txt: line 7: the heading gives 3 markers, but it has 2 under it")
    expect run_command("--identify lost.txt t1.fa")
      == refused(1, "lost.txt: no such file or folder")
  })
}

test "a marker that comes twice is refused, with any amount of memory" with scenarios {
  with_list(() => {
    write_file("list.txt", saved_list.replace("TCTAA", "CCTGT"))
    result = run_command("--identify list.txt -m {each("64", "128", "1G")} t1.fa")
    expect (result.exit_code, result.stdout) == (1, "")
    expect result.stderr.lines().last()
      == "potato-markers: list.txt: line 10: this marker is on line 2 too, on one strand or the other"
  })
}

test "a list or a tuber that grows during any pass means no answer" with scenarios {
  // The exit code is only 0 if it grows before it's first looked at, or after its last check.
  (file, text) = each(("list.txt", saved_list), ("t1.fa", ">1\nGATTACAGGC\n"))
  (early, late) = if file == "list.txt" { ("0000", "00") } else { ("0", "") }
  with_list(() => {
    var codes = ""
    for operation in 1..1000 {
      write_file(file, text)
      (result, growth) = sim.pause_at_file_operation(
        operation,
        1m,
        () => run_command("--identify list.txt -m 192 t1.fa"),
        _ => write_file(file, "{text}\n"),
      )

      if growth is none { break }
      expect result.stdout.is_empty() == (result.exit_code != 0)
      codes.add("{result.exit_code}")
    }

    expect codes == early + "1".repeat(codes.size - early.size - late.size) + late
  })
}
