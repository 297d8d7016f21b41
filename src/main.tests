// These tests run the real main on a simulated machine.
import server/scenarios { CommandResult, run_command, start_command, write_file }

// Yana and puka differ by one letter, and puka was read from the other strand. Wira has nothing
// that yana lacks.
fn with_tool(scene: fn()) {
  files: [(Str, [u8])] = [
    ("yana.fa", ">1\nGATTACAG\n>2\ngatt\nacag\n>3\nTTACAGNNNNN\n"),
    ("field/puka.fq", "@1\nCTCTAATC\n+\nIIIIIIII\n@2\nCTCTA\n+\nIIIII\n"),
    ("wira.fasta", ">1\nGATTAC\n"),
  ]
  scenarios.run(main, autostart: false, files: files, scene)
}

fn printed(lines: [Str]) -> CommandResult {
  CommandResult { stdout: lines.map(line => "{line}\n").join("") }
}

fn refused(exit_code: Int, message: Str) -> CommandResult {
  CommandResult { exit_code, stderr: "potato-markers: {message}\n" }
}

test "it lists each variety's markers, and names those that have none" with scenarios {
  with_tool(() => {
    expect run_command("-k 5 yana.fa field/puka.fq wira.fasta") == printed([
      "# yana: 2 markers",
      "yana\tCTGTA\t3",
      "yana\tTGTAA\t3",
      "# puka: no markers (it has 3 strings of its own, seen fewer than 3 times)",
      "# wira: no markers (it has no string of its own)",
    ])
    expect run_command("-k 5 --min-count 1 --top 2 field/puka.fq yana.fa") == printed([
      "# puka: 3 markers, best 2 listed",
      "puka\tCTCTA\t2",
      "puka\tATTAG\t1",
      "# yana: 3 markers, best 2 listed",
      "yana\tCTGTA\t3",
      "yana\tTGTAA\t3",
    ])
  })
}

test "one bad sample means no report" with scenarios {
  with_tool(() => {
    write_file("cut.fq", "@1\nACGT\n+\nII")
    expect run_command("-k 5 yana.fa cut.fq")
      == refused(1, "cut.fq: line 4: the file ends in the middle of a read")
    expect run_command("yana.fa lost.fa") == refused(1, "lost.fa: no such file or folder")
    expect run_command("yana.fa field") == refused(1, "field: it's a folder")
  })
}

test "a wrong command line is refused" with scenarios {
  with_tool(() => {
    for arguments in ["", "-k 0 yana.fa", "-k 33 yana.fa", "-c 0 yana.fa", "-n 0 yana.fa"] {
      expect run_command(arguments) is CommandResult { exit_code: 2, stdout: "", .. }
    }

    write_file("field/yana.fq", "")
    write_file("#2.fa", "")
    expect run_command("yana.fa field/yana.fq")
      == refused(2, "two files would both be the variety yana")
    expect run_command("#2.fa") == refused(2, "\"#2\" can't be a variety's name")
  })
}

test "a reader that goes away ends the tool with 141" with scenarios {
  with_tool(() => {
    process = start_command("yana.fa")
    process.close_output()
    expect process.wait_for_exit(1m) == 141
  })
}
