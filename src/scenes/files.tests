// Which sequence files are read, and which are refused.
import codec
import random
import sim
import server/scenarios { CommandResult, run_command, write_file }
import /src/dna { Length }
import /src/made_up { any_letters }
import /src/main { with_tool }
import /src/model
import /src/packing { bgzip_block, final_block, gzipped }
import ./helpers { MinCount, file_text, lacks_window, printed, refused, wrapped_scores }

// Two blocks in bgzip's format, and the empty one that it ends with.
const bgzip_blocks: List<Text> = [
  "1f8b08040000000000ff0600424302002200b333e472770c0901001647ec2507000000",
  "1f8b08040000000000ff060042430200200073747674e702001ca6a50405000000",
  "1f8b08040000000000ff0600424302001b0003000000000000000000",
]

test "a gzipped file that another program wrote is read" with scenarios {
  with_tool(() => {
    write_file("muru.fa.gz", codec.from_hex(bgzip_blocks.join("")) else panic("it's hex"))
    expect run_command("-k 7 -c 1 muru.fa.gz")
      == printed(["# muru: 2 markers", "muru\tATTACAG\t1", "muru\tGATTACA\t1"])
  })
}

test "FASTA in bgzip's format is refused if it's cut between two blocks" with scenarios {
  var rng = random.new(1)
  record = ">1\n{any_letters(edit rng, 200_000)}\n"
  blocks = record.bytes.chunks(65_280).map(text => bgzip_block(text))
  whole = blocks.flatten() + final_block()
  expect blocks.size == 4

  with_tool(() => {
    write_file("muru.fa", record)
    for contents in [whole, whole + whole] {
      write_file("whole.fa.gz", contents)
      expect run_command("-c 1 whole.fa.gz muru.fa") == printed([
        "# whole: no markers (it has no string of its own)",
        "# muru: no markers (it has no string of its own)",
      ])
    }

    cuts = List.filled_by(4, last => blocks[..last + 1].flatten())
    for contents in cuts + [whole + cuts[1]] {
      write_file("cut.fa.gz", contents)
      expect run_command("-c 1 cut.fa.gz muru.fa") == refused(
        1,
        "cut.fa.gz: bgzip's final block is missing, so the file may have been cut short",
      )
    }
  })
}

test "FASTQ in bgzip's format needs no final block" with scenarios {
  with_tool(() => {
    write_file("muru.fq.gz", bgzip_block("@1\nGATTACA\n+\nFF") + bgzip_block("FFFFF\n"))
    expect run_command("-k 7 -c 1 muru.fq.gz") == printed(["# muru: 1 marker", "muru\tGATTACA\t1"])
  })
}

test "one bad sample means no report" with scenarios {
  with_tool(() => {
    write_file("cut.fq", "@1\nACGT\n+\nII")
    expect run_command("-k 5 yana.fa cut.fq")
      == refused(1, "cut.fq: line 4: the file ends in the middle of a read")
    expect run_command("yana.fa lost.fa") == refused(1, "lost.fa: no such file or folder")
    expect run_command("yana.fa field") == refused(1, "field: it's a folder")
  })
}

test "a read with no scores doesn't swallow the next" with scenarios {
  with_tool(() => {
    write_file("yana.fa", ">1\nGATTACAG\n")
    write_file("puka.fq", "@1\nCTCTAATCCCCCCCCCCCC\n+\n\n@2\nGATTACAG\n+\nIIIIIIII\n")
    expect run_command("-k 5 -c 1 yana.fa puka.fq")
      == refused(1, "puka.fq: line 6: {wrapped_scores}")
  })
}

test "wrapped letters may have wrapped scores, and empty lines don't count" with scenarios {
  with_tool(() => {
    for file in ["yana.fq", "copy.fq"] { write_file(file, "@1\nGATT\nACAG\n+\nIII\nIII\nII\n") }
    lines = "@1,,CTCTAATC,,+,,@IIIIIII,,@2,CTC,TA,+,IIIII,"
    write_file("puka.fq", lines.replace(",", "\r\n"))
    expect run_command("-k 5 -c 1 yana.fq copy.fq puka.fq") == printed([
      "# yana: no markers (it has no string of its own)",
      "# copy: no markers (it has no string of its own)",
      "# puka: 3 markers",
      "puka\tCTCTA\t2",
      "puka\tATTAG\t1",
      "puka\tTCTAA\t1",
    ])
  })
}

test "a file with no window of known letters is refused" with scenarios {
  text = each("", ">GATTACAG\n>2\nNNNNNNNN\n", ">1\nGATT\n>2\nACAG\n>3\nGATTNACAG\n")
  with_tool(() => {
    write_file("puka.fa", text)
    write_file("puka.fa.gz", gzipped(text))
    expect run_command("-k 5 -c 1 yana.fa puka.fa") == lacks_window("puka.fa", 5)
    expect run_command("-k 5 -c 1 puka.fa yana.fa") == lacks_window("puka.fa", 5)
    expect run_command("-k 5 -c 1 yana.fa puka.fa.gz") == lacks_window("puka.fa.gz", 5)
    expect run_command("puka.fa") == lacks_window("puka.fa", 31)
  })
}

test "a file with no window is refused even if it's pooled with a good one" with scenarios {
  with_tool(() => {
    write_file("puka_1.fq", "@1\nCTCTAATC\n+\nFFFFFFFF\n")
    write_file("puka_2.fq", "@1\nGATT\n+\nACGT\n")
    expect run_command("-k 5 -c 1 yana.fa -s puka puka_1.fq -s puka puka_2.fq")
      == lacks_window("puka_2.fq", 5)
  })
}

test "one window is enough, even if it's shared or seen too seldom" with scenarios {
  with_tool(() => {
    write_file("yana.fa", ">1\nGATTACAG\n")
    write_file("puka.fa", ">1\nGATT\n>2\nACAG\n>3\nGATTNACAG\n")
    expect run_command("-k 4 -c 1 yana.fa puka.fa") == printed([
      "# yana: 3 markers",
      "yana\tATTA\t1",
      "yana\tGTAA\t1",
      "yana\tTACA\t1",
      "# puka: no markers (it has no string of its own)",
    ])

    write_file("puka.fa", ">1\nNN\n>2\nNua\r\na uc\n")
    shared = run_command("-k 5 -c 1 -m 64 yana.fa puka.fa")
    expect CommandResult { ..shared, stderr: "" } == printed([
      "# yana: 3 markers",
      "yana\tATTAC\t1",
      "yana\tCTGTA\t1",
      "yana\tTGTAA\t1",
      "# puka: no markers (it has no string of its own)",
    ])

    write_file("puka.fa", ">1\nGGGGG")
    rare = run_command("-k 5 -m 64 yana.fa puka.fa")
    expect CommandResult { ..rare, stderr: "" } == printed([
      "# yana: no markers (it has 4 strings of its own, seen fewer than 3 times)",
      "# puka: no markers (it has 1 string of its own, seen fewer than 3 times)",
    ])
  })
}

test "a malformed file is refused as that, even if it has no window" with scenarios {
  with_tool(() => {
    write_file("puka.fa", ">1\nAC-G\n")
    expect run_command("-k 5 -c 1 yana.fa puka.fa")
      == refused(1, "puka.fa: line 2: a sequence has something that isn't a letter")
  })
}

// Returns records whose stretches of known letters are about as long as a window, or shorter.
fn scraps(edit rng: random.Rng, length: Length) -> List<Text> {
  List.filled_by(rng.below(4), _ => {
    var letters = ""
    for stretch in 0..rng.below(4) {
      if stretch > 0 { letters.push("NnRx"[rng.below(4)]) }
      size = [rng.below(length), length - 1, length][rng.below(3)]
      letters.add(any_letters(edit rng, size, "ACGTUacgtu"))
    }

    letters
  })
}

test "there's a report just if every file has a window, with any amount of memory" (
  seed: u32,
  length: Length,
  min_count: MinCount,
) with scenarios {
  var rng = random.new(seed), arguments = "-k {length} -c {min_count}"
  var refusals = List<CommandResult>()
  with_tool(() => {
    for number in 0..rng.between(1, 3) {
      (file, sequences) = ("{number}.seq", scraps(edit rng, length))
      text = copy file_text(sequences, rng.below(2) == 0).bytes
      write_file(file, if rng.below(2) == 0 { gzipped(text) } else { text })
      arguments.add(if rng.below(2) == 0 { " {file}" } else { " -s pooled {file}" })
      if model.lacks_window(sequences, length) { refusals.push(lacks_window(file, length)) }
    }

    for memory in ["64", "1G"] {
      result = run_command("-m {memory} {arguments}")
      if refusals.is_empty() { expect result.exit_code == 0 } else { expect refusals.has(result) }
    }
  })
}

test "a file that grows while any file is being read means no report" with scenarios {
  // The exit code is only 0 if it grows before it's first looked at, or after its last check.
  (files, early, late) = each(("yana.fa long.fa", "0", "00"), ("long.fa yana.fa", "0000", ""))
  with_tool(() => {
    // This is still being read long after yana.fa has ended.
    write_file("long.fa", ">1\nGGGGG" + "N".repeat(600_000))

    var codes = ""
    for operation in 1..1000 {
      write_file("yana.fa", ">1\nGATTACAG")
      (result, growth) = sim.pause_at_file_operation(
        operation,
        1m,
        () => run_command("-k 5 {files}"),
        _ => write_file("yana.fa", ">1\nGATTACAGG"),
      )

      if growth is none { break }
      codes.add("{result.exit_code}")
    }

    expect codes == early + "1".repeat(codes.size - early.size - late.size) + late
  })
}
