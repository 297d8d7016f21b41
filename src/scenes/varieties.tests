// Which files belong to which variety.
import file_details
import io
import random
import server/scenarios { run_command, write_file }
import /src/main { with_list, with_tool }
import ./helpers { printed, refused }

test "a variety is named after its file, and those that only --sample names come last"
    with scenarios {
  with_tool(() => {
    // What a file is called says nothing about its format.
    write_file("w.fa", ">1\nGATTAC\n")
    write_file("field.2/cv.yana.fa.gz", "\u{feff}>1\nGATTACAG\n")
    write_file("puka", ">1\rCTCT\rAATC\r")
    expect run_command("-k 5 -c 1 -s wira w.fa field.2/cv.yana.fa.gz puka") == printed([
      "# cv.yana: 2 markers",
      "cv.yana\tCTGTA\t1",
      "cv.yana\tTGTAA\t1",
      "# puka: 3 markers",
      "puka\tATTAG\t1",
      "puka\tCTCTA\t1",
      "puka\tTCTAA\t1",
      "# wira: no markers (it has no string of its own)",
    ])
  })
}

test "two files that would have one name are refused" with scenarios {
  with_tool(() => {
    write_file("a/reads.fa", ">1\nGATTACAG\n")
    write_file("b/reads.fq", "@1\nCTCTAATC\n+\nIIIIIIII\n")
    expect run_command("-k 5 -c 1 a/reads.fa b/reads.fq")
      == refused(2, "two files would both be the variety reads; name them with --sample")
  })
}

test "a variety's files are pooled, and no window runs from one into the next" with scenarios {
  with_tool(() => {
    write_file("1.fa", ">1\nGATTACC")
    write_file("2.fa", ">2\nGGTAATC")
    expect run_command("-k 5 -c 1 -s muru 1.fa -s wira wira.fasta -s muru 2.fa") == printed([
      "# muru: 1 marker",
      "muru\tGGTAA\t2",
      "# wira: no markers (it has no string of its own)",
    ])
    expect run_command("yana.fa --sample yana ./yana.fa")
      == refused(2, "./yana.fa is given twice for the variety yana")
  })
}

test "a file that's given for two varieties is refused" with scenarios {
  with_tool(() => {
    write_file("y1.fa", ">1\nGATTACAG\n")
    expect run_command("-k 5 -c 1 field/puka.fq y1.fa -s yana ./y1.fa")
      == refused(2, "one file can't stand for two varieties: y1.fa for y1, and ./y1.fa for yana")
  })
}

test "files are refused just if one stands for two varieties, but tubers may share one" (seed: u32)
    with scenarios {
  var rng = random.new(seed), arguments = List<Text>(), given = Set<(Int, Text)>()
  with_list(() => {
    // The files are copies of each other, and each has three names.
    for file in 0..3 {
      write_file("file{file}.fa", ">1\nGATTACAG\n")
      scenarios.main_host().run_function(() => {
        file_details.make_hard_link("./file{file}.fa", "./hard{file}.fa")
        here = io.Folder.open_to_edit(".")
        file_details.make_symlink_below(here, "soft{file}.fa", "file{file}.fa")
      })
    }

    for _ in 0..rng.between(2, 4) {
      (file, is_pooled) = (rng.below(3), rng.below(2) == 0)
      stem = "{["file", "hard", "soft"][rng.below(3)]}{file}"
      name = if is_pooled { "v{rng.below(2)}" } else { stem }
      path = "./".repeat(rng.below(2)) + "{stem}.fa"

      // To give a file twice for one name is another mistake.
      if given.has((file, name)) { continue }
      given.add((file, name))
      arguments.push(if is_pooled { "-s {name} {path}" } else { path })
    }

    result = run_command("-k 5 {arguments.join(" ")}")
    if Set.of(given.map(((file, _)) => file)).size == given.size {
      expect result.exit_code == 0
    } else {
      expect (result.exit_code, result.stdout) == (2, "")
      expect result.stderr.contains("one file can't stand for two varieties")
    }

    expect run_command("--identify list.txt {arguments.join(" ")}").exit_code == 0
  })
}

test "a copy is another file, so it leaves neither variety a marker" with scenarios {
  with_tool(() => {
    for file in ["yana.fa", "copy.fa"] { write_file(file, ">1\nGATTACAG\n") }
    expect run_command("-k 5 -c 1 yana.fa -s muru copy.fa") == printed([
      "# yana: no markers (it has no string of its own)",
      "# muru: no markers (it has no string of its own)",
    ])
  })
}
