// The answer that --identify gives.
import random
import server/scenarios { CommandResult, run_command, write_file }
import /src/dna { Length }
import /src/main { with_list }
import /src/model
import /src/numbers { Positive }
import /src/quality { Score }
import /src/shares { Percent }
import ./helpers {
  MinCount, add_scores, file_text, lacks_window, lookalikes, printed, refused, with_windows,
  wrapped_scores, write_samples,
}

test "a tuber is named if it has enough of one variety's markers" with scenarios {
  with_list(() => {
    write_file("t1.fq", "@1\nCCTGTAAT\n+\nFFFFFFFF\n")
    write_file("t2.fa", ">1\nGATTACAG\n>2\nCTCTAA\n")
    write_file("yana.fa", ">1\nGATTACAGGC\n")
    expect run_command("--identify list.txt t1.fq t2.fa yana.fa") == printed([
      "# wira: can't be recognized (it has no markers)",
      "# t1: matches yana (which has only 5 markers, so a stranger may match too)",
      "t1\tyana\t4\t5\t80.0",
      "t1\tpuka\t0\t3\t0.0",
      "# t2: no match",
      "t2\tpuka\t2\t3\t66.6",
      "t2\tyana\t3\t5\t60.0",
      "# yana: matches yana (which has only 5 markers, so a stranger may match too)",
      "yana\tyana\t5\t5\t100.0",
      "yana\tpuka\t0\t3\t0.0",
    ])
  })
}

test "a tuber may match several varieties or none, whatever --top says" with scenarios {
  with_list(() => {
    write_file("sack.fa", ">1\nCTCTAATC\n>2\nGATTACAGGC\n")
    write_file("far.fa", ">1\nCCCCCC\n")
    expect run_command("--identify list.txt -n 1 sack.fa far.fa") == printed([
      "# wira: can't be recognized (it has no markers)",
      "# sack: matches 2 varieties, so it may be a mixture",
      "sack\tyana\t5\t5\t100.0",
      "# far: no match",
      "far\tyana\t0\t5\t0.0",
    ])
  })
}

test "a name that rests on few markers has a caution, and a mixture has none" with scenarios {
  with_list(() => {
    yana = "# yana: 3 markers\nyana\tATTAC\t1\nyana\tCTGTA\t1\nyana\tTGTAA\t1\n"
    write_file("list.txt", "{yana}# puka: 1 marker\npuka\tCTCTA\t1\n")
    write_file("t1.fa", ">1\nTTACAGR\n")
    write_file("t2.fa", ">1\nCTCTAATC\n")
    files = "t1.fa t2.fa -s bag t1.fa -s bag t2.fa"
    expect run_command("--identify list.txt --min-share 60 {files}") == printed([
      "# t1: matches yana (which has only 3 markers, so a stranger may match too)",
      "t1\tyana\t2\t3\t66.6",
      "t1\tpuka\t0\t1\t0.0",
      "# t2: matches puka (which has only 1 marker, so a stranger may match too)",
      "t2\tpuka\t1\t1\t100.0",
      "t2\tyana\t0\t3\t0.0",
      "# bag: matches 2 varieties, so it may be a mixture",
      "bag\tpuka\t1\t1\t100.0",
      "bag\tyana\t2\t3\t66.6",
    ])
  })
}

test "a tuber's files are pooled, and counted as a variety's are" with scenarios {
  with_list(() => {
    yana = "# yana: 2 markers\nyana\tACGT\t3\nyana\tAAAC\t3\n"
    write_file("list.txt", "{yana}# puka: 3 markers\npuka\tAGGA\t4\npuka\tCATC\t3\npuka\tCCGA\t3\n")
    write_file("bag_1.fa", file_text(["ACGT", "aaac", "AGGA", "CATC", "CCGA", "CC"], false))
    write_file("bag_2.fq", file_text(["GA", "GUUU", "TCCT", "CANTC", "GA", "TG"], true))
    write_file("solo.fa", ">1\nAAAC\n")
    files = "-s bag bag_1.fa -s bag bag_2.fq solo.fa"
    result = run_command("--identify list.txt -c 2 -m 64 --min-share 50 {files}")
    expect result.stderr
      == "potato-markers: this takes about 3 passes; more --memory would need fewer\n"
    expect CommandResult { ..result, stderr: "" } == printed([
      "# solo: no match",
      "solo\tyana\t0\t2\t0.0",
      "solo\tpuka\t0\t3\t0.0",
      "# bag: matches yana (which has only 2 markers, so a stranger may match too)",
      "bag\tyana\t1\t2\t50.0",
      "bag\tpuka\t1\t3\t33.3",
    ])
  })
}

test "one bad tuber means no answer" with scenarios {
  with_list(() => {
    write_file("t2.fa", ">1\nGATT\n>2\nACAGNGC\n")
    expect run_command("--identify list.txt t1.fa t2.fa") == lacks_window("t2.fa", 5)
    expect run_command("--identify list.txt t1.fa -s t1 t2.fa") == lacks_window("t2.fa", 5)
    write_file("cut.fq", "@1\nACGT\n+\nII")
    expect run_command("--identify list.txt t1.fa cut.fq")
      == refused(1, "cut.fq: line 4: the file ends in the middle of a read")
  })
}

test "a tuber's read with too few scores doesn't swallow the next" with scenarios {
  with_list(() => {
    write_file("t1.fq", "@1\nCTCTAATCCCCCCCCCCCCCC\n+\nII\n@2\nGATTACAG\n+\nIIIIIIII\n")
    expect run_command("--identify list.txt t1.fq") == refused(1, "t1.fq: line 5: {wrapped_scores}")
  })
}

// Shares out some of the tubers' windows, and a few other strings, in any order and on any strand.
fn any_list(edit rng: random.Rng, tubers: [model.Variety], length: Length) -> List<model.Listed> {
  sequences = tubers.flat_map(tuber => tuber.sequences) + ["C".repeat(length) + "AGT".repeat(3)]
  var strings = Set.of(sequences.flat_map(letters => model.windows(letters, length))).keys()
  rng.shuffle(edit strings)

  var list = List.filled_by(rng.between(1, 6), n => model.Listed { name: "v{n}", markers: [] })
  for string in strings.first_items(rng.between(1, 20)) {
    marker = if rng.below(2) == 0 { model.opposite_strand(string) } else { string }
    list[rng.below(list.size)].markers.push(marker)
  }

  list
}

fn list_text(variety: model.Listed) -> Text {
  total = variety.markers.size
  summary = if total > 0 {
    total.with_noun("marker")
  } else {
    "no markers (it has no string of its own)"
  }

  lines = variety.markers.map(marker => "{variety.name}\t{marker}\t1\n")
  "# {variety.name}: {summary}\n{lines.join("")}"
}

test "a tuber gets ten shares, unless --top or --all says otherwise" with scenarios {
  list = List.filled_by(12, n => model.Listed { name: "v{n}", markers: [dna.spell(u64(n), 5)] })
  with_list(() => {
    write_file("list.txt", list.map(variety => list_text(variety)).join(""))
    expect run_command("--identify list.txt t1.fa").stdout.lines().size == 1 + 10
    expect run_command("--identify list.txt -n 2 --all t1.fa").stdout.lines().size == 1 + 12
  })
}

test "a variety with 999 markers has the caution, and one with 1,000 doesn't" with scenarios {
  strings = List.filled_by(4096, n => dna.spell(u64(n), 6))
  markers = strings.filter(string => string <= model.opposite_strand(string))
  (y, p) = (markers[..1000], markers[1000..1999])
  list = [model.Listed { name: "y", markers: y }, model.Listed { name: "p", markers: p }]
  with_list(() => {
    write_file("list.txt", list.map(variety => list_text(variety)).join(""))
    write_file("t1.fa", file_text(y[..10] + p[..9], false))
    write_file("t2.fa", file_text(p[..10] + y[..9], false))
    expect run_command("--identify list.txt --min-share 1 t1.fa t2.fa") == printed([
      "# t1: matches y",
      "t1\ty\t10\t1000\t1.0",
      "t1\tp\t9\t999\t0.9",
      "# t2: matches p (which has only 999 markers, so a stranger may match too)",
      "t2\tp\t10\t999\t1.0",
      "t2\ty\t9\t1000\t0.9",
    ])
  })
}

test "the answer is the model's, with any amount of memory" (
  seed: u32,
  length: Length,
  min_count: MinCount,
  min_share: Percent,
  top: Positive,
) with scenarios {
  with_list(() => {
    var rng = random.new(seed)
    tubers = with_windows(lookalikes(seed), length)
    files = write_samples(tubers)
    list = any_list(edit rng, tubers, length)
    write_file("list.txt", list.map(variety => list_text(variety)).join(""))

    expected = model.answer(list, tubers, min_count, min_share, top)
    options = "--identify list.txt -c {min_count} --min-share {min_share} -n {top}"
    for memory in ["{64 + seed % 200}", "1G"] {
      result = run_command("{options} -m {memory} {files}")
      expect (result.exit_code, result.stdout) == (0, expected)
    }
  })
}

test "a variety's own files have all of its markers, and none of another's" (
  seed: u32,
  length: Length,
  min_count: MinCount,
  min_quality: Score,
) with scenarios {
  uses_scores = each(false, true)
  with_list(() => {
    var varieties = with_windows(lookalikes(seed), length)
    if uses_scores { add_scores(edit varieties, length, min_quality, seed) }
    files = write_samples(varieties)
    option = if uses_scores { "--min-quality {min_quality} " } else { "" }
    saved = run_command("-k {length} -c {min_count} --all {option}{files}").stdout
    write_file("list.txt", saved)

    result = run_command("--identify list.txt -c {min_count} --min-share 100 --all {files}")
    if not saved.contains("\t") {
      expect result == refused(1, "list.txt: it has no markers")
      return
    }

    totals = varieties.map(one => saved.lines().count(line => line.starts_with("{one.name}\t")))
    for own, tuber in varieties {
      caution = model.caution(totals[own])
      verdict = if totals[own] > 0 { "matches {tuber.name}{caution}" } else { "no match" }
      expect result.stdout.contains("# {tuber.name}: {verdict}\n")
      for other, total in totals {
        columns = if other == own { "{total}\t{total}\t100.0" } else { "0\t{total}\t0.0" }
        expect result.stdout.contains("{tuber.name}\tv{other}\t{columns}\n") == (total > 0)
      }
    }
  })
}
