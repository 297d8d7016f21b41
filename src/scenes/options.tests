// Command lines that are refused, options that are repeated, and the help.
import random
import server/scenarios { CommandResult, run_command, write_file }
import /src/main { saved_list, with_list, with_tool }
import ./helpers { printed, refused }

test "a wrong command line is refused" with scenarios {
  with_tool(() => {
    for arguments in ["", "-k 0 yana.fa", "-k 33 yana.fa", "-c 0 yana.fa", "-n 0 yana.fa"] {
      expect run_command(arguments) is CommandResult { exit_code: 2, stdout: "", .. }
    }

    for size in ["63", "lots", "-1G"] {
      expect run_command("--memory={size} yana.fa")
        == refused(2, "--memory has to be a size such as 500M or 8G, and at least 64 bytes")
    }

    write_file("field/yana.fq", "")
    write_file("#2.fa", "")
    expect run_command("yana.fa " + each("", "wira.fasta ") + "field/yana.fq")
      == refused(2, "two files would both be the variety yana; name them with --sample")
    expect run_command("#2.fa") == refused(2, "\"#2\" can't be a variety's name")
  })
}

test "a wrong command line for --identify is refused" with scenarios {
  arguments = each(
    "--identify list.txt",
    "--identify list.txt -k 5 t1.fa",
    "--identify list.txt -k 31 t1.fa",
    "--identify list.txt --min-share 0 t1.fa",
    "--identify list.txt --min-share 101 t1.fa",
    "--identify list.txt --min-share 79.5 t1.fa",
    "--identify list.txt -m 63 t1.fa",
    "--identify list.txt t1.fa ./t1.fa",
    "-k 5 --min-share 80 t1.fa",
  )
  with_list(() => {
    expect run_command(arguments) is CommandResult { exit_code: 2, stdout: "", .. }
  })
}

test "--min-quality has to be a score, and can't go with --identify" with scenarios {
  arguments = each(
    "-k 5 --min-quality 94",
    "-k 5 --min-quality -1",
    "-k 5 --min-quality 19.5",
    "-k 5 --min-quality high",
    "--identify list.txt --min-quality 0",
    "--identify list.txt --min-quality 20",
  )
  with_list(() => {
    result = run_command("{arguments} t1.fa")
    expect (result.exit_code, result.stdout) == (2, "")
    expect result.stderr.contains("--min-quality")
  })
}

test "a second --identify is refused, even for the same list" with scenarios {
  second = each("--identify other.txt", "--identify list.txt", "--identify=other.txt")
  with_list(() => {
    write_file("other.txt", "# wira: 1 marker\nwira\tCCCCC\t1\n")
    expect run_command("--identify list.txt {second} t1.fa")
      == refused(2, "--identify can be given only once")
  })
}

test "of another option that's repeated, the last is used" with scenarios {
  with_list(() => {
    expect run_command(
      "-k 9 -c 7 -n 3 -m 1 --min-quality 9 -k 5 -c 1 -n 1 -m 1G --min-quality 0 t1.fa"
    ) == printed(["# t1: 6 markers, best 1 listed", "t1\tACAGG\t1"])
    expect run_command("--min-share 1 --all --identify list.txt --min-share 80 --all t1.fa")
      == run_command("--identify list.txt t1.fa")
  })
}

test "no file on the command line is passed over, wherever it stands" (seed: u32) with scenarios {
  var rng = random.new(seed), arguments = List<Text>()
  count = rng.between(2, 5)
  damaged = rng.below(count)
  with_list(() => {
    for number in 0..count {
      option = ["", "--sample pooled ", "--identify ", "--identify="][rng.below(4)]
      good = if option.starts_with("--identify") { saved_list } else { ">1\n" + "AC".repeat(20) }
      write_file(
        "{number}.txt",
        if number == damaged { "neither letters nor a list" } else { good },
      )
      arguments.push("{option}{number}.txt")
    }

    result = run_command(arguments.join(" "))
    expect result is CommandResult { exit_code: 1 | 2, stdout: "", .. }
  })
}

test "the help says that only --sample can be repeated" with scenarios {
  with_list(() => {
    result = run_command(each("--help", "-h"))
    repeatable = result.stdout.lines().filter(line => line.contains("can be repeated"))
    expect result.exit_code == 0 and result.stdout.contains("--identify LIST")
    expect repeatable.size == 1 and repeatable[0].contains("--sample")
  })
}

test "the help has every option, with its range and its default" with scenarios {
  with_tool(() => {
    expect run_command("--help") == printed([
      "usage: potato-markers [options] [FILE...]",
      "Finds short DNA strings that only one variety has, on either strand.",
      "  FILE                    FASTA or FASTQ, plain or gzipped: one variety, named after "
        + "the file",
      "  -s, --sample NAME FILE  a file of the variety NAME; repeat a name to pool its files "
        + "(can be repeated)",
      "  --identify LIST         take the files as tubers, and name them from a report made "
        + "with --all",
      "  -k, --length N          letters in a marker; 31 by default, and not for --identify "
        + "(1 to 32)",
      "  -c, --min-count N       times a marker must be seen; 3 by default, but use 1 for "
        + "assembled genomes; 1 with --identify (at least 1)",
      "  --min-quality N         count no window that has a FASTQ score below this; 0 by "
        + "default, and not for --identify (0 to 93)",
      "  --min-share N           with --identify, percent of its markers for a variety to "
        + "match; 80 by default (1 to 100)",
      "  -n, --top N             markers to list for each variety, or varieties for each "
        + "tuber (at least 1) (10 by default)",
      "  --all                   list them all, whatever --top says",
      "  -m, --memory SIZE       the most that stored strings may take; less means more "
        + "passes (2G by default)",
      "  -h, --help",
    ])
  })
}
