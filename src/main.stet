// potato-markers [OPTIONS] FILE...
// potato-markers --identify LIST [OPTIONS] FILE...
//
// Prints the short DNA strings that tell each potato variety from the others, or names tubers from
// a saved list of them.
import cli
import io
import settings
import ./answer
import ./catalog { Heading }
import ./counter
import ./dna { Length }
import ./findings { Criteria, Finding, Positive }
import ./identify
import ./messages
import ./quality { Score }
import ./report
import ./roster { Roster }
import ./samples { Source }
import ./search
import ./shares { Found, Percent }

// Finds short DNA strings that only one variety has, on either strand.
data Options {
  files: List<cli.File>,  // FASTA or FASTQ, plain or gzipped: one variety, named after the file
  samples: List<(Text, cli.File)>,  // a file of the variety NAME; repeat a name to pool its files
  // take the files as tubers, and name them from a report made with --all
  identify: List<cli.File>,
  length: Length?,  // letters in a marker; 31 by default, and not for --identify
  // times a marker must be seen; 3 by default, but use 1 for assembled genomes; 1 with --identify
  min_count: Positive?,
  // count no window that has a FASTQ score below this; 0 by default, and not for --identify
  min_quality: Score?,
  // with --identify, percent of its markers for a variety to match; 80 by default
  min_share: Percent?,
  top: Positive = 10,   // markers to list for each variety, or varieties for each tuber
  all: Bool,            // list them all, whatever --top says
  memory: Text = "2G",  // the most that stored strings may take; less means more passes
}
  where files.size + samples.size > 0, "give a sequence file for each variety",
    identify.is_empty() or length is none,
    "--length can't go with --identify, which uses the list's",
    identify.is_empty() or min_quality is none, "--min-quality can't go with --identify",
    not identify.is_empty() or min_share is none, "--min-share needs --identify"

Options is cli.Cli {
  files as "FILE",
  samples as "-s --sample NAME FILE",
  identify as "--identify LIST",
  length as "-k --length",
  min_count as "-c --min-count",
  top as "-n --top",
  memory as "-m --memory SIZE"
}

// --identify is only a List so that a second one is noticed, but std/cli's help would invite that.
fn print_help(lines: [LogLine]) -> u8 {
  for line in lines {
    text: Text = "{line}"
    is_list = text.contains("--identify LIST")
    Console.print(if is_list { text.trim_suffix(" (can be repeated)") } else { text })
  }

  0
}

fn parse_memory(text: Str) -> Size? {
  bytes = try settings.SizeBase.binary.parse_size(text)
  if bytes < counter.min_bytes { none } else { Size.of(bytes) }
}

fn read_roster(options: Options) -> Roster {
  var varieties = Roster.new()
  for file in options.files { varieties.add_file(Source.new(file.path(), file.text())) }
  for (name, file) in options.samples {
    varieties.add_named(name, Source.new(file.path(), file.text()))
  }

  varieties
}

fn print_report(names: [Text], found: [Finding], length: Length, criteria: Criteria) {
  proved require found.size == names.size
  proved require every finding in found { finding.can_list(finding.marker_count(), criteria) }

  // Every variety is in the report, with as many markers as were asked for.
  claim if succeeds { report.write_variety.calls.size == names.size }
  claim before report.write_variety(_, _, _, used, _) { used == criteria }

  io.with_stdout(add => {
    for variety, finding in found {
      report.write_variety(names[variety], finding, length, criteria, add)
    }
  })
}

fn print_answer(
  tubers: [Text],
  found: [Found],
  headings: [Heading],
  min_share: Percent,
  top: Positive,
) {
  // Each tuber is judged by its own findings.
  claim if succeeds { answer.write_tuber.calls.size == tubers.size }
  claim before answer.write_tuber(name, own, _, _, _, _) {
    name == tubers[answer.write_tuber.calls.size] and own == found[answer.write_tuber.calls.size]
  }

  io.with_stdout(add => {
    answer.write_unrecognizable(headings, add)
    for tuber, name in tubers {
      answer.write_tuber(name, found[tuber], headings, min_share, top, add)
    }
  })
}

fn report_error(exit_code: u8, message: Str) -> u8 {
  messages.log(message)
  exit_code
}

fn list_markers(options: Options, top: Positive, memory: Size) -> u8 {
  length = options.length else 31
  criteria = Criteria { min_count: options.min_count else 3, top }
  varieties = read_roster(options)
  varieties.check_apart()
  (found, mixed_counts) =
    search.find_markers(varieties, length, options.min_quality else 0, criteria, memory)

  // The warnings come first, since a reader such as `head` may end the program during the report.
  for number, sample in varieties.samples {
    if mixed_counts[number] > 0 {
      messages.log(report.mixed_warning(sample.source.name, mixed_counts[number]))
    }
  }

  print_report(varieties.names, found, length, criteria) catch e {
    return report_error(101, "the report is incomplete: {e.text()}")
  }

  0
}

fn name_tubers(list: cli.File, options: Options, top: Positive, memory: Size) -> u8 {
  tubers = read_roster(options)
  source = Source.new(list.path(), list.text())
  (contents, found) = identify.search_tubers(source, tubers, options.min_count else 1, memory)
  print_answer(tubers.names, found, contents.headings, options.min_share else 80, top) catch e {
    return report_error(101, "the answer is incomplete: {e.text()}")
  }

  0
}

fn main() -> u8 {
  // Any sample can rule a marker out, so nothing is reported unless the whole search succeeded.
  claim before print_report(_, _, _, _) { search.find_markers returned _ }

  // A tuber that was only partly read could be given the wrong name.
  claim before print_answer(_, _, _, _, _) { identify.search_tubers returned _ }

  // Nothing at all is printed unless one of the two searches succeeded.
  claim before io.with_stdout(_) {
    search.find_markers returned _ or identify.search_tubers returned _
  }

  // With --all, no variety has more markers than are listed.
  claim before print_report(_, found, _, criteria) {
    any cli.read<Options>(_, _, _, _, _) returned options {
      if options.all {
        every finding in found { finding.marker_count() <= criteria.top }
      }
    }
  }

  options = cli.read<Options>(messages.program_name, prints_help: false) catch e {
    return if e.reason == :help { print_help(e.help) } else { cli.report(e) }
  }

  top = if options.all { Int.max_value() } else { options.top }
  memory = parse_memory(options.memory) else return report_error(
    2,
    "--memory has to be a size such as 500M or 8G, and at least 64 bytes",
  )

  {
    match options.identify[..] {
      [] => list_markers(options, top, memory)
      [list] => name_tubers(list, options, top, memory)
      else => report_error(2, "--identify can be given only once")
    }
  } catch e {
    match e {
      roster.Refused(refused) => report_error(2, refused.message)
      samples.Unusable(unusable) => report_error(1, "{unusable.file}: {unusable.reason}")
      io.Error(error) => report_error(1, "{error.unquoted()}")
    }
  }
}
