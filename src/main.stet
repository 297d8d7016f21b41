// potato-markers [OPTIONS] FILE...
//
// Prints the short DNA strings that tell each potato variety from the others.
import cli
import io
import settings
import system
import ./counter
import ./dna { Length }
import ./findings { Criteria, Finding, Positive }
import ./report
import ./roster { Roster }
import ./samples { Source }
import ./search

// Finds short DNA strings that only one variety has, on either strand.
data Options {
  files: List<cli.File>,  // FASTA or FASTQ, plain or gzipped: one variety, named after the file
  samples: List<(Text, cli.File)>,  // a file of the variety NAME; repeat a name to pool its files
  length: Length = 31,  // letters in a marker
  min_count: Positive = 3,  // times a marker must be seen; use 1 for assembled genomes
  top: Positive = 10,  // markers to list for each variety
  all: Bool,  // list every marker, whatever --top says
  memory: Text = "2G",  // the most that stored strings may take; less means more passes
} where files.size + samples.size > 0, "give a sequence file for each variety"

Options is cli.Cli {
  files as "FILE",
  samples as "-s --sample NAME FILE",
  length as "-k --length",
  min_count as "-c --min-count",
  top as "-n --top",
  memory as "-m --memory SIZE"
}

fn parse_memory(text: Str) -> Size? {
  bytes = try settings.SizeBase.binary.parse_size(text)
  if bytes < counter.min_bytes { none } else { Size.of(bytes) }
}

fn read_roster(options: Options) -> Roster {
  var varieties = Roster.new()
  for file in options.files { varieties.add_file(Source.new(file.path(), file.text())) }
  for (name, file) in options.samples {
    varieties.add_named(name, Source.new(file.path(), file.text()))
  }

  varieties
}

fn print_report(names: [Text], found: [Finding], length: Length, criteria: Criteria) {
  proved require found.size == names.size
  proved require every finding in found { finding.can_list(finding.marker_count(), criteria) }

  // Every variety is in the report, with as many markers as were asked for.
  claim if succeeds { report.write_variety.calls.size == names.size }
  claim before report.write_variety(_, _, _, used, _) { used == criteria }

  io.with_stdout(add => {
    for variety, finding in found {
      report.write_variety(names[variety], finding, length, criteria, add)
    }
  })
}

// Prints the message on standard error, with any control characters escaped, and returns the code.
fn report_error(exit_code: u8, message: Str) -> u8 {
  io.report(exit_code, "potato-markers: {system.unquoted_line(message)}")
}

fn main() -> u8 {
  // Any sample can rule a marker out, so nothing is reported unless the whole search succeeded.
  claim before io.with_stdout(_) { search.find_markers returned _ }

  // With --all, no variety has more markers than are listed.
  claim before print_report(_, found, _, criteria) {
    any cli.read<Options>(_, _, _, _, _) returned options {
      if options.all {
        every finding in found { finding.marker_count() <= criteria.top }
      }
    }
  }

  options = cli.read<Options>("potato-markers") catch e { return cli.report(e) }
  top = if options.all { Int.max_value() } else { options.top }
  criteria = Criteria { min_count: options.min_count, top }
  memory = parse_memory(options.memory) else return report_error(
    2,
    "--memory has to be a size such as 500M or 8G, and at least 64 bytes",
  )

  (names, found) = {
    varieties = read_roster(options)
    (varieties.names, search.find_markers(varieties, options.length, criteria, memory))
  } catch e {
    return match e {
      roster.Refused(refused) => report_error(2, refused.message)
      samples.Unusable(unusable) => report_error(1, "{unusable.file}: {unusable.reason}")
      io.Error(error) => report_error(1, "{error.unquoted()}")
    }
  }

  print_report(names, found, options.length, criteria) catch e {
    return report_error(101, "the report is incomplete: {e.text()}")
  }

  0
}
