// potato-markers [OPTIONS] FILE...
//
// Prints the short DNA strings that tell each potato variety from the others.
import cli
import io
import system
import ./dna { Length }
import ./findings { Criteria, Finding, Positive }
import ./report
import ./roster { Roster }
import ./samples { Source }
import ./search

// Finds short DNA strings that only one variety has, on either strand.
data Options {
  files: List<cli.File>,    // a FASTA or FASTQ file for each variety, which is named after it
  length: Length = 31,      // letters in a marker, from 1 to 32
  min_count: Positive = 3,  // times a marker must be seen; use 1 for assembled genomes
  top: Positive = 10,       // markers to list for each variety
} where files.size > 0, "give a sequence file for each variety"

Options is cli.Cli {
  files as "FILE", length as "-k --length", min_count as "-c --min-count", top as "-n --top"
}

fn read_roster(options: Options) -> Roster {
  var varieties = Roster.new()
  for file in options.files { varieties.add_file(Source.new(file.path(), file.text())) }
  varieties
}

fn print_report(names: [Text], found: [Finding], length: Length, criteria: Criteria) {
  io.with_stdout(add => {
    for variety, finding in found {
      report.write_variety(names[variety], finding, length, criteria, add)
    }
  })
}

// Prints the message on standard error, with any control characters escaped, and returns the code.
fn report_error(exit_code: u8, message: Str) -> u8 {
  io.report(exit_code, "potato-markers: {system.unquoted_line(message)}")
}

fn main() -> u8 {
  options = cli.read<Options>("potato-markers") catch e { return cli.report(e) }
  criteria = Criteria { min_count: options.min_count, top: options.top }

  // Nothing is printed until every sample has been read, since any of them can rule a marker out.
  (names, found) = {
    varieties = read_roster(options)
    (varieties.names, search.find_markers(varieties, options.length, criteria))
  } catch e {
    return match e {
      roster.Refused(refused) => report_error(2, refused.message)
      samples.Unusable(unusable) => report_error(1, "{unusable.file}: {unusable.reason}")
      io.Error(error) => report_error(1, "{error.unquoted()}")
    }
  }

  print_report(names, found, options.length, criteria) catch e {
    return report_error(101, "the report is incomplete: {e.text()}")
  }

  0
}
