// The options, and which of them go together. The comments on Options are the text of --help.
import cli
import settings
import ./counter
import ./dna { Length }
import ./messages
import ./numbers { Positive }
import ./quality { Score }
import ./shares { Percent }

// Finds short DNA strings that only one variety has, on either strand.
pub data Options {
  files: List<cli.File>,  // FASTA or FASTQ, plain or gzipped: one variety, named after the file
  samples: List<(Text, cli.File)>,  // a file of the variety NAME; repeat a name to pool its files
  // take the files as tubers, and name them from a report made with --all
  identify: OneList,
  length: Length?,  // letters in a marker; 31 by default, and not for --identify
  // times a marker must be seen; 3 by default, but use 1 for assembled genomes; 1 with --identify
  min_count: Positive?,
  // count no window that has a FASTQ score below this; 0 by default, and not for --identify
  min_quality: Score?,
  // with --identify, percent of its markers for a variety to match; 80 by default
  min_share: Percent?,
  top: Positive = 10,   // markers to list for each variety, or varieties for each tuber
  all: Bool,            // list them all, whatever --top says
  memory: Text = "2G",  // the most that stored strings may take; less means more passes
}
  where files.size + samples.size > 0, "give a sequence file for each variety",
    identify.is_empty() or length is none,
    "--length can't go with --identify, which uses the list's",
    identify.is_empty() or min_quality is none, "--min-quality can't go with --identify",
    not identify.is_empty() or min_share is none, "--min-share needs --identify"

pub Options is cli.Cli {
  files as "FILE",
  samples as "-s --sample NAME FILE",
  identify as "--identify LIST",
  length as "-k --length",
  min_count as "-c --min-count",
  top as "-n --top",
  memory as "-m --memory SIZE"
}

// A wrong command line that std/cli doesn't notice.
pub data Mistake { message: Text }

pub fn read() -> Options { cli.read<Options>(messages.program_name, prints_help: false) }

// Prints the help or the error that `read` failed with, and returns the exit code.
pub fn explain(stop: cli.Error) -> u8 {
  if stop.reason != :help { return cli.report(stop) }
  for line in stop.help { Console.print(with_one_list("{line}")) }
  0
}

pub fn Options.max_bytes(self) -> Size {
  parse_memory(@memory) else fail Mistake {
    message: "--memory has to be a size such as 500M or 8G, and at least 64 bytes",
  }
}

fn parse_memory(text: Str) -> Size? {
  bytes = try settings.SizeBase.binary.parse_size(text)
  if bytes < counter.min_bytes { none } else { Size.of(bytes) }
}

expect parse_memory("2G") == 2 * 1024 * 1024 * 1024

// --identify can be given only once, and the rest of this file is all there is to that rule. It's
// read as a List because std/cli would otherwise drop all but the last, and say nothing.
type OneList = List<cli.File>

// Returns the list that --identify names, if it was given.
pub fn Options.saved_list(self) -> cli.File? {
  if @identify.size > 1 {
    fail Mistake { message: "--identify can be given only once" }
  }

  @identify.first()
}

// std/cli's help says that any List can be repeated, so this takes that off --identify's line.
fn with_one_list(line: Text) -> Text {
  if line.contains("--identify LIST") { line.trim_suffix(" (can be repeated)") } else { line }
}
