// potato-markers [OPTIONS] FILE...
// potato-markers --identify LIST [OPTIONS] FILE...
//
// Prints the short DNA strings that tell each potato variety from the others, or names tubers from
// a saved list of them.
import cli
import io
import ./answer
import ./catalog { Heading }
import ./command_line { Options }
import ./dna { Length }
import ./findings { Criteria, Finding }
import ./identify
import ./messages
import ./numbers { Positive }
import ./report
import ./roster { Roster }
import ./search
import ./shares { Evidence, Percent }
import ./source { Source, Unusable }

fn read_roster(options: Options) -> Roster {
  var varieties = Roster.new()
  for file in options.files { varieties.add_file(Source.new(file.path(), file.text())) }
  for (name, file) in options.samples {
    varieties.add_named(name, Source.new(file.path(), file.text()))
  }

  varieties
}

fn print_report(names: [Text], found: [Finding], length: Length, criteria: Criteria) {
  proved require found.size == names.size
  proved require every finding in found { finding.can_list(finding.marker_count(), criteria) }

  // Every variety is in the report, with as many markers as were asked for.
  claim if succeeds { report.write_variety.calls.size == names.size }
  claim before report.write_variety(_, _, _, used, _) { used == criteria }

  io.with_stdout(add => {
    for variety, finding in found {
      report.write_variety(names[variety], finding, length, criteria, add)
    }
  })
}

fn print_answer(
  tubers: [Text],
  evidence: [Evidence],
  headings: [Heading],
  min_share: Percent,
  top: Positive,
) {
  // Each tuber is judged by its own evidence.
  claim if succeeds { answer.write_tuber.calls.size == tubers.size }
  claim before answer.write_tuber(name, own, _, _, _, _) {
    name == tubers[answer.write_tuber.calls.size] and own == evidence[answer.write_tuber.calls.size]
  }

  io.with_stdout(add => {
    answer.write_unrecognizable(headings, add)
    for tuber, name in tubers {
      answer.write_tuber(name, evidence[tuber], headings, min_share, top, add)
    }
  })
}

fn report_error(exit_code: u8, message: Str) -> u8 {
  messages.log(message)
  exit_code
}

fn list_markers(options: Options, top: Positive, memory: Size) -> u8 {
  length = options.length else 31
  criteria = Criteria { min_count: options.min_count else 3, top }
  varieties = read_roster(options)
  varieties.check_apart()
  survey = search.find_markers(varieties, length, options.min_quality else 0, criteria, memory)

  // The warnings come first, since a reader such as `head` may end the program during the report.
  for mixed in survey.mixed_counts {
    if mixed.count > 0 { messages.log(report.mixed_warning(mixed)) }
  }

  print_report(varieties.names, survey.findings, length, criteria) catch e {
    return report_error(101, "the report is incomplete: {e.text()}")
  }

  0
}

fn name_tubers(list: cli.File, options: Options, top: Positive, memory: Size) -> u8 {
  tubers = read_roster(options)
  source = Source.new(list.path(), list.text())
  (contents, evidence) = identify.search_tubers(source, tubers, options.min_count else 1, memory)
  print_answer(tubers.names, evidence, contents.headings, options.min_share else 80, top) catch e {
    return report_error(101, "the answer is incomplete: {e.text()}")
  }

  0
}

fn main() -> u8 {
  // Any sample can rule a marker out, so nothing is reported unless the whole search succeeded.
  claim before print_report(_, _, _, _) { search.find_markers returned _ }

  // A tuber that was only partly read could be given the wrong name.
  claim before print_answer(_, _, _, _, _) { identify.search_tubers returned _ }

  // Nothing at all is printed unless one of the two searches succeeded.
  claim before io.with_stdout(_) {
    search.find_markers returned _ or identify.search_tubers returned _
  }

  // With --all, no variety has more markers than are listed.
  claim before print_report(_, found, _, criteria) {
    any cli.read<Options>(_, _, _, _, _) returned options {
      if options.all {
        every finding in found { finding.marker_count() <= criteria.top }
      }
    }
  }

  {
    options = command_line.read()
    top = if options.all { Int.max_value() } else { options.top }
    memory = options.max_bytes()
    match options.saved_list() {
      none => list_markers(options, top, memory)
      some(list) => name_tubers(list, options, top, memory)
    }
  } catch e {
    match e {
      cli.Error(stop) => command_line.explain(stop)
      command_line.Mistake(mistake) => report_error(2, mistake.message)
      roster.Refused(refused) => report_error(2, refused.message)
      Unusable(unusable) => report_error(1, "{unusable.file}: {unusable.reason}")
      io.Error(error) => report_error(1, "{error.unquoted()}")
    }
  }
}
