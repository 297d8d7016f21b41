// Reads every sample and collects the markers, in as many passes as that takes.
import ./counter { Counter }
import ./dna { Length }
import ./findings { Criteria, Finding, Findings }
import ./messages
import ./mixed { MixedCount }
import ./outbox { SparePages }
import ./quality { Score }
import ./reader { Reader, most_windows, useful_threads, usual_batch_size }
import ./roster { Roster }
import ./runs { run_bytes }
import ./source { Source }

pub data Survey {
  findings: List<Finding>,         // for each variety, in the order of their numbers
  mixed_counts: List<MixedCount>,  // for each file
}

pub fn find_markers(
  varieties: Roster,
  length: Length,
  min_quality: Score,
  criteria: Criteria,
  max_bytes: Size,
) -> Survey {
  // A file that stood for two varieties would rule out its own markers.
  proved require roster.are_apart(varieties.samples)

  claim if succeeds { result.findings.size == varieties.names.size }
  claim if succeeds {
    every finding in result.findings { finding.can_list(finding.marker_count(), criteria) }
  }

  // If any reading fails, so does the search.
  claim if succeeds { Reader.read never failed }

  // It only succeeds once each file has passed a last check, after which nothing is read.
  claim if succeeds { Source.check_unchanged.calls.size == varieties.samples.size }
  claim before Source.check_unchanged(source) {
    source == varieties.samples[Source.check_unchanged.calls.size].source
  }

  claim before Reader.read(_, _, _, _) { Source.check_unchanged never called }
  claim if succeeds { Source.check_unchanged never failed }

  sources = varieties.samples.map(sample => sample.source)
  thread_count = min(useful_threads(sources), counter.max_threads(max_bytes))

  // Each window could be a run of its own, and the counter keeps some room to spare.
  ample_bytes = 2 * run_bytes * most_windows(sources) + counter.min_bytes
  var counts = Counter.new(length, min(max_bytes, ample_bytes), thread_count)
  nothing = Findings.new(varieties.names.size, criteria)
  var found = copy nothing, mixed_counts = List<MixedCount>(), is_first_pass = true
  loop {
    invariant found.variety_count() == varieties.names.size and found.criteria == criteria

    var reader = Reader.new(sources, length, usual_batch_size, thread_count, min_quality)
    if not read_pass(varieties, edit reader, edit counts) { continue }
    mixed_counts = reader.mixed_counts()  // Every whole pass finds the same.
    for part in counts.count(nothing, (edit own, slots) => own.add(slots)) { found.join(part) }
    span = counts.next_span() else break
    if is_first_pass { messages.log_passes(1 + span.passes_to_end()) }
    counts.begin_pass(span)
    is_first_pass = false
  }

  // A file that was still being written may have grown since it was read to its end.
  for source in sources { source.check_unchanged() }
  Survey { findings: found.into_list(), mixed_counts }
}

// Returns false if the pass has to begin again.
fn read_pass(varieties: Roster, edit reader: Reader, edit counts: Counter) -> Bool {
  while not reader.is_finished() {
    outboxes = with SparePages = counts.take_spare() {
      reader.read(
        counts.room(),
        () => counts.new_outbox(),
        (edit outbox, number, letters) => outbox.add(letters, varieties.samples[number].variety),
      )
    }

    if not counts.add(outboxes, reader.progress()) { return false }
  }

  true
}
