// Reads every sample and collects the markers, in as many passes as that takes.
import ./counter { Counter }
import ./dna { Length }
import ./findings { Criteria, Finding, Findings }
import ./roster { Roster }
import ./runs { run_bytes }
import ./samples { Source }

const batch_size = 1 << 20

const windows_per_gzipped_byte = 5

// Returns a finding for each variety, in the order of their numbers.
pub fn find_markers(
  varieties: Roster,
  length: Length,
  criteria: Criteria,
  max_bytes: Size,
) -> List<Finding> {
  sources = varieties.samples.map(sample => sample.source)
  var counts = Counter.new(length, min(max_bytes, ample_bytes(sources)), 1)
  nothing = Findings.new(varieties.names.size, criteria)
  var found = copy nothing, is_first_pass = true
  loop {
    if not read_pass(varieties, sources, length, edit counts) { continue }
    found.join(
      counts.count(
        nothing,
        (edit own, slots) => own.add(slots),
        (edit own, take later) => own.join(later),
      )
    )
    span = counts.next_span() else return found.into_list()
    if is_first_pass {
      passes = 1 + span.passes_to_end()
      Log.line("potato-markers: this takes about {passes} passes; more --memory would need fewer")
    }

    counts.begin_pass(span)
    is_first_pass = false
  }
}

// Returns false if the pass has to begin again.
fn read_pass(varieties: Roster, sources: [Source], length: Length, edit counts: Counter) -> Bool {
  var outbox = counts.new_outbox(), added = 0, is_whole = true
  samples.each_batch(sources, length, batch_size, (number, letters) => {
    if not is_whole { return }
    added += outbox.add(letters, varieties.samples[number].variety)
    if added < counts.room() { return }
    counts.merge([replace(edit outbox, counts.new_outbox())])
    is_whole = counts.narrow(counts.limit())
    (outbox, added) = (counts.new_outbox(), 0)
  })

  if is_whole { counts.merge([outbox]) }
  is_whole
}

// Returns room for the samples even if each window were a run of its own. For gzipped files that's
// a guess, and a wrong one only costs passes.
fn ample_bytes(sources: [Source]) -> Int {
  windows = sources.sum(
    source => source.stat.size * if source.is_gzipped { windows_per_gzipped_byte } else { 1 }
  )
  2 * run_bytes * windows + counter.min_bytes
}
