// Reads every sample into the table and collects the markers, in as many passes as that takes.
import ./counter { Counter }
import ./dna { Length }
import ./findings { Criteria, Finding }
import ./roster { Roster }
import ./samples { Source }
import ./shard

const batch_size = 1 << 20

// A word takes 16 bytes when the table is at its fullest, and the shards fill a little unevenly.
const bytes_per_window = 20
const windows_per_gzipped_byte = 5

// Returns a finding for each variety, in the order of their numbers.
pub fn find_markers(
  varieties: Roster,
  length: Length,
  criteria: Criteria,
  max_table_bytes: Size,
) -> List<Finding> {
  sources = varieties.samples.map(sample => sample.source)
  var counts = Counter.new(length, min(max_table_bytes, ample_table_bytes(sources)))
  var found = findings.none_yet(varieties.names.size), is_first_pass = true
  loop {
    samples.each_batch(sources, length, batch_size, (number, letters) => {
      counts.add(letters, varieties.samples[number].variety)
    })

    next = counts.end_pass()
    findings.collect(edit found, counts.shards, criteria)
    span = next else return found
    if is_first_pass {
      passes = 1 + span.passes_to_end()
      Log.line("potato-markers: this takes about {passes} passes; more --memory would need fewer")
    }

    counts.begin_pass(span)
    is_first_pass = false
  }
}

// Returns the size of a table that would hold the samples even if no window were repeated. For
// gzipped files that's a guess, and a wrong one only costs passes.
fn ample_table_bytes(sources: [Source]) -> Int {
  windows = sources.sum(
    source => source.stat.size * if source.is_gzipped { windows_per_gzipped_byte } else { 1 }
  )
  bytes_per_window * windows + shard.bucket_bytes
}
