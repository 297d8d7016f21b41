// Reads every sample into the table, and collects the markers.
import ./counter { Counter }
import ./dna { Length }
import ./findings { Criteria, Finding }
import ./roster { Roster, Sample }
import ./shard

const batch_size = 1 << 20

// A slot takes 15 bytes when the table is at its fullest, and the shards fill a little unevenly.
const bytes_per_window = 20

// Returns a finding for each variety, in the order of their numbers.
pub fn find_markers(varieties: Roster, length: Length, criteria: Criteria) -> List<Finding> {
  var counts = Counter.new(length, ample_table_bytes(varieties.samples))
  for sample in varieties.samples {
    sample.source.each_batch(length, batch_size, letters => counts.add(letters, sample.variety))
  }

  var found = findings.none_yet(varieties.names.size)
  findings.collect(edit found, counts.shards, criteria)
  found
}

// Returns the size of a table that would hold the samples even if no window were repeated.
fn ample_table_bytes(inputs: [Sample]) -> Int {
  bytes_per_window * inputs.sum(sample => sample.source.stat.size) + shard.bucket_bytes
}
