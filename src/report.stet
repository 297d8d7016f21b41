// The report: for each variety a line that begins with #, and then a line for each marker.
//
// A saved report is the list for --identify, so catalog.stet has to read these lines back.
import ./dna { Length }
import ./findings { Criteria, Finding, Marker }
import ./mixed { MixedCount }

pub fn write_variety<E>(
  name: Str,
  finding: Finding,
  length: Length,
  criteria: Criteria,
  add: fn([u8]) fails E,
) {
  proved require finding.can_list(finding.marker_count(), criteria)

  // Each listed marker has the support that was asked for, and only --top leaves any out.
  claim before marker_line(_, marker, _) { marker.count >= criteria.min_count }
  claim if succeeds {
    marker_line.calls.size == min(finding.marker_count(), criteria.top)
  }

  add("# {name}: {summary(finding, criteria)}\n")
  for marker in finding.best(criteria.top) { add(marker_line(name, marker, length)) }
}

fn marker_line(name: Str, marker: Marker, length: Length) -> Text {
  "{name}\t{dna.spell(marker.word, length)}\t{marker.count}\n"
}

// `total_in` and `is_partial` in catalog.stet know these by their exact words. To reword one,
// change them too, and have them still read the lists that users have saved.
fn summary(finding: Finding, criteria: Criteria) -> Text {
  proved require finding.marker_count() >= 0
  claim result.starts_with("no markers") == (finding.marker_count() == 0)

  total = finding.marker_count().with_noun("marker")
  if finding.marker_count() > criteria.top { return "{total}, best {criteria.top} listed" }
  if finding.marker_count() > 0 { return total }
  if finding.rare_count() == 0 { return "no markers (it has no string of its own)" }

  rare = finding.rare_count().with_noun("string")
  "no markers (it has {rare} of its own, seen fewer than {criteria.min_count} times)"
}

// This goes to standard error, for a file that has mixed letters.
pub fn mixed_warning(letters: MixedCount) -> Text {
  cause = "it has {letters.count.with_noun("mixed letter")}, such as R or Y"
  "{letters.file}: {cause}, so other varieties may get markers that it has"
}
