// The report: for each variety a line that begins with #, and then a line for each marker.
import ./dna { Length }
import ./findings { Criteria, Finding }

pub fn write_variety<E>(
  name: Str,
  finding: Finding,
  length: Length,
  criteria: Criteria,
  add: fn([u8]) fails E,
) {
  add("# {name}: {summary(finding, criteria)}\n")
  for marker in finding.best(criteria.top) {
    add("{name}\t{dna.spell(marker.word, length)}\t{marker.count}\n")
  }
}

fn summary(finding: Finding, criteria: Criteria) -> Text {
  total = finding.marker_count().with_noun("marker")
  if finding.marker_count() > criteria.top { return "{total}, best {criteria.top} listed" }
  if finding.marker_count() > 0 { return total }
  if finding.rare_count() == 0 { return "no markers (it has no string of its own)" }

  rare = finding.rare_count().with_noun("string")
  "no markers (it has {rare} of its own, seen fewer than {criteria.min_count} times)"
}
