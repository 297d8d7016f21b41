// What --identify prints: for each tuber a line that begins with #, and then a line for each share.
import ./catalog { Heading }
import ./numbers { Positive }
import ./shares { Evidence, Percent, Share, Verdict }

// A variety with fewer markers than this is only named with a caution.
const ample_markers = 1000

pub fn write_unrecognizable<E>(headings: [Heading], add: fn([u8]) fails E) {
  for heading in headings {
    if heading.marker_count > 0 { continue }
    add("# {heading.name}: can't be recognized (it has no markers)\n")
  }
}

pub fn write_tuber<E>(
  tuber: Str,
  evidence: Evidence,
  headings: [Heading],
  min_share: Percent,
  top: Positive,
  add: fn([u8]) fails E,
) {
  // The heading goes by all the varieties, however few of their lines are asked for.
  claim before heading_line(_, given, _) { given == shares.verdict(headings, evidence, min_share) }
  claim before share_line(_, share, _) { share.is_from(headings, evidence) }
  claim if succeeds {
    heading_line.calls.size == 1
      and share_line.calls.size == min(headings.count(heading => heading.marker_count > 0), top)
  }

  add(heading_line(tuber, shares.verdict(headings, evidence, min_share), headings))
  for share in shares.highest(shares.shares_of(headings, evidence), top) {
    add(share_line(tuber, share, headings))
  }
}

fn heading_line(tuber: Str, verdict: Verdict, headings: [Heading]) -> Text {
  // A name stands alone exactly when its variety has at least 1,000 markers.
  claim if verdict is :named(variety) {
    (result == "# {tuber}: matches {headings[variety].name}\n")
      == (headings[variety].marker_count >= 1000)
  }

  match verdict {
    :no_match => "# {tuber}: no match\n"
    :named(variety) => "# {tuber}: matches {headings[variety].name}{caution(headings[variety])}\n"
    :mixture(count) =>
      "# {tuber}: matches {count.with_commas()} varieties, so it may be a mixture\n"
  }
}

fn caution(heading: Heading) -> Text {
  if heading.marker_count >= ample_markers { return "" }
  " (which has only {heading.marker_count.with_noun("marker")}, so a stranger may match too)"
}

fn share_line(tuber: Str, share: Share, headings: [Heading]) -> Text {
  (name, tenths) = (headings[share.variety].name, share.tenths_of_percent())
  "{tuber}\t{name}\t{share.found}\t{share.total}\t{tenths / 10}.{tenths % 10}\n"
}
