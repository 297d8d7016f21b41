// Returns the lines for a tuber that has so many, out of so many, of each variety's markers.
fn lines_for(counts: [(Int, Size)], min_share: Percent = 80, top: Positive = 10) -> List<Text> {
  var headings = List<Heading>(), evidence = Evidence(), text = List<u8>()
  for variety, (count, marker_count) in counts {
    headings.push(Heading { name: "v{variety}", marker_count, line: 0 })
    if count > 0 { evidence[variety] = count }
  }

  write_unrecognizable(headings, bytes => text.extend(bytes))
  write_tuber("t", evidence, headings, min_share, top, bytes => text.extend(bytes))
  text.utf8_lossy().lines().map(line => Text(line))
}

test "a variety matches by its exact share, which is shown rounded down" {
  expect lines_for([(4, 5)]) == [
    "# t: matches v0 (which has only 5 markers, so a stranger may match too)",
    "t\tv0\t4\t5\t80.0",
  ]
  expect lines_for([(79_999, 100_000)]) == ["# t: no match", "t\tv0\t79999\t100000\t79.9"]
  expect lines_for([(2, 3)], 67) == ["# t: no match", "t\tv0\t2\t3\t66.6"]
  expect lines_for([(2, 3)], 66)[0]
    == "# t: matches v0 (which has only 3 markers, so a stranger may match too)"
  expect lines_for([(9999, 10_000)], 100) == ["# t: no match", "t\tv0\t9999\t10000\t99.9"]
  expect lines_for([(1, 1001)], 1) == ["# t: no match", "t\tv0\t1\t1001\t0.0"]
}

test "a variety with no markers never matches, and has no share" {
  expect lines_for([(0, 0), (1, 1), (0, 0)], 1) == [
    "# v0: can't be recognized (it has no markers)",
    "# v2: can't be recognized (it has no markers)",
    "# t: matches v1 (which has only 1 marker, so a stranger may match too)",
    "t\tv1\t1\t1\t100.0",
  ]
}

test "a name has a caution if the list, whatever was found, has fewer than 1,000 of its markers" {
  expect lines_for([(0, 5000), (999, 999)])[0]
    == "# t: matches v1 (which has only 999 markers, so a stranger may match too)"
  expect lines_for([(0, 1), (800, 1000)])[0] == "# t: matches v1"
  expect lines_for([(1, 1), (1001, 1001)])[0] == "# t: matches 2 varieties, so it may be a mixture"
}

test "the highest exact share comes first, and ties keep the list's order" {
  expect lines_for([(0, 7), (333, 1000), (2, 6), (1, 3), (3, 9), (0, 1)])[1..] == [
    "t\tv2\t2\t6\t33.3",
    "t\tv3\t1\t3\t33.3",
    "t\tv4\t3\t9\t33.3",
    "t\tv1\t333\t1000\t33.3",
    "t\tv0\t0\t7\t0.0",
    "t\tv5\t0\t1\t0.0",
  ]
}

test "shares are compared exactly, however many markers there are" {
  most = 1 << 56
  lines = lines_for([(most - 2, most - 1), (most - 1, most)], 100)
  expect lines[..2] == ["# t: no match", "t\tv1\t{most - 1}\t{most}\t99.9"]
}

test "a match that --top leaves out still counts in the heading" {
  expect lines_for([(4, 5), (1, 5), (5, 5)], top: 1)
    == ["# t: matches 2 varieties, so it may be a mixture", "t\tv2\t5\t5\t100.0"]
  expect lines_for(List.filled(1204, (1, 1)), top: 1)
    == ["# t: matches 1,204 varieties, so it may be a mixture", "t\tv0\t1\t1\t100.0"]
}
