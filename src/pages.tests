test "runs come back in order, however they were added" (sizes: List<u8>, spacing: u8) {
  var all = Pages.new(), expected = List<Run>()
  for size in sizes {
    more = List.filled_by(size, i => Run { low: u64(expected.size + i) })
    if size % 2 == 0 { all.extend(more + more) } else { all.add_page(more) }
    expected.append(if size % 2 == 0 { more + more } else { more })
  }

  var found = List<Run>(), sample = List<Run>()
  all.copy_into(edit found)
  all.sample_into(Int(spacing) + 1, edit sample)
  expect (found, all.size) == (expected, expected.size)
  expect sample == expected.chunks(Int(spacing) + 1).map(chunk => chunk[0])
  expect all.list.all(page => page.size <= page_runs)
}
