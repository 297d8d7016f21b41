test "runs come back in order, however they were added" (sizes: List<u8>, spacing: u8) {
  var all = Pages.new(), expected = List<Run>(), spare = Spare.new()
  for size in sizes {
    more = List.filled_by(size, i => Run { low: u64(expected.size + i) })
    if size % 2 == 0 { all.extend(more + more, edit spare) } else { all.add_page(more) }
    expected.append(if size % 2 == 0 { more + more } else { more })
  }

  var found = List<Run>(), sample = List<Run>()
  all.copy_into(edit found)
  all.sample_into(Int(spacing) + 1, edit sample)
  expect (found, all.size) == (expected, expected.size)
  expect sample == expected.chunks(Int(spacing) + 1).map(chunk => chunk[0])
  expect all.list.all(page => page.size <= page_runs)
}

test "a page that's used again has none of its old runs" {
  var old_runs = Pages.new(), new_runs = Pages.new(), spare = Spare.new(), found = List<Run>()
  old_runs.extend(List.filled(3 * page_runs, Run { low: 1 }), edit spare)
  spare.recycle(old_runs)
  var two = spare.split_off(2)
  expect (spare.list.size, two.list.size) == (1, 2)

  new_runs.extend([Run { low: 2 }], edit two)
  new_runs.copy_into(edit found)
  expect (found, two.list.size) == ([Run { low: 2 }], 1)
}
