// An item is a key and a count, and has a count of zero once it's been merged.
fn merged(keys: [u8], edit index: Index, hash: fn(u8, u64) -> u64) -> List<(u8, Int)> {
  var items = keys.map(key => (key, 1))
  index.merge_equal(
    edit items,
    (item, odd) => hash(item.0, odd),
    (edit first, edit second) => {
      if first.0 == second.0 { first.1 += replace(edit second.1, 0) }
      first.0 == second.0
    },
  )

  items
}

fn plain_merged(keys: [u8]) -> List<(u8, Int)> {
  List.filled_by(keys.size, i => {
    (keys[i], if keys[..i].has(keys[i]) { 0 } else { keys.count(key => key == keys[i]) })
  })
}

test "each item is merged into the first that equals it, whatever the cells held before" (
  lists: List<List<u8>>,
) {
  var index = Index.new()
  for keys in lists {
    expect merged(keys, edit index, (key, odd) => u64(key) *% odd) == plain_merged(keys)
  }
}

test "that holds even if every item has the same hash" (keys: List<u8>) {
  var index = Index.new()
  expect merged(keys, edit index, (_, _) => 0) == plain_merged(keys)
}
