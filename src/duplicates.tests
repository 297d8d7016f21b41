// An item has a count of zero once it's been merged.
data Item { key: u8, count: Int }

Item is Mergeable {
  spec fn name(self) -> Name { (u64(@key), 0) }
  spec fn is_used(self) -> Bool { @count != 0 }
}

fn merged(keys: [u8], edit merger: Merger, hash: fn(u8, u64) -> u64) -> List<(u8, Int)> {
  var items = keys.map(key => Item { key, count: 1 })
  merger.merge_equal(
    edit items,
    (item, odd) => hash(item.key, odd),
    (edit first, edit second) => {
      if first.key == second.key { first.count += replace(edit second.count, 0) }
      first.key == second.key
    },
  )

  items.map(item => (item.key, item.count))
}

fn plain_merged(keys: [u8]) -> List<(u8, Int)> {
  List.filled_by(keys.size, i => {
    (keys[i], if keys[..i].has(keys[i]) { 0 } else { keys.count(key => key == keys[i]) })
  })
}

test "each item is merged into the first that equals it, whatever the cells held before" (
  lists: List<List<u8>>,
) {
  var merger = Merger.new()
  for keys in lists {
    expect merged(keys, edit merger, (key, odd) => u64(key) *% odd) == plain_merged(keys)
  }
}

test "that holds even if every item has the same hash" (keys: List<u8>) {
  var merger = Merger.new()
  expect merged(keys, edit merger, (_, _) => 0) == plain_merged(keys)
}
