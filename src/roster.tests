test "a name that would spoil the report is refused" {
  var varieties = Roster.new()
  expect varieties.add_variety(each("", " ", "#1", "a\tb", "a\nb")) fails Refused { .. }
  expect varieties.add_variety("Yana Q'aqa ñawi") == 0
}

test "no variety gets the shared mark for its number" {
  var varieties = Roster { names: List.filled(max_varieties - 1, "") }
  expect varieties.add_variety("last") == owners.shared_mark - 1
  expect varieties.add_variety("one more") fails Refused { .. }
}
