fn yes(entry: Size, anchor: Size) -> Decision { Decision { entry, anchor, verdict: :accepted } }
fn no(entry: Size, anchor: Size) -> Decision { Decision { entry, anchor, verdict: :rejected } }

test "accepted matches chain, and the rest stay apart" {
  expect Grouping(5, [yes(1, 0), yes(3, 1)]).labels == [0, 0, 2, 0, 4]
}

test "a rejected pair can't be joined by way of a third entry" {
  var grouping = Grouping(3, [no(2, 0)])
  expect grouping.join(1, 0)
  expect not grouping.join(2, 1) and not grouping.join(1, 2)
}

test "where decisions disagree, the rejection wins" {
  expect Grouping(3, [yes(1, 0), yes(2, 1), no(2, 0)]).labels == [0, 0, 2]
}

test "a decision about an entry that isn't there is ignored" {
  expect Grouping(2, [yes(5, 0), no(1, 1)]).labels == [0, 1]
}
