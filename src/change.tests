fn usage(calls: Amount, time: Amount) -> Usage { Usage { calls, time } }

expect cause(usage(10, 1000), usage(30, 3000)) == :calls
expect cause(usage(10, 1000), usage(10, 3000)) == :cost
expect cause(usage(10, 1000), usage(20, 4000)) == :both
expect cause(usage(0, 0), usage(1, 5)) == :calls

test "a small drift in one reason doesn't hide the other" {
  expect cause(usage(100, 1000), usage(101, 3000)) == :cost
  expect cause(usage(100, 1000), usage(300, 3100)) == :calls
}

test "the reasons can pull in opposite directions" {
  change = Change { before: usage(10, 1000), after: usage(5, 2000) }
  expect change.split() == Split { from_calls: -500, from_cost: 1500 }
  expect cause(change.before, change.after) == :cost
}

test "calls that cost the same put it all down to their number" (cost: u32, from: u16, to: u16) {
  change = Change { before: usage(from, Int(cost) * from), after: usage(to, Int(cost) * to) }
  expect change.split().from_cost == 0
}

test "swapping the runs turns the split around" (change: Change) {
  back = Change { before: change.after, after: change.before }.split()
  expect change.split() == Split { from_calls: -back.from_calls, from_cost: -back.from_cost }
}

test "drift goes by the cost per call, in either direction" {
  (own, expected) = each((3003, Drift.steady), (3004, :slight), (3750, :slight), (3751, :large))
  expect Change { before: usage(10, 1000), after: usage(30, own) }.drift() == expected
  expect Change { before: usage(30, own), after: usage(10, 1000) }.drift() == expected
}
