import ../rules/helpers { outfit }

test "rows run down their yard, and a folded yard's links attach to its heading" {
  open = arrange(outfit().records, Set(), none)
  expect [0, 3, 4, 8].map(stand => open.anchors.get(stand) else -1) == [33, 75, 117, 177]
  folded = arrange(outfit().records, Set.of([0]), none)
  expect [0, 3, 4].map(stand => folded.anchors.get(stand) else -1) == [12, 12, 57]
  expect (open.height, folded.height) == (228, 168)
}

test "a narrowed diagram leaves out the other stands and yards" {
  narrowed = arrange(outfit().records, Set(), Set.of([5]))
  expect narrowed.bands.map(band => band.yard) == [1] and narrowed.anchors.keys() == [5]
}

test "each day is read back from where it's drawn" {
  scale = Scale { calendar: Calendar { first: 100, last: 283 }, width: each(580.0, 2000.0) }
  for day in 100..=283 { expect scale.day_at(scale.x(day)) == day }
  expect (scale.day_at(-50.0), scale.day_at(9000.0)) == (100, 283)
}
