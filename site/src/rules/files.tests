import ./helpers { entry, link, outfit }

test "a season reads back, but not one that breaks a rule" {
  var book = outfit([link(:split, 0, 8, 10), entry(8, 30, :foulbrood(20))]).records
  expect read_records(json.encode(book)) == book
  book.entries.push(each(link(:brood, 8, 1, 9), link(:daughter, 1, 1, 9), link(:brood, 99, 1, 9)))
  expect read_records(json.encode(book)) is none
}

expect read_records("not a season") is none
