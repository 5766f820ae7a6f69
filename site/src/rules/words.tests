import random
import ./drawn
import ./helpers { outfit }

test "two findings on one day are told apart by when the comb became suspect" {
  findings = [helpers.entry(0, 50, :foulbrood(none)), helpers.entry(0, 50, :foulbrood(20))]
  expect findings.map(it => dated_entry(outfit().records, it))
    == ["Foulbrood in 100, 20 Feb", "Foulbrood in 100 (suspect since 21 Jan), 20 Feb"]
}

test "a season of more than a year gives each date its year" {
  book = Records { ..outfit().records, calendar: Calendar { first: 0, last: 500 } }
  expect dated_entry(book, helpers.entry(0, 415, :found_clean))
    == "100 inspected clean, 20 Feb 1971"
}

test "no two entries that a season could have read the same" {
  var dice = random.new(1)
  first = each(0, 730)  // The second begins a leap year.
  calendar = Calendar { first, last: first + each(99, 364, 365, 366, 730) }
  book = Records { ..outfit().records, calendar }
  var entries = Set<Entry>()
  for day in calendar.first..=calendar.last {
    entries.add(Entry { ..drawn.any_entry(edit dice), day: first })
    entries.add(helpers.entry(0, day, :found_clean))
    entries.add(helpers.entry(0, calendar.last, :foulbrood(day)))
  }

  expect Set.of(entries.keys().map(it => dated_entry(book, it))).size == entries.size
}
