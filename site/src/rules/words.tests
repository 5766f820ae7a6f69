import random
import ./drawn
import ./helpers { outfit }

test "two findings on one day are told apart by when the comb became suspect" {
  findings = [helpers.entry(0, 50, :foulbrood(none)), helpers.entry(0, 50, :foulbrood(20))]
  expect findings.map(it => dated_entry(outfit(), it))
    == ["Foulbrood in 100, 20 Feb", "Foulbrood in 100 (suspect since 21 Jan), 20 Feb"]
}

test "a season of more than a year gives each date its year" {
  season = Season(Records { ..outfit().records, calendar: Calendar { first: 0, last: 500 } })
  expect dated_entry(season, helpers.entry(0, 415, :found_clean))
    == "100 inspected clean, 20 Feb 1971"
}

test "no two entries that a season could have read the same" {
  var dice = random.new(1)
  first = each(0, 730)  // The second begins a leap year.
  calendar = Calendar { first, last: first + each(99, 364, 365, 366, 730) }
  season = Season(Records { ..outfit().records, calendar, entries: [] })
  var entries = Set<Entry>()
  for day in calendar.first..=calendar.last {
    entries.add(Entry { ..drawn.any_entry(edit dice), day: first })
    entries.add(helpers.entry(0, day, :found_clean))
    entries.add(helpers.entry(0, calendar.last, :foulbrood(day)))
  }

  expect Set.of(entries.keys().map(it => dated_entry(season, it))).size == entries.size
}

test "a stand's earlier colonies are told apart by the day each ended" {
  season = outfit(
    [
      helpers.entry(0, 10, :died), helpers.entry(12, 20, :stocked), helpers.link(:merge, 12, 1, 30),
      helpers.entry(13, 40, :stocked), helpers.entry(13, 50, :died),
    ],
    restocked: [0, 0, 0],
  )
  expect [0, 12, 13].map(it => name(season, it))
    == ["100 (ended 11 Jan)", "100 (ended 31 Jan)", "100"]
  expect season.history[8..].map(it => entry(season, it)) == [
    "100 died out",
    "100 (ended 31 Jan) stocked",
    "100 merged into 101",
    "100 stocked",
    "100 died out",
    "100 (ended 31 Jan) took over the comb of 100 (ended 11 Jan)",
  ]
}
