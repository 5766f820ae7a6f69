import ./helpers { entry, link, outfit }
import ./inspection { outbreak }

const found_in_0 = Finding { colony: 0, day: 50 }

test "comb that left on the day that suspect frames arrived isn't cleared" {
  season = outfit([link(:split, 1, 8, 20), link(:brood, 0, 1, 20)])
  expect cleared(season, outbreak(season, [found_in_0])).is_empty()
}

test "comb isn't cleared if its hive ever holds a source's, even one that's merged away in turn" {
  loan = link(:brood, 5, 7, 10)
  entries = [entry(0, 50, :foulbrood(none)), link(:brood, 4, 0, 5), loan, link(:brood, 0, 5, 30)]
  merges = [link(:merge, 4, 5, each(8, 60)), link(:merge, 5, 6, 70)][..each(0..=2)]
  season = outfit(entries + merges)
  expect cleared(season, outbreak(season, [found_in_0])).has(loan) == merges.is_empty()
}
