import random
import ./comb
import ./drawn
import ./plain

test "the list has each traced hive in its yard, and due until it's been seen clean" (seed: u64) {
  var dice = random.new(seed)
  season = drawn.any_season(edit dice)
  marks = drawn.followed_marks(edit dice, season)
  model = plain.foulbrood(season.records.entries, marks)
  listed = stops(season, inspection.outbreak(season, marks.filter_map(comb.finding_of)))
  expect listed.map(stop => stop.colony) == model.counts_from.keys().sorted()
  for stop in listed {
    is_ticked = model.is_ticked(season.records.entries, stop.colony)
    expect (stop.is_due, stop.is_clean) == (is_ticked == false, is_ticked == true)
    expect stop.hive == "{100 + stop.colony}" and stop.pallet == "P{stop.colony / 4 + 1}"
    expect stop.yard == if stop.colony < 4 { "Home" } else { "Ridge" }
  }
}
