import random
import ./comb
import ./drawn
import ./plain

test "the list has each traced hive in its yard, and due until it's been seen clean" (seed: u64) {
  var dice = random.new(seed)
  season = drawn.any_season(edit dice)
  marks = drawn.switched_on_marks(edit dice, season)
  entries = plain.with_takeovers(season.records)
  model = plain.foulbrood(entries, marks)
  listed = stops(season, inspection.outbreak(season, marks.filter_map(comb.finding_of)))
  expect listed.map(stop => stop.colony)
    == model.counts_from.keys().sorted_by(it => (plain.stand_of(season.records, it), it))
  for stop in listed {
    is_ticked = model.is_ticked(entries, stop.colony)
    expect (stop.is_due, stop.is_clean) == (is_ticked == false, is_ticked == true)
    stand = plain.stand_of(season.records, stop.colony)
    expect stop.hive == "{100 + stand}" and stop.pallet == "P{stand / 4 + 1}"
    expect stop.yard == if stand < 4 { "Home" } else { "Ridge" }
  }
}
