import random
import ./clearing { cleared }
import ./drawn
import ./helpers { link, outfit }
import ./plain

const found_in_0 = Finding { colony: 0, day: 50 }

test "a colony is suspect from the first frames that reached it by any route" {
  season = outfit([link(:brood, 0, 2, 40), link(:brood, 0, 1, 10), link(:brood, 1, 2, 20)])
  expect outbreak(season, [found_in_0]).visits.get(2)?.suspect_from(season) == 20
}

test "an outbreak agrees with playing the season forward and backward" (seed: u64) {
  var dice = random.new(seed)
  season = drawn.any_season(edit dice)
  marks = drawn.switched_on_marks(edit dice, season)
  traced = outbreak(season, marks.filter_map(comb.finding_of))
  model = plain.foulbrood(plain.with_takeovers(season.records), marks)
  expect traced.went_to == model.went_to
  expect traced.came_from == model.came_from
  expect cleared(season, traced) == model.cleared
  expect Map.of(traced.visits.values(), it => (it.colony, it.due)) == model.counts_from
  for colony, visit in traced.visits {
    expect visit.suspect_from(season) == model.suspect_from.get(colony)
    gifts = model.came_from.keys().filter(it => it.source() == colony)
    expect visit.source_until() == gifts.map(it => it.day).max()
  }
}
