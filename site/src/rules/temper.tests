import random
import ./drawn
import ./helpers { entry, link, outfit }
import ./plain
import ./records { ColonyId }

fn family(entries: [Entry]) -> List<(ColonyId, Day, Kin)> {
  season = outfit(entries)
  marked = entries.filter_map(mark => marked_queen(season, mark))
  relatives(season, marked).map(it => (it.queen.colony, it.queen.since, it.kin))
}

test "a temper leads to her mother, sisters and descendants, but not along comb or to nieces" {
  found = family([
    link(:daughter, 0, 1, 10),
    link(:daughter, 0, 2, 12),
    link(:daughter, 2, 3, 30),
    link(:split, 1, 8, 20),
    link(:daughter, 8, 4, 40),
    link(:brood, 1, 5, 20),
    link(:daughter, 1, 6, 5),
    entry(1, 50, :bad_temper),
  ])
  expect found == [
    (0, 0, :mother),
    (1, 10, :marked),
    (2, 12, :sister),
    (4, 40, :descendant),
    (8, 20, :daughter),
  ]
}

test "queens whose mothers are unknown aren't sisters" {
  expect family([entry(1, 50, :bad_temper)]) == [(1, 0, :marked)]
}

test "a mark stays with the old queen when she's replaced the same day" {
  entries = [entry(1, 50, :bad_temper), link(:daughter, 0, 1, 50)]
  expect family(entries) == [(1, 0, :marked)]
  expect last_day(outfit(entries), Queen { colony: 1, since: 0 }) == 50
  expect last_day(outfit(entries), Queen { colony: 1, since: 50 }) is none
}

test "a queen who's related to two marked ones is listed once, by the closer tie" {
  entries = [
    link(:daughter, 0, 1, 10), link(:daughter, 0, 2, 10), entry(0, 50, :bad_temper),
    entry(1, 50, :bad_temper),
  ]
  expect family(entries) == [(0, 0, :marked), (1, 10, :marked), (2, 10, :daughter)]
}

test "the family of some marked queens agrees with a plain search, with nobody twice" (seed: u64) {
  var dice = random.new(seed)
  season = drawn.any_season(edit dice)
  marks = drawn.switched_on_marks(edit dice, season)
  found = relatives(season, marks.filter_map(mark => marked_queen(season, mark)))
  model = plain.family(season.records.entries, marks)
  expect Map.of(found, it => (it.queen, it.kin)) == model and found.size == model.size
  for it in found {
    expect last_day(season, it.queen) == plain.end_of_reign(season.records.entries, it.queen)
  }
}
