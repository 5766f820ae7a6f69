import random
import ./drafts
import ./drawn
import ./helpers { entry, link, outfit }
import ./notices
import ./plain

const marks: List<Event> = [
  :stocked, :foulbrood(none), :bad_temper, :found_clean, :bought_queen, :superseded, :died,
  :comb_destroyed,
]

test "stocking a pallet restocks all that it can" {
  ends = [entry(0, 10, :died), link(:merge, 1, 4, 19), entry(2, 20, :died), entry(3, 10, :died)]
  stocked = record(outfit(ends + [entry(3, 20, :found_clean)]), [0, 1, 2, 3, 4, 8], :stocked, 20)
  expect stocked.marks.map(it => stocked.season.records.stand_of(it.colony)) == [0, 1, 2, 8]
}

test "stocking a pallet passes over a dead-out that has another entry on the day it died" {
  deaths = [0, 1].map(colony => entry(colony, 20, :died))
  found = entry(0, 20, :foulbrood(none))
  stocked = record(outfit(deaths + [found]), [0, 1, 2, 3], :stocked, 20)
  expect stocked.season
    == outfit([deaths[0], found, entry(1, 19, :died), entry(12, 20, :stocked)], restocked: [1])
}

test "a mark goes to the colony of its day, and is accepted just if it keeps the rules" (
  seed: u64,
) {
  var dice = random.new(seed)
  var season = drawn.any_season(edit dice)
  for _ in 0..30 {
    mark = drawn.any_entry(edit dice)
    if mark.event is :link(_, _) { continue }
    wanted = plain.changed(season.records, [], [mark])
    if plain.is_allowed(season.records, wanted) {
      season = record(season, [mark.colony], mark.event, mark.day).season
      expect season.records == wanted
    } else {
      expect record(season, [mark.colony], mark.event, mark.day) fails _
    }
  }
}

test "a pallet's mark goes on just the hives that could each have it alone" (seed: u64) {
  var dice = random.new(seed)
  var season = drawn.any_season(edit dice)
  for _ in 0..4 { drawn.blame_a_lot(edit dice, edit season) }
  for _ in 0..12 {
    (event, day) = (drawn.one_of(edit dice, marks), drawn.day(edit dice))
    before = copy season.records
    stands = before.stands_on(dice.below(3))
    fitting = stands
      .map(stand => entry(stand, day, event))
      .filter(it => plain.is_allowed(before, plain.changed(before, [], [it])))
    if fitting.is_empty() {
      expect record(season, stands, event, day) fails _
    } else {
      season = record(season, stands, event, day).season
      expect season.records == plain.changed(before, [], fitting)
    }
  }
}

test "stocking a pallet on a day of deaths moves just those that it names" (seed: u64) {
  var dice = random.new(seed), season = outfit()
  for _ in 0..dice.below(4) { drawn.restock(edit dice, edit season) }
  for _ in 0..dice.below(12) { drawn.offer(edit season, drawn.any_entry(edit dice)) }
  day = drawn.day(edit dice)
  drawn.lose_hives(edit dice, edit season, day)
  (before, stands) = (season.records, season.records.stands_on(dice.below(3)))
  fitting = stands
    .map(stand => entry(stand, day, :stocked))
    .filter(it => plain.is_a_season(plain.changed(before, [], [it])))
  if fitting.is_empty() {
    expect record(season, stands, :stocked, day) fails _
    return
  }

  draft = drafts.of_marks(season, stands, :stocked, day)
  expect draft.season.records == plain.changed(before, [], fitting)
  expect plain.deaths_named(notices.of(season, draft).text())
    == plain.deaths_moved(before, draft.season.records)
}

test "no new date or deletion crowds a stand, or passes another entry to a new colony" (seed: u64) {
  var dice = random.new(seed)
  var season = drawn.any_season(edit dice)
  for _ in 0..20 {
    before = copy season.records
    chosen = dice.choice(before.entries) else return
    days = [drawn.day(edit dice)][..min(dice.below(4), 1)]
    added = days.map(day => moved(season, chosen, day))
    wanted = plain.changed(before, [chosen], days.map(day => Entry {
      ..plain.by_stand(before, chosen),
      day,
    }))

    if plain.is_allowed(before, wanted) {
      season.revise([chosen], added)
      expect season.records == wanted
    } else {
      expect season.revise([chosen], added) fails _
      expect season.records == before
    }
  }
}
