import random
import ./drawn
import ./helpers { entry, link, outfit }
import ./plain
import ./records { Event, LinkKind }

test "a link takes from a colony only from its first day to its last" {
  kind = each(LinkKind.split, LinkKind.daughter, LinkKind.brood)
  to = if kind == :split { 9 } else { 1 }
  before = outfit([link(:split, 0, 8, 10), entry(8, 20, :died)])
  var season = copy before
  expect season.revise(added: [link(kind, 8, to, 9)]) fails Refusal.not_alive(8, 9, _)
  expect season.revise(added: [link(kind, 8, to, 21)]) fails Refusal.not_alive(8, 21, _)
  expect season == before
  season.revise(added: [link(kind, 8, to, each(10, 20))])
}

test "a merge ends the colony that it takes from" {
  var season = outfit([link(:merge, 0, 1, 10)])
  expect season.revise(added: [link(:brood, 0, 2, 11)]) fails Refusal.not_alive(0, 11, _)
  expect season.revise(added: [link(:brood, 2, 0, 11)]) fails Refusal.not_alive(0, 11, _)
  expect season.revise(added: [link(:merge, 0, 2, 10)]) fails Refusal.ends_twice(0)
  expect season.revise(added: [link(:merge, 8, 2, 10)]) fails Refusal.not_alive(8, 10, _)
  season.revise(added: [link(:brood, 1, 2, 11)])
}

test "a change is refused if it would strand a link that's already there" {
  split = link(:split, 0, 8, 10)
  var season = outfit([split, link(:brood, 8, 1, 30)])
  expect season.revise(removed: [split]) fails Refusal.not_alive(8, 30, _)
  expect season.revise(added: [entry(8, 20, :died)]) fails Refusal.not_alive(8, 30, _)
  expect season.revise(added: [link(:merge, 8, 2, 20)]) fails Refusal.not_alive(8, 30, _)
}

test "one bad link refuses all that came with it" {
  var season = outfit()
  added = [link(:brood, 0, 1, 5), link(:brood, 8, 1, 5)]
  expect season.revise(added: added) fails Refusal.not_alive(8, 5, _)
  expect season == outfit()
}

test "foulbrood can be found in a dead-out, but not on an empty stand" {
  var season = outfit([entry(0, 10, :died)])
  season.revise(added: [entry(0, 20, :foulbrood(none))])
  expect season.revise(added: [entry(0, 20, :bad_temper)]) fails Refusal.not_alive(0, 20, _)
  expect season.revise(added: [entry(8, 20, :foulbrood(none))]) fails Refusal.not_alive(8, 20, _)
}

test "only a dead-out's comb is destroyed, once, and it has no mark on a later day" {
  (death, destruction) = (entry(0, 10, :died), entry(0, each(10, 20), :comb_destroyed))
  var season = outfit([death, link(:merge, 1, 2, 10)])
  for (colony, day) in [(0, 9), (1, 10), (2, 10)] {
    expect season.revise(added: [entry(colony, day, :comb_destroyed)]) fails Refusal.not_a_dead_out(
      _, _,
    )
  }

  season.revise(added: [destruction, entry(0, destruction.day, :foulbrood(none))])
  for event in [Event.foulbrood(none), :found_clean, :comb_destroyed] {
    expect season.revise(added: [entry(0, 21, event)]) fails Refusal.comb_is_gone(_, _)
  }

  expect season.revise(removed: [death]) fails Refusal.not_a_dead_out(0, _)
}

test "a stand takes a new colony from the day after its last one ended, any number of times" {
  var season = outfit()
  for day in 10..15 {
    last = season.latest_on(0)
    season.revise(added: [
      if day % 2 == 0 { entry(last, day, :died) } else { link(:merge, last, 1, day) },
    ])
    next = season.newcomers([0])[0]
    expect season.revise(added: [entry(next, day, :stocked)]) fails Refusal.two_colonies(_, _)
    expect season.newcomers([0, 8]) == [next, 8]
    season.revise(added: [entry(next, day + 1, :stocked)])
  }

  expect [0, 10, 11, 14, 99].map(day => season.colony_on(0, day)) == [0, 0, 12, 15, 16]
}

test "no change puts two colonies on a stand, or passes an entry between them" {
  (death, stocking) = (entry(0, 10, :died), entry(12, 30, :stocked))
  marks = [entry(0, 20, :foulbrood(none)), entry(12, 40, :found_clean)]
  var season = outfit([death, stocking] + marks, restocked: [0])
  expect season.revise([death]) fails Refusal.two_colonies(0, 30)
  expect season.revise([death], [entry(0, 30, :died)]) fails Refusal.two_colonies(0, 30)
  expect season.revise([stocking]) fails Refusal.changes_hands(12, _)
  expect season.revise([stocking], [entry(12, 20, :stocked)]) fails Refusal.changes_hands(0, _)
  expect season.revise([stocking], [entry(12, 41, :stocked)]) fails Refusal.changes_hands(12, _)
  season.revise([stocking], [entry(12, each(21, 40), :stocked)])
}

test "a restocking moves just that day's death and destroyed comb on its own stand" {
  start = each(entry(12, 30, :stocked), link(:split, 4, 12, 30))
  others = [entry(0, 29, :foulbrood(none)), entry(1, 30, :died), entry(1, 30, :comb_destroyed)]
  ending = [Event.died, :comb_destroyed][..each(1, 2)]
  var season = outfit(ending.map(it => entry(0, 30, it)) + others, restocked: [0])
  season.enter([start])
  expect season.records.entries[8..] == others + ending.map(it => entry(0, 29, it)) + [start]
}

test "a restocking is refused, and moves nothing, if more than a death is in its way" {
  death = entry(0, 30, :died)
  in_the_way: List<List<Entry>> = [
    [link(:merge, 0, 1, 30)],
    [entry(0, 20, :died), entry(0, 30, :comb_destroyed)],
    [death, entry(0, 31, :comb_destroyed)],
    [death, entry(0, 30, :foulbrood(none))],
    [death, link(:brood, 0, 1, 30)],
    [death, link(:merge, 1, 0, 30)],
    [death, entry(12, 35, :stocked)],
  ]

  var season = outfit(in_the_way[each(0..7)], restocked: [0])
  next = season.newcomers([0])[0]
  before = copy season
  expect season.enter([entry(next, 30, :stocked)]) fails _
  expect season == before
}

test "a colony that died on its first day isn't replaced that day" {
  day: Day = each(0, 30)
  var season = outfit([entry(8, day, :stocked), entry(8, day, :died)], restocked: [8])
  expect season.enter([entry(12, day, :stocked)]) fails Refusal.two_colonies(8, _)
}

expect outfit([link(:brood, 0, 0, 5)]) fails Refusal.links_to_itself(0)
expect outfit([link(:split, 0, 1, 5)]) fails Refusal.starts_twice(1)
expect outfit([link(:brood, 0, 1, 5), link(:brood, 0, 1, 5)]) fails Refusal.entered_twice(_)
expect outfit([link(:brood, 0, 1, 100)]) fails Refusal.outside_calendar
expect outfit([link(:brood, 12, 1, 5)]) fails Refusal.unknown_place
expect outfit([entry(0, 5, :foulbrood(6))]) fails Refusal.suspect_after_found
expect outfit([link(:merge, 0, 1, 5), link(:merge, 1, 0, 5)]) fails Refusal.links_to_itself(0)

test "an addition, a deletion or a new date is accepted just if it keeps the rules" (seed: u64) {
  var dice = random.new(seed), season = outfit()
  for _ in 0..60 {
    before = copy season
    chosen = drawn.one_of(edit dice, before.records.entries)
    (removed, added): (List<Entry>, List<Entry>) = match dice.below(8) {
      0 if before.records.entries.size > 1 => ([chosen], [])
      1 => ([chosen], [Entry { ..chosen, day: drawn.day(edit dice) }])
      else => ([], [drawn.any_entry(edit dice)])
    }

    wanted = before.records.entries.filter(it => not removed.has(it)) + added
    if plain.keeps_the_rules(wanted)
        and not plain.adds_a_second_finding(before.records.entries, wanted) {
      season.revise(removed, added)
      expect season.records == Records { ..before.records, entries: wanted }
    } else {
      expect season.revise(removed, added) fails _
      expect season == before
    }
  }
}

test "a stand's vacancy depends on the day, and on what's recorded after it" {
  season = outfit(
    [
      entry(0, 20, :died), link(:merge, 1, 7, 20), entry(2, 10, :died), entry(2, 20, :found_clean),
      entry(3, 10, :died), entry(12, 21, :stocked), entry(9, 30, :stocked),
    ],
    restocked: [3],
  )
  expect [0, 1, 2, 3, 8, 9].map(stand => season.vacancy(stand, 20))
    == [:free, :taken, :obstructed, :obstructed, :never_used, :taken]
  expect [0, 1, 2, 3, 8, 9].map(stand => season.vacancy(stand, 21))
    == [:free, :free, :free, :taken, :never_used, :taken]
}

test "a stand is free or never used just if it can be stocked that day" (seed: u64) {
  var dice = random.new(seed)
  season = drawn.any_season(edit dice)
  for stand in 0..12 {
    day = drawn.day(edit dice)
    stocked = plain.changed(season.records, [], [entry(stand, day, :stocked)])
    expect (season.vacancy(stand, day) is :free | :never_used) == plain.is_a_season(stocked)
  }
}
