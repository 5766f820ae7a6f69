// What a beekeeper relies on when colonies share a stand.
part of season

spec fn has_sound_stands(records: Records) -> Bool {
  every colony in 0..records.colonies.size {
    stand = records.stand_of(colony)
    stand <= colony
      and records.is_stand(stand)
      and records.colonies[stand].pallet == records.colonies[colony].pallet
  }
}

// Whether each colony ends, and has all of its entries, before a later one begins on its stand.
spec fn take_turns(records: Records) -> Bool {
  opaque
  every start in records.entries {
    every earlier: ColonyId {
      if restocks(records, start, earlier) {
        (any end in records.entries { ends(end, earlier) }) and every entry in records.entries {
          entry.day < start.day or not entry.mentions(earlier)
        }
      }
    }
  }
}

// Whether the colony is the last to have begun on its stand by that day. Only the dates say so.
pub spec fn has_the_stand(records: Records, colony: ColonyId, day: Int) -> Bool {
  any start in records.entries {
    starts(start, colony) and start.day <= day and every other in records.entries {
      if starts(other, other.colony)
          and other.colony != colony
          and records.stand_of(other.colony) == records.stand_of(colony) {
        other.day < start.day or day < other.day
      }
    }
  }
}

// A stand never has two colonies on one day.
pub proof fn one_colony_at_a_time(season: Season, one: ColonyId, other: ColonyId, day: Day) {
  require season.records.stand_of(one) == season.records.stand_of(other)
  require was_alive(season.records.entries, one, day)
    and was_alive(season.records.entries, other, day)
  claim one == other

  living_colony_has_the_stand(season, one, day)
  living_colony_has_the_stand(season, other, day)
}

pub proof fn living_colony_has_the_stand(season: Season, colony: ColonyId, day: Day) {
  require was_alive(season.records.entries, colony, day)
  claim has_the_stand(season.records, colony, day)
}

// The dates give each entry to the colonies that it names, and to no other on their stands. A
// change keeps the other entries with their colonies, so it can't pass one to a different colony.
pub proof fn entries_stay_with_their_colonies(
  season: Season,
  entry: Entry,
  named: ColonyId,
  colony: ColonyId,
) {
  require season.records.entries.has(entry) and entry.mentions(named)
  require season.records.stand_of(colony) == season.records.stand_of(named)
  claim has_the_stand(season.records, colony, entry.day) == (colony == named)

  start_precedes_entry(season, entry, named)
}

// Whether the heir began that day on a stand whose last colony had died, and still had its comb.
pub spec fn takes_over(records: Records, dead_out: ColonyId, heir: ColonyId, day: Day) -> Bool {
  records.stand_of(dead_out) == records.stand_of(heir)
    and (any it in records.entries { starts(it, heir) and it.day == day })
    and has_the_stand(records, dead_out, Int(day) - 1)
    and (any it in records.entries { it.colony == dead_out and it.event == :died })
    and not any it in records.entries { it.colony == dead_out and it.event == :comb_destroyed }
}

// Beside the entries, the history has a merge for all comb that was taken over, and nothing else.
pub proof fn history_has_just_the_takeovers(season: Season, it: Entry) {
  claim season.history.has(it)
    == (season.records.entries.has(it)
      or (it.event is :link(:merge, from) and takes_over(season.records, from, it.colony, it.day)))

  if it.event is :link(:merge, gone) and takes_over(season.records, gone, it.colony, it.day) {
    takeover_is_found(season, gone, it.colony, it.day)
  }

  if it.source() is some(from) and season.cards.get(from)?.takeover() == it {
    takeover_is_as_recorded(season, from, it)
  }
}

// All that happens to the dead-out comes by the day of a takeover, and nothing to its heir before
// it.
pub proof fn takeover_parts_the_history(
  season: Season,
  dead_out: ColonyId,
  heir: ColonyId,
  day: Day,
) {
  require takes_over(season.records, dead_out, heir, day)
  claim every it in season.history {
    if it.colony == dead_out { it.day <= day }
  }

  claim every it in season.history {
    if it.mentions(heir) { day <= it.day }
  } by {
    if it.mentions(heir) { start_precedes_history(season, it, heir) }
  }
}

proof fn start_precedes_entry(season: Season, entry: Entry, colony: ColonyId) {
  require season.records.entries.has(entry) and entry.mentions(colony)
  claim any start in season.records.entries { starts(start, colony) and start.day <= entry.day }

  prove fits_the_lives(season.cards, entry)

  if season.cards[colony].end() is some(end) {
    prove season.records.entries.has(end) and ends(end, colony)
    prove season.cards[colony].is_alive(end.day)
  }
}

pub proof fn start_precedes_history(season: Season, it: Entry, colony: ColonyId) {
  require season.history.has(it) and it.mentions(colony)
  claim any start in season.records.entries { starts(start, colony) and start.day <= it.day }

  if season.records.entries.has(it) {
    start_precedes_entry(season, it, colony)
  } else if it.source() is some(from) {
    takeover_is_as_recorded(season, from, it)
  }
}

proof fn takeover_is_as_recorded(season: Season, from: ColonyId, it: Entry) {
  require season.cards.get(from)?.takeover() == it
  claim it.event == :link(:merge, from) and takes_over(season.records, from, it.colony, it.day)

  if season.cards[from].end() is some(end) and season.cards[from].restocked is some(next) {
    prove season.records.entries.has(next) and restocks(season.records, next, from)
    prove season.records.entries.has(end) and ends(end, from) and end.day < next.day
    start_precedes_entry(season, end, from)

    prove has_the_stand(season.records, from, Int(it.day) - 1)
  }
}

proof fn takeover_is_found(season: Season, dead_out: ColonyId, heir: ColonyId, day: Day) {
  require takes_over(season.records, dead_out, heir, day)
  claim season.cards.get(dead_out)?.takeover()
    == Entry { colony: heir, day, event: :link(:merge, dead_out) }

  spec card = season.cards[dead_out]
  prove card.died_on() is not none
  prove card.destroyed_on() is none
  if season.records.entries.first_where(it => starts(it, heir) and it.day == day) is some(start) {
    prove restocks(season.records, start, dead_out)
    prove is_next_start(season.records, dead_out, card.restocked)
    if card.restocked is some(next) {
      prove season.records.entries.has(next) and restocks(season.records, next, dead_out)
      prove next.day == day
    }
  }
}

proof fn last_to_begin_has_the_stand(season: Season, colony: ColonyId, other: ColonyId, day: Day) {
  require colony < season.cards.size
    and season.records.stand_of(other) == season.records.stand_of(colony)
  require colony == season.records.stand_of(colony)
    or any start in season.records.entries { starts(start, colony) and start.day <= day }
  require if season.cards[colony].restocked is some(next) { day < next.day }
  require has_the_stand(season.records, other, day)
  claim other == colony

  prove is_next_start(season.records, colony, season.cards[colony].restocked)

  // Neither has been replaced by that day, so neither can be the later one.
  prove every it in season.records.entries {
    if restocks(season.records, it, other) { day < it.day }
  }
}

// A colony's handover is the one merge that takes from it, and nothing reaches the colony later.
pub proof fn handover_is_the_last_merge(season: Season, colony: ColonyId, it: Entry) {
  spec handover = season.cards.get(colony)?.handover()
  claim (handover == it) == (season.history.has(it) and it.event == :link(:merge, colony))
  claim if handover is some(merge) and season.history.has(it) and it.colony == colony {
    it.day <= merge.day
  }

  if colony < season.cards.size { prove ends_in_time(season.cards[colony]) }
  if season.records.entries.has(it) { prove fits_the_lives(season.cards, it) }
  if handover is some(merge) {
    prove season.history.has(merge) and merge.event == :link(:merge, colony)
    start_precedes_history(season, merge, colony)
  }

  if it.source() is some(from) and season.cards.get(from)?.takeover() == it {
    takeover_is_as_recorded(season, from, it)
  }
}

proof fn stand_was_used(season: Season, entry: Entry, colony: ColonyId) {
  require season.records.entries.has(entry) and entry.mentions(colony)

  spec stand = season.records.stand_of(colony)
  claim any start in season.records.entries { starts(start, stand) }

  start_precedes_entry(season, entry, colony)
  if stand != colony {
    prove any start in season.records.entries { restocks(season.records, start, stand) }
    if season.records.entries.first_where(it => ends(it, stand)) is some(end) {
      start_precedes_entry(season, end, stand)
    }
  }
}
