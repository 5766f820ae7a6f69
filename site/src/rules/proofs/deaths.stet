// What a beekeeper relies on when a restocking moves a death.
part of season

// Whether one of the added entries begins a colony on this entry's stand, on its very day.
spec fn is_restocked(records: Records, added: [Entry], entry: Entry) -> Bool {
  any start in added {
    starts(start, start.colony)
      and start.day == entry.day
      and records.stand_of(start.colony) == records.stand_of(entry.colony)
  }
}

// Whether it's a death after the colony's first day, or comb that was destroyed on the day of one.
spec fn is_of_a_death(entries: [Entry], entry: Entry) -> Bool {
  entry.event is :died | :comb_destroyed
    and entries.has(Entry { ..entry, event: :died })
    and any start in entries { starts(start, entry.colony) and start.day < entry.day }
}

spec fn is_a_day_before(earlier: Entry, entry: Entry) -> Bool {
  earlier.colony == entry.colony and earlier.event == entry.event and earlier.day + 1 == entry.day
}

spec fn has_to_move(before: [Entry], added: [Entry], after: Records, entry: Entry) -> Bool {
  is_of_a_death(before, entry) and is_restocked(after, added, entry)
}

// Whether `after` has just the added entries and the old ones, where each that has to move is a day
// earlier, and every other is as it was.
pub spec fn are_entered(before: [Entry], added: [Entry], after: Records) -> Bool {
  opaque
  is_plain = not any it in before { has_to_move(before, added, after, it) }
  after.entries.size == before.size + added.size
    and (if is_plain { after.entries == before + added })
    and every it: Entry {
      after.entries.has(it)
        == (added.has(it)
          or (before.has(it) and not has_to_move(before, added, after, it))
          or any was in before {
            has_to_move(before, added, after, was) and is_a_day_before(it, was)
          })
    }
}

// No entry is ever lost. One that's no longer on its day is a death or destroyed comb that's now on
// the day before, and its stand has a new colony on the day that it left.
pub proof fn nothing_is_lost(before: [Entry], added: [Entry], after: Records, entry: Entry) {
  require are_entered(before, added, after) and before.has(entry) and not after.entries.has(entry)
  claim entry.event is :died | :comb_destroyed
  claim any it in after.entries { is_a_day_before(it, entry) }
  claim any start in after.entries {
    starts(start, start.colony)
      and start.day == entry.day
      and after.stand_of(start.colony) == after.stand_of(entry.colony)
  }

  prove after.entries.has(Entry { ..entry, day: entry.day - 1 })
}

proof fn just_a_death_makes_way(season: Season, entry: Entry) {
  require season.records.entries.has(entry)
  claim entry.colony < season.cards.size
  claim season.cards[entry.colony].makes_way(entry, entry.day)
    == is_of_a_death(season.records.entries, entry)

  spec card = season.cards[entry.colony]
  prove (card.died_on() == entry.day) == season.records.entries.has(Entry { ..entry, event: :died })
  prove (card.start() is some(start) and start.day < entry.day)
    == any start in season.records.entries { starts(start, entry.colony) and start.day < entry.day }
}

// A good split goes onto a stand that was never used, so there's no death to move.
proof fn good_link_restocks_nothing(season: Season, link: Entry, entry: Entry) {
  require is_good_link(season.records, link) and season.records.entries.has(entry)
  claim not is_restocked(season.records, [link], entry)

  stand_was_used(season, entry, entry.colony)
}

proof fn moves_are_entered(
  before: Records,
  added: [Entry],
  moving: [Entry],
  moved: [Entry],
  after: Records,
) {
  require after.colonies == before.colonies
    and after.entries.size == before.entries.size + added.size
  require after.entries == before.entries.filter(it => not moving.has(it)) + moved + added
  require every it: Entry {
    moving.has(it) == (before.entries.has(it) and has_to_move(before.entries, added, before, it))
  }

  require moved.size == moving.size
    and every at in 0..moving.size { is_a_day_before(moved[at], moving[at]) }
  claim are_entered(before.entries, added, after)

  prove if not (any it in before.entries { has_to_move(before.entries, added, before, it) }) {
    moving.is_empty()
  }

  prove if moving.is_empty() { after.entries == before.entries + added }
  prove every it: Entry {
    is_restocked(after, added, it) == is_restocked(before, added, it)
  }

  prove every it: Entry {
    moved.has(it) == any was in moving { is_a_day_before(it, was) }
  }

  prove every it: Entry {
    after.entries.has(it)
      == (added.has(it) or moved.has(it) or (before.entries.has(it) and not moving.has(it)))
  }
}
