// Draws entries and seasons for the small outfit. They fall on a few days, so that ties are common,
// and come in no order of date.
import random { Rng }
import ./cards
import ./helpers { entry, outfit }
import ./linking { Gesture }
import ./plain
import ./records { Day, Entry, Event, LinkKind, Records, StandId }
import ./season { Season }

pub const day_count = 6

pub fn day(edit dice: Rng) -> Day { dice.below(day_count) }

pub fn any_stand(edit dice: Rng) -> StandId { dice.below(12) }

pub fn one_of<T: Copy>(edit dice: Rng, items: [T]) -> T { items[dice.below(items.size)] }

// It names stands, and a season may well refuse it.
pub fn any_entry(edit dice: Rng) -> Entry {
  event: Event = match dice.below(27) {
    0..=5 => :link(:brood, any_stand(edit dice))
    6..=9 => :link(:split, any_stand(edit dice))
    10..=12 => :link(:daughter, any_stand(edit dice))
    13..=15 => :link(:merge, any_stand(edit dice))
    16 => :foulbrood(none)
    17 => :foulbrood(day(edit dice))
    18..=20 => :found_clean
    21 => :bad_temper
    22 => :died
    23..=24 => :comb_destroyed
    else => one_of(edit dice, [Event.stocked, :died, :bought_queen, :superseded])
  }

  entry(any_stand(edit dice), day(edit dice), event)
}

// The outfit, with those of up to 8 restockings and 80 other drawn entries that it accepts.
pub fn any_season(edit dice: Rng) -> Season {
  var season = outfit()
  for _ in 0..dice.below(9) { restock(edit dice, edit season) }
  for _ in 0..dice.below(81) { offer(edit season, any_entry(edit dice)) }
  season
}

pub fn offer(edit season: Season, added: Entry) {
  season = Season(plain.changed(season.records, [], [added])) catch _ { return }
}

pub fn restock(edit dice: Rng, edit season: Season) {
  (stand, other, last): (StandId, StandId, Day) = (dice.below(8), dice.below(8), dice.below(4))
  death = entry(stand, last, :died)
  offer(edit season, one_of(edit dice, [death, death, entry(other, last, :link(:merge, stand))]))
  if dice.below(3) == 0 { offer(edit season, entry(stand, last, :comb_destroyed)) }
  start = one_of(edit dice, [Event.stocked, :link(:split, other)])
  offer(edit season, entry(stand, last + 1 + dice.below(2), start))
}

// Offers the deaths of a few hives on one day, some with their comb destroyed.
pub fn lose_hives(edit dice: Rng, edit season: Season, day: Day) {
  for _ in 0..=dice.below(8) {
    stand = any_stand(edit dice)
    offer(edit season, entry(stand, day, :died))
    if dice.below(3) == 0 { offer(edit season, entry(stand, day, :comb_destroyed)) }
  }
}

// Offers a finding that blames one of the season's lots of frames.
pub fn blame_a_lot(edit dice: Rng, edit season: Season) {
  lots = plain.with_takeovers(season.records)
    .filter(it => it.event is :link(:split | :merge | :brood, _))
  lot = plain.by_stand(season.records, dice.choice(lots) else return)
  offer(edit season, entry(lot.colony, max(lot.day, day(edit dice)), :foulbrood(lot.day)))
}

// The entries that make the blamed lots. For a takeover, that's the start of its colony.
pub fn blamed_entries(records: Records) -> List<Entry> {
  findings = records.entries.filter(it => it.event is :foulbrood(some(_)))
  findings
    .flat_map(it => plain.blamed_lots(records, it))
    .flat_map(lot => records.entries.filter(it => {
      it == lot or (not records.entries.has(lot) and cards.starts(it, lot.colony))
    }))
}

// The season's marks, with about one in four switched off.
pub fn switched_on_marks(edit dice: Rng, season: Season) -> List<Entry> {
  season.records.entries.filter(it => it.event is :foulbrood(_) | :bad_temper and dice.below(4) > 0)
}

pub fn any_gesture(edit dice: Rng, records: Records) -> Gesture {
  stands = records.colony_ids().filter(id => records.is_stand(id))
  Gesture {
    kind: one_of(edit dice, LinkKind.all),
    from: one_of(edit dice, stands),
    to: if dice.below(8) == 0 { :yard(dice.below(2)) } else { :stand(one_of(edit dice, stands)) },
    day: day(edit dice),
    by_pallet: dice.below(3) == 0,
  }
}
