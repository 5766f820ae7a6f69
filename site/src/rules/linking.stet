// Turns one gesture, from a hive or a whole pallet, into the links that it means.
import ./cards { starts }
import ./records { ColonyId, Day, Entry, LinkKind, StandId, YardId }
import ./season { Refusal, Season, are_entered, is_good_link, was_alive }

pub type Target = stand(StandId) | yard(YardId)

pub data Gesture { kind: LinkKind, from: StandId, to: Target, day: Day, by_pallet: Bool = false }

pub data Linked { season: Season, links: List<Entry> }

// Whether a gesture that points at one stand means this colony.
spec fn is_meant(
  season: Season,
  colony: ColonyId,
  pointed_at: StandId,
  day: Day,
  by_pallet: Bool,
) -> Bool {
  hives = season.records.colonies
  is_mate = hives.get(colony) is some(hive) and hives.get(pointed_at)?.pallet == hive.pallet
  (season.records.stand_of(colony) == season.records.stand_of(pointed_at)
      or (by_pallet and is_mate))
    and was_alive(season.records.entries, colony, day)
}

spec fn is_unborn(season: Season, colony: ColonyId) -> Bool {
  not any entry in season.records.entries { starts(entry, colony) }
}

// Whether the stand was never used, or else is the one or on the pallet that was pointed at.
spec fn Gesture.may_fill(self, season: Season, stand: StandId) -> Bool {
  hives = season.records.colonies
  is_unborn(season, stand)
    or (@to is :stand(to)
      and (stand == to or (@by_pallet and hives.get(stand)?.pallet == hives.get(to)?.pallet)))
}

spec fn Gesture.asks_for(self, season: Season, link: Entry) -> Bool {
  :link(kind, from) = link.event else return false
  is_taker = if kind == :split {
    is_unborn(season, link.colony)
  } else {
    @to is :stand(to) and is_meant(season, link.colony, to, @day, @by_pallet)
  }

  kind == @kind
    and link.day == @day
    and is_taker
    and is_meant(season, from, @from, @day, @by_pallet and kind != :daughter)
}

spec fn Gesture.draws(self, season: Season, link: Entry) -> Bool {
  not @by_pallet
    and @to == :stand(season.records.stand_of(link.colony))
    and link.day == @day
    and link.event is :link(kind, from)
    and kind == @kind
    and season.records.stand_of(from) == @from
}

// Returns the season as it would be after the gesture, or fails with the reason that it's refused.
pub fn apply(take season: Season, gesture: Gesture) -> Linked {
  claim if succeeds {
    are_entered(old season.records.entries, result.links, result.season.records)
  }

  claim if succeeds and gesture.kind != :split {
    result.season.records.entries == (old season.records.entries) + result.links
  }

  claim if succeeds {
    result.links.size == 1 or (gesture.by_pallet and result.links.size > 1)
  }

  claim if succeeds {
    every link in result.links { gesture.asks_for(old season, link) }
  }

  claim if succeeds and gesture.kind == :split {
    every link in result.links {
      gesture.may_fill(old season, result.season.records.stand_of(link.colony))
    }
  }

  // A good split, merge or loan of brood between two hives is always made, just as it was drawn.
  claim every link: Entry {
    if gesture.draws(old season, link) and is_good_link(old season.records, link) {
      succeeds and result.links == [link]
    }
  }

  claim if not old season.records.calendar.has(gesture.day) { fails :outside_calendar }

  if not season.records.calendar.has(gesture.day) { fail Refusal.outside_calendar }

  // A whole pallet is requeened from one breeder.
  givers =
    taking_part(season, gesture.from, gesture.day, gesture.by_pallet and gesture.kind != :daughter)
  var takers = match (gesture.kind, gesture.to) {
    (:split, _) => {
      stands = make_room(edit season, gesture, givers)
      season.newcomers(stands)
    }
    (_, :stand(to)) => taking_part(season, to, gesture.day, gesture.by_pallet)
    (_, :yard(_)) => fail Refusal.needs_a_colony
  }

  // The breeder keeps her place, if hers is the pallet that's requeened.
  if gesture.kind == :daughter and takers.size > 1 { takers.retain(it => it != givers[0]) }

  count = if gesture.kind == :daughter { takers.size } else { min(givers.size, takers.size) }
  links = List.filled_by(count, at => Entry {
    colony: takers[at],
    day: gesture.day,
    event: :link(gesture.kind, givers[at % givers.size]),
  })

  season.enter(links)
  Linked { season, links }
}

// The living hives on either pallet that a merge or a loan of brood finds no partner for.
pub fn left_out(season: Season, gesture: Gesture, links: [Entry]) -> List<ColonyId> {
  claim every hive: ColonyId {
    result.has(hive)
      == (gesture.kind is :merge | :brood
        and gesture.by_pallet
        and gesture.to is :stand(other)
        and (is_meant(season, hive, gesture.from, gesture.day, true)
          or is_meant(season, hive, other, gesture.day, true))
        and not any link in links { link.colony == hive or link.source() == hive })
  }

  if not gesture.by_pallet or gesture.kind is :split | :daughter { return [] }
  :stand(to) = gesture.to else return []
  living = living_mates(season, gesture.from, gesture.day) + living_mates(season, to, gesture.day)
  living.filter(hive => not links.any(link => link.mentions(hive)))
}

fn living_mates(season: Season, stand: StandId, day: Day) -> List<ColonyId> {
  claim every hive: ColonyId { result.has(hive) == is_meant(season, hive, stand, day, true) }
  claim if result.size > 1 { result[0] != result[1] }

  mates = season.records.pallet_mates(stand)
  present = mates.map(it => season.colony_on(it, day))
  prove every hive: ColonyId {
    if is_meant(season, hive, stand, day, true) { mates.has(season.records.stand_of(hive)) }
  }

  prove every hive in 0..season.cards.size {
    season.cards[hive].is_alive(day) == was_alive(season.records.entries, hive, day)
  }

  prove every at in 0..mates.size { season.records.stand_of(present[at]) == mates[at] }
  prove every later in 0..present.size {
    every earlier in 0..later { present[earlier] != present[later] }
  }

  prove every hive: ColonyId {
    if is_meant(season, hive, stand, day, true) { present.has(hive) }
  }

  present.filter(it => season.cards[it].is_alive(day))
}

// The colonies that are alive that day on the stand, or on its pallet. It's never empty.
fn taking_part(season: Season, stand: StandId, day: Day, by_pallet: Bool) -> List<ColonyId> {
  claim if succeeds {
    every it in result { is_meant(season, it, stand, day, by_pallet) }
  }

  claim if succeeds {
    if by_pallet { result.size > 0 } else { result.size == 1 }
  }

  claim if succeeds and result.size > 1 { result[0] != result[1] }
  claim every colony: ColonyId {
    if is_meant(season, colony, stand, day, false) and not by_pallet {
      succeeds and result == [colony]
    }
  }

  colony = season.colony_on(stand, day)
  alive = if by_pallet {
    living_mates(season, stand, day)
  } else {
    [colony].filter(it => season.cards[it].is_alive(day))
  }

  if alive.is_empty() { fail Refusal.not_alive(colony, day, none) }
  alive
}

// Finds empty stands for some splits, as near as it can to where they were dropped. They stay
// together on one pallet, which is a new one if the yard has no room.
fn make_room(edit season: Season, gesture: Gesture, givers: [ColonyId]) -> List<StandId> {
  require gesture.by_pallet or givers.size == 1

  claim if succeeds {
    result.size == givers.size and season.records.entries == old season.records.entries
  }

  claim if succeeds {
    every stand in result { gesture.may_fill(old season, stand) }
  }

  claim if givers.size == 1
      and not gesture.by_pallet
      and gesture.to is :stand(to)
      and (old season).records.is_stand(to)
      and is_unborn(old season, to) {
    succeeds and result == [to] and identical(season, old season)
  }

  (yard, nearest) = match gesture.to {
    :stand(to) =>
      (season.records.yard_of(to), [to] + season.records.pallet_mates(to).filter(it => it != to))
    :yard(to) => (to, List<StandId>())
  }

  count = givers.size
  giving = givers.map(giver => season.records.stand_of(giver))
  for stands in [nearest]
      + season.records.pallets_in(yard).map(it => season.records.stands_on(it)) {
    empty = stands.filter(stand => gesture.can_land_on(season, stand, giving))
    if empty.size >= count { return empty[..count].sorted() }
  }

  var records = copy season.records
  added = records.add_pallet(yard, records.pallet_mates(gesture.from).size)
  season = Season(records)
  added[..count]
}

// Only the stand or the pallet that a split is dropped on is restocked, and never a giver's own
// stand, though the giver died that day.
fn Gesture.can_land_on(self, season: Season, stand: StandId, giving: [StandId]) -> Bool {
  hives = season.records.colonies
  is_dropped_on =
    @to is :stand(to) and (stand == to or (@by_pallet and hives[stand].pallet == hives[to].pallet))
  if not is_dropped_on or giving.has(stand) { return not season.was_used(stand) }
  match season.vacancy(stand, @day) {
    :never_used | :free => true
    // One split was meant for this very stand, so it's refused there, with the reason. A pallet's
    // splits have other stands to go to.
    :obstructed => not @by_pallet
    :taken => false
  }
}
