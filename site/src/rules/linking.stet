// Turns one gesture, from a hive or a whole pallet, into the links that it means.
import ./cards { starts }
import ./records { ColonyId, Day, Entry, LinkKind, StandId, YardId }
import ./refusals
import ./season { Refusal, Season, is_good_link, was_alive }
import ./words

pub type Target = stand(StandId) | yard(YardId)

pub data Gesture { kind: LinkKind, from: StandId, to: Target, day: Day, by_pallet: Bool = false }

pub data Linked { season: Season, links: List<Entry> }

// Whether a gesture that points at one colony means this one.
spec fn is_meant(
  season: Season,
  colony: ColonyId,
  pointed_at: ColonyId,
  day: Day,
  by_pallet: Bool,
) -> Bool {
  hives = season.records.colonies
  is_mate = hives.get(colony) is some(hive) and hives.get(pointed_at)?.pallet == hive.pallet
  (colony == pointed_at or (by_pallet and is_mate))
    and was_alive(season.records.entries, colony, day)
}

spec fn is_empty_stand(season: Season, stand: ColonyId) -> Bool {
  not any entry in season.records.entries { starts(entry, stand) }
}

spec fn Gesture.asks_for(self, season: Season, link: Entry) -> Bool {
  :link(kind, from) = link.event else return false
  is_taker = if kind == :split {
    is_empty_stand(season, link.colony)
  } else {
    @to is :stand(to) and is_meant(season, link.colony, to, @day, @by_pallet)
  }

  kind == @kind
    and link.day == @day
    and is_taker
    and is_meant(season, from, @from, @day, @by_pallet and kind != :daughter)
}

spec fn Gesture.draws(self, link: Entry) -> Bool {
  not @by_pallet
    and @to == :stand(link.colony)
    and link.day == @day
    and link.event == :link(@kind, @from)
}

// Returns the season as it would be after the gesture, or fails with the reason that it's refused.
pub fn apply(take season: Season, gesture: Gesture) -> Linked {
  claim if succeeds {
    result.season.records.entries == (old season.records.entries) + result.links
  }

  claim if succeeds {
    result.links.size == 1 or (gesture.by_pallet and result.links.size > 1)
  }

  claim if succeeds {
    every link in result.links { gesture.asks_for(old season, link) }
  }

  // A good split, merge or loan of brood between two hives is always made, just as it was drawn.
  claim every link: Entry {
    if gesture.draws(link) and is_good_link(old season.records, link) {
      succeeds and result.links == [link]
    }
  }

  claim if not old season.records.calendar.has(gesture.day) { fails :outside_calendar }

  if not season.records.calendar.has(gesture.day) { fail Refusal.outside_calendar }

  // A whole pallet is requeened from one breeder.
  givers =
    taking_part(season, gesture.from, gesture.day, gesture.by_pallet and gesture.kind != :daughter)
  var takers = match (gesture.kind, gesture.to) {
    (:split, _) => make_room(edit season, gesture, givers.size)
    (_, :stand(to)) => taking_part(season, to, gesture.day, gesture.by_pallet)
    (_, :yard(_)) => fail Refusal.needs_a_colony
  }

  // The breeder keeps her place, if hers is the pallet that's requeened.
  if gesture.kind == :daughter and takers.size > 1 { takers.retain(it => it != gesture.from) }

  count = if gesture.kind == :daughter { takers.size } else { min(givers.size, takers.size) }
  links = List.filled_by(count, at => Entry {
    colony: takers[at],
    day: gesture.day,
    event: :link(gesture.kind, givers[at % givers.size]),
  })

  season.revise(added: links)
  Linked { season, links }
}

// The living hives on either pallet that a merge or a loan of brood finds no partner for.
pub fn left_out(season: Season, gesture: Gesture, links: [Entry]) -> List<ColonyId> {
  claim every hive: ColonyId {
    result.has(hive)
      == (gesture.kind is :merge | :brood
        and gesture.by_pallet
        and gesture.to is :stand(other)
        and (is_meant(season, hive, gesture.from, gesture.day, true)
          or is_meant(season, hive, other, gesture.day, true))
        and not any link in links { link.colony == hive or link.source() == hive })
  }

  if not gesture.by_pallet or gesture.kind is :split | :daughter { return [] }
  :stand(to) = gesture.to else return []
  living = living_mates(season, gesture.from, gesture.day) + living_mates(season, to, gesture.day)
  living.filter(hive => not links.any(link => link.mentions(hive)))
}

fn living_mates(season: Season, colony: ColonyId, day: Day) -> List<ColonyId> {
  claim every hive: ColonyId {
    result.has(hive) == is_meant(season, hive, colony, day, true)
  }

  prove every hive in 0..season.cards.size {
    season.cards[hive].is_alive(day) == was_alive(season.records.entries, hive, day)
  }

  season.records.pallet_mates(colony).filter(it => season.cards[it].is_alive(day))
}

// The links that a gesture would make, or else none and the reason.
pub data Preview { links: List<Entry>, caption: Text }

pub fn Preview.is_refused(self) -> Bool { @links.is_empty() }

pub fn preview(season: Season, gesture: Gesture) -> Preview {
  linked = apply(season, gesture) catch refusal {
    return Preview { links: [], caption: refusals.explain(season, refusal) }
  }

  book = linked.season.records
  note = if book.pallets.size > season.records.pallets.size { ", on a new pallet" } else { "" }
  remark = words.left_out(book, left_out(season, gesture, linked.links))
  Preview { caption: words.batch(book, linked.links) + note + remark, links: linked.links }
}

// The colony, or those on its pallet that are alive that day. It's never empty.
fn taking_part(season: Season, colony: ColonyId, day: Day, by_pallet: Bool) -> List<ColonyId> {
  claim if succeeds {
    every it in result { is_meant(season, it, colony, day, by_pallet) }
  }

  claim if succeeds {
    if by_pallet { result.size > 0 } else { result == [colony] }
  }

  claim if succeeds and result.size > 1 { result[0] < result[1] }
  claim if was_alive(season.records.entries, colony, day) and not by_pallet { succeeds }

  asked: List<ColonyId> = if by_pallet { season.records.pallet_mates(colony) } else { [colony] }
  alive = asked.filter(it => season.cards[it].is_alive(day))
  if alive.is_empty() { fail Refusal.not_alive(colony, day, none) }
  alive
}

// Finds empty stands for some splits, as near as it can to where they were dropped. They stay
// together on one pallet, which is a new one if the yard has no room.
fn make_room(edit season: Season, gesture: Gesture, count: Size) -> List<ColonyId> {
  claim if succeeds {
    result.size == count and season.records.entries == old season.records.entries
  }

  claim if succeeds {
    every stand in result { is_empty_stand(season, stand) }
  }

  claim if count == 1 and gesture.to is :stand(to) and is_empty_stand(old season, to) {
    succeeds and result == [to] and identical(season, old season)
  }

  (yard, nearest) = match gesture.to {
    :stand(to) =>
      (season.records.yard_of(to), [to] + season.records.pallet_mates(to).filter(it => it != to))
    :yard(to) => (to, List<ColonyId>())
  }

  for stands in [nearest]
      + season.records.pallets_in(yard).map(it => season.records.stands_on(it)) {
    empty = stands.filter(stand => season.cards[stand].start() is none)
    if empty.size >= count { return empty[..count].sorted() }
  }

  var book = copy season.records
  added = book.add_pallet(yard, book.pallet_mates(gesture.from).size)
  season = Season(book)
  added[..count]
}
