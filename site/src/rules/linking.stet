// Turns one gesture, from a hive or a whole pallet, into the links that it means.
import ./records { ColonyId, Day, Entry, LinkKind, YardId }
import ./refusals
import ./season { Refusal, Season }
import ./words

pub type Target = colony(ColonyId) | yard(YardId)

pub data Gesture { kind: LinkKind, from: ColonyId, to: Target, day: Day, by_pallet: Bool = false }

pub data Linked { season: Season, links: List<Entry> }

// Returns the season as it would be after the gesture, or fails with the reason that it's refused.
pub fn apply(take season: Season, gesture: Gesture) -> Linked {
  // A whole pallet is requeened from one breeder.
  givers =
    taking_part(season, gesture.from, gesture.day, gesture.by_pallet and gesture.kind != :daughter)
  var takers = match (gesture.kind, gesture.to) {
    (:split, _) => make_room(edit season, gesture, givers.size)
    (_, :colony(to)) => taking_part(season, to, gesture.day, gesture.by_pallet)
    (_, :yard(_)) => fail Refusal.needs_a_colony
  }

  // The breeder keeps her place, if hers is the pallet that's requeened.
  if gesture.kind == :daughter and takers.size > 1 { takers.retain(it => it != gesture.from) }

  count = if gesture.kind == :daughter { takers.size } else { min(givers.size, takers.size) }
  links = List.filled_by(count, at => Entry {
    colony: takers[at],
    day: gesture.day,
    event: :link(gesture.kind, givers[at % givers.size]),
  })

  season.revise(added: links)
  Linked { season, links }
}

// The links that a gesture would make, or else none and the reason.
pub data Preview { links: List<Entry>, caption: Text }

pub fn Preview.is_refused(self) -> Bool { @links.is_empty() }

pub fn preview(season: Season, gesture: Gesture) -> Preview {
  linked = apply(season, gesture) catch refusal {
    return Preview { links: [], caption: refusals.explain(season, refusal) }
  }

  book = linked.season.records
  note = if book.pallets.size > season.records.pallets.size { ", on a new pallet" } else { "" }
  Preview { caption: words.batch(book, linked.links) + note, links: linked.links }
}

// The colony, or those on its pallet that are alive that day. It's never empty.
fn taking_part(season: Season, colony: ColonyId, day: Day, by_pallet: Bool) -> List<ColonyId> {
  asked: List<ColonyId> = if by_pallet { season.records.pallet_mates(colony) } else { [colony] }
  alive = asked.filter(it => season.cards[it].is_alive(day))
  if alive.is_empty() { fail Refusal.not_alive(colony, day) }
  alive
}

// Finds empty stands for some splits, as near as it can to where they were dropped. They stay
// together on one pallet, which is a new one if the yard has no room.
fn make_room(edit season: Season, gesture: Gesture, count: Size) -> List<ColonyId> {
  (yard, nearest) = match gesture.to {
    :colony(to) =>
      (season.records.yard_of(to), [to] + season.records.pallet_mates(to).filter(it => it != to))
    :yard(to) => (to, List<ColonyId>())
  }

  for stands in [nearest]
      + season.records.pallets_in(yard).map(it => season.records.stands_on(it)) {
    empty = stands.filter(stand => season.cards[stand].start() is none)
    if empty.size >= count { return empty[..count].sorted() }
  }

  var book = copy season.records
  added = book.add_pallet(yard, book.pallet_mates(gesture.from).size)
  season = Season(book)
  added[..count]
}
