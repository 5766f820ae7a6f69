// An edit is tried on a copy of the season, so one that's refused leaves nothing behind but its
// reason. One that's accepted is a Draft until it's saved.
import ./linking { Gesture }
import ./marking
import ./records { ColonyId, Day, Entry, Event, StandId }
import ./season { Season }
import ./words

pub data Draft {
  season: Season,
  summary: Text,  // What was asked for, such as "P1 moved to Ridge".
  // The entries that were asked for. Each of `removed` became the one at its position in `added`,
  // or else was deleted.
  removed: List<Entry> = [],
  added: List<Entry> = [],
  left_out: List<ColonyId> = [],  // The hives on two pallets that found no partner.
}

pub fn of_gesture(season: Season, gesture: Gesture) -> Draft {
  linked = linking.apply(season, gesture)
  Draft {
    summary: words.batch(linked.season, linked.links),
    left_out: linking.left_out(season, gesture, linked.links),
    added: linked.links,
    season: linked.season,
  }
}

pub fn of_marks(season: Season, stands: [StandId], event: Event, day: Day) -> Draft {
  marked = marking.record(season, stands, event, day)
  Draft {
    summary: words.batch(marked.season, marked.marks),
    added: marked.marks,
    season: marked.season,
  }
}

pub fn of_amendment(take season: Season, removed: [Entry], added: [Entry]) -> Draft {
  summary = "Change to {words.batch(season, added)}"
  season.revise(removed, added)
  Draft { season, summary, removed, added }
}

pub fn of_deletion(take season: Season, removed: [Entry]) -> Draft {
  summary = "Deletion of {words.batch(season, removed)}"
  season.revise(removed)
  Draft { season, summary, removed }
}
