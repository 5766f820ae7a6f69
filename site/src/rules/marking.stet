// Gives each mark that's recorded on a stand, and each entry that gets a new date, to its colony.
import ./cards { ends, starts }
import ./records { ColonyId, Day, Entry, Event, StandId }
import ./season { Season, are_entered }

pub data Marked { season: Season, marks: List<Entry> }

// A stand that couldn't have the mark alone is passed over. If that leaves nobody, the season is
// asked anyway, so that it gives the reason.
pub fn record(season: Season, stands: [StandId], event: Event, day: Day) -> Marked {
  claim if succeeds {
    are_entered(season.records.entries, result.marks, result.season.records)
  }

  claim if succeeds and event is not :stocked | :link(:split, _) {
    result.season.records.entries == season.records.entries + result.marks
  }

  // Each mark has the kind and the day that were asked for.
  claim if succeeds {
    every mark in result.marks { mark.event == event and mark.day == day }
  }

  // If any of the stands could have it alone, just those get it, once each.
  spec able = stands.filter(stand => could_have(season, stand, event, day))
  claim if succeeds and not able.is_empty() {
    result.marks.size == able.size and every at in 0..able.size {
      result.season.records.stand_of(result.marks[at].colony) == season.records.stand_of(able[at])
    }
  }

  fitting = stands.filter(stand => could_have(season, stand, event, day))
  mark_all(season, if fitting.is_empty() { stands } else { fitting[..] }, event, day)
}

fn could_have(season: Season, stand: StandId, event: Event, day: Day) -> Bool {
  _ = mark_all(season, [stand], event, day) catch _ { return false }
  true
}

fn mark_all(take season: Season, stands: [StandId], event: Event, day: Day) -> Marked {
  colonies = if event == :stocked {
    season.newcomers(stands)
  } else {
    stands.map(stand => season.colony_on(stand, day))
  }

  marks = colonies.map(colony => Entry { colony, day, event })
  season.enter(marks)
  Marked { season, marks }
}

// The entry on another day, when its stands may have other colonies.
pub fn moved(season: Season, entry: Entry, day: Day) -> Entry {
  event = match entry.event {
    :link(kind, from) => Event.link(kind, owner(season, entry, from, day))
    else => entry.event
  }

  Entry { colony: owner(season, entry, entry.colony, day), day, event }
}

// An entry that begins or ends a colony stays with it, and so changes its life.
fn owner(season: Season, entry: Entry, colony: ColonyId, day: Day) -> ColonyId {
  if starts(entry, colony) or ends(entry, colony) { colony } else { season.colony_on(colony, day) }
}
