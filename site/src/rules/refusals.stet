// Says why a change was refused.
import ./records { ColonyId, Day, Entry }
import ./season { Refusal, Season }
import ./words

// `season` is the one that refused the change, and so doesn't have it.
pub fn explain(season: Season, refusal: Refusal) -> Text {
  records = season.records
  match refusal {
    :not_alive(colony, day, needed_for) => why_not_alive(season, colony, day, needed_for)
    :two_colonies(colony, day) =>
      "That would put two colonies on {records.tag(colony)} on {words.date(records, day)}."
    :changes_hands(colony, entry) => "This would pass to another colony on {records.tag(colony)}: {words.dated_entry(season, entry)}."
    :own_ancestor => "That would make a queen her own ancestor."
    :requeened_twice(colony, day) =>
      "{records.tag(colony)} already gets a new queen on {words.date(records, day)}."
    :links_to_itself(colony) => "{records.tag(colony)} can't give comb to itself."
    :requeens_itself(colony) =>
      "{records.tag(colony)} can't give a daughter to itself. Record that as Superseded."
    :starts_twice(colony) => "The colony on {records.tag(colony)} has already begun."
    :ends_twice(colony) => "{records.tag(colony)} already ends: {last_entry(season, colony)}."
    :entered_twice(entry) => "That's already recorded: {words.dated_entry(season, entry)}."
    :not_a_dead_out(colony, day) => "Only a dead-out's comb can be destroyed, and {records.tag(colony)} wouldn't be one on {words.date(records, day)}."
    :comb_is_gone(_, later) if later.event == :comb_destroyed =>
      "The comb of {records.tag(later.colony)} can only be destroyed once."
    :comb_is_gone(day, later) => "This would come after the comb was destroyed on {words.date(records, day)}: {words.dated_entry(season, later)}."
    :suspect_after_found => "Comb can't become suspect after the foulbrood was found."
    :outside_calendar => "This season runs from {words.span(records.calendar)}."
    :needs_a_colony => "Only a split can go to a yard. Drop this on a colony."
    :bad_name(name) if name.is_blank() => "A name can't be blank."
    :bad_name(name) => "The name {name} is already in use."
    :unknown_place => "That hive or yard isn't in this season."
  }
}

fn why_not_alive(season: Season, colony: ColonyId, day: Day, needed_for: Entry?) -> Text {
  card = season.cards[colony]
  (tag, date) = (season.records.tag(colony), words.date(season.records, day))
  start = card.start() else return "{tag} wasn't alive on {date}: it's an empty stand."

  // It's alive now, so the change would have cut its life short of something that's recorded.
  if card.is_alive(day) and needed_for is some(entry) {
    return "{tag} has to be alive for this: {words.dated_entry(season, entry)}."
  }

  cause = if day < start.day {
    "it began on {words.date(season.records, start.day)}"
  } else {
    last_entry(season, colony)
  }

  "{tag} wasn't alive on {date}: {cause}."
}

fn last_entry(season: Season, colony: ColonyId) -> Text {
  end = season.cards[colony].end() else return "it has gone"
  how = if end.event == :died {
    "died out"
  } else {
    "was merged into {season.records.tag(end.colony)}"
  }

  "it {how} on {words.date(season.records, end.day)}"
}
