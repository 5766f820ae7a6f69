// How the page speaks of dates, places and entries.
import time
import ./cards { ends }
import ./records { Calendar, ColonyId, Day, Entry, Event, PalletId, Records, StandId }
import ./season { Season }

const months: List<Text> = [
  "Jan", "Feb", "Mar", "Apr", "May", "Jun", "Jul", "Aug", "Sep", "Oct", "Nov", "Dec",
]

pub fn month(day: Day) -> Text { months[time.Date.from_day_number(day).month - 1] }

pub fn day_and_month(day: Day) -> Text { "{time.Date.from_day_number(day).day} {month(day)}" }

pub fn year(day: Day) -> Int { time.Date.from_day_number(day).year }

pub fn full_date(day: Day) -> Text { "{day_and_month(day)} {year(day)}" }

// The year is only given in a season that's long enough to have the same date twice.
pub fn date(records: Records, day: Day) -> Text {
  if records.calendar.day_count() > 365 { full_date(day) } else { day_and_month(day) }
}

pub fn span(calendar: Calendar) -> Text {
  "{full_date(calendar.first)} to {full_date(calendar.last)}"
}

pub fn pallet(id: PalletId) -> Text { "P{id + 1}" }

pub fn hives(records: Records, stands: [StandId]) -> Text {
  if stands.size > 6 { return "{stands.size} hives" }
  tags = stands.sorted().map(stand => "{records.tag(stand)}").join(", ")
  if stands.size == 1 { "Hive {tags}" } else { "Hives {tags}" }
}

pub fn event(it: Event) -> Text {
  match it {
    :stocked => "Stocked"
    :died => "Died out"
    :bought_queen => "Bought queen"
    :superseded => "Superseded"
    :link(kind, _) => kind.label
    :foulbrood(_) => "Foulbrood"
    :bad_temper => "Bad temper"
    :found_clean => "Inspected clean"
    :comb_destroyed => "Comb destroyed"
  }
}

// What tells a colony from those that came after it on its stand. The latest needs nothing.
pub fn ending(season: Season, colony: ColonyId) -> Text {
  card = season.cards[colony]
  if card.restocked is not none and card.end() is some(end) {
    " (ended {date(season.records, end.day)})"
  } else {
    ""
  }
}

pub fn name(season: Season, colony: ColonyId) -> Text {
  "{season.records.tag(colony)}{ending(season, colony)}"
}

// The entry that ends a colony has that day already.
fn name_in(season: Season, it: Entry, colony: ColonyId) -> Text {
  if ends(it, colony) { season.records.tag(colony) } else { name(season, colony) }
}

pub fn entry(season: Season, it: Entry) -> Text {
  to = name_in(season, it, it.colony)
  match it.event {
    :stocked => "{to} stocked"
    :died => "{to} died out"
    :bought_queen => "Bought queen into {to}"
    :superseded => "{to} superseded its queen"
    :link(:split, from) => "{to} split from {name_in(season, it, from)}"
    :link(:merge, from) if season.cards[from].takeover() == it =>
      "{to} took over the comb of {name(season, from)}"
    :link(:merge, from) => "{name_in(season, it, from)} merged into {to}"
    :link(:daughter, from) => "Daughter of {name_in(season, it, from)} into {to}"
    :link(:brood, from) => "Brood from {name_in(season, it, from)} into {to}"
    :foulbrood(none) => "Foulbrood in {to}"
    :foulbrood(some(since)) => "Foulbrood in {to} (suspect since {date(season.records, since)})"
    :bad_temper => "Bad temper in {to}"
    :found_clean => "{to} inspected clean"
    :comb_destroyed => "Comb of {to} destroyed"
  }
}

pub fn dated_entry(season: Season, it: Entry) -> Text {
  "{entry(season, it)}, {date(season.records, it.day)}"
}

// Entries that were made together, such as a pallet's splits.
pub fn batch(season: Season, entries: [Entry]) -> Text {
  first = entries.first() else return "Nothing"
  dated_entry(season, first) + if entries.size > 1 { ", and {entries.size - 1} more" } else { "" }
}
