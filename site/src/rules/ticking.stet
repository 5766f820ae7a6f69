// Ticking a hive off the inspection list.
import ./inspection { Visit }
import ./records { Day, Entry, Records }
import ./words

pub type Tick = recorded(Entry) | refused(why: Text)

// `shown` is the list's date, which is none if that's blank.
pub fn tick(records: Records, visit: Visit, shown: Day?) -> Tick {
  claim (result is :recorded(_))
    == (shown is some(on)
      and records.calendar.first <= on <= records.calendar.last
      and visit.due <= on)
  claim if result is :recorded(it) {
    shown == it.day and it.colony == visit.colony and it.event == :found_clean
  }

  day = shown else return :refused("Give the day of the inspection in “Inspected on”.")
  if not records.calendar.has(day) {
    return :refused("This season runs from {words.span(records.calendar)}.")
  }

  if day < visit.due { return :refused(why_too_soon(records, visit)) }
  :recorded(Entry { colony: visit.colony, day, event: :found_clean })
}

fn why_too_soon(records: Records, visit: Visit) -> Text {
  tag = records.tag(visit.colony)
  if records.calendar.has(visit.due) {
    return "An inspection of {tag} only counts from {words.date(records, visit.due)}."
  }

  // There's no date for the day after the year 9999 ends.
  named = Day.of(visit.due).map(day => " That would be {words.full_date(day)}.") else ""
  "This season ends before an inspection of {tag} would count.{named}"
}
