// What's selected, and the days on which new entries and ticks are recorded.
import time
import ../rules/records { ColonyId, Day, Entry, StandId }
import ./book

type Selection = nothing | stands(List<StandId>) | entries(List<Entry>)

var chosen = Selection.nothing
var chosen_day: Day? = none

// What's been typed in "Day to record" and "Inspected on". Each is kept as text, since a field that
// holds a Date doesn't report one that's half typed, and a mark would then take the day it had.
var typed_record_date: Text? = none
var typed_inspection_date: Text? = none

// The day that says which of a stand's colonies is meant. Without one, it's the latest.
var colony_day: Day? = none

// Undo can take away what was chosen, so these two have only what's still in the season.
pub live stands: List<StandId> = match @chosen {
  :stands(ids) => ids.filter(id => book.records.is_stand(id))
  else => []
}

pub live entries: List<Entry> = match @chosen {
  :entries(picked) => picked.filter(entry => book.records.entries.has(entry))
  else => []
}

pub live colony: ColonyId? = if @stands is [stand] {
  book.current.colony_on(stand, @colony_day else book.records.calendar.last)
} else {
  none
}

// The selected stands, or the colonies that the selected entries are about.
pub live involved = @stands + @entries.map(it => it.colony) + @entries.filter_map(it => it.source())

pub live last_recorded: Day =
  book.records.entries.map(entry => entry.day).max() else book.records.calendar.first

// The last whole day that was chosen. A mark goes by `day_to_record`, which is the one on show.
pub live day = @chosen_day else @last_recorded

pub live record_date = @typed_record_date else "{time.Date.from_day_number(@day)}"
pub live day_to_record = time.Date.parse(@record_date)?.day_number()

pub live shown_day = if @day_to_record is some(it)
    and not @stands.is_empty()
    and book.records.calendar.has(it) {
  some(it)
} else {
  none
}

pub live inspection_date = @typed_inspection_date else "{time.Date.from_day_number(@last_recorded)}"
pub live inspected_on = time.Date.parse(@inspection_date)?.day_number()

pub fn set_day(picked: Day?) {
  @chosen_day = picked
  @colony_day = picked
  @typed_record_date = none
}

pub fn set_record_date(typed: Str) {
  if time.Date.parse(typed) is some(date) { set_day(date.day_number()) }
  @typed_record_date = typed
}

pub fn set_inspection_date(typed: Str) { @typed_inspection_date = typed }

pub fn forget_days() {
  @chosen_day = none
  @typed_record_date = none
  @typed_inspection_date = none
}

pub fn clear() { @chosen = :nothing }

pub fn pick_entries(picked: [Entry]) { @chosen = :entries(picked) }

// With `adds`, the stands join the selection, or leave it if they're all in it already.
pub fn pick_stands(picked: [StandId], adds: Bool = false, as_of: Day? = none) {
  @colony_day = as_of
  kept = @stands.filter(id => adds and not picked.has(id))
  is_leaving = adds and picked.all(id => @stands.has(id))
  @chosen = :stands(if is_leaving { kept } else { kept + picked })
}
