// The page's two standing dates: "Day to record" for marks, and "Inspected on" for ticks.
import ../rules/records { Day }
import ./book
import ./date_field { DateField }
import ./selecting

var record_field = DateField()
var inspection_field = DateField()

// Each field has this day until it's set.
live latest_entry: Day =
  book.records.entries.map(entry => entry.day).max() else book.records.calendar.first

// A mark or a tick is saved on the day that its field reads, or not at all.
pub live to_record = @record_field.read(until_set: @latest_entry)
pub live inspected_on = @inspection_field.read(until_set: @latest_entry)

// Ancestry and "Add a link" always need a day, so they go by the last that "Day to record" had.
pub live last_whole = @record_field.last_whole_day else @latest_entry

// The calendar flags the day to record while there are hives to mark.
pub live flagged = if @to_record.day is some(day)
    and not selecting.stands.is_empty()
    and book.records.calendar.has(day) {
  some(day)
} else {
  none
}

pub fn set_to_record(day: Day?) { @record_field = DateField(day) }

pub fn type_to_record(text: Str) {
  if @record_field.type_in(text) is some(day) { selecting.look_at(day) }
}

pub fn type_inspected_on(text: Str) { _ = @inspection_field.type_in(text) }

pub fn forget() {
  @record_field = DateField()
  @inspection_field = DateField()
}
