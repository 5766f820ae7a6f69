// What part of the season is on show. None of this is saved or undone.
import ../drawing/layout { Scale }
import ./book

// Any narrower, and a pointer couldn't pick out one day.
const least_day_width = 3.0

var room = 800.0

pub live scale = Scale {
  calendar: book.records.calendar,
  width: max(@room, least_day_width * F64(book.records.calendar.day_count())).floor(),
}

pub live placed = layout.arrange(book.records, Set(), none)

pub fn fit_to(width: F64) { @room = width }
