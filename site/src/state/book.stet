// The season that's open.
import storage
import ../rules/files
import ../rules/records { Entry, Records }
import ../rules/sample
import ../rules/season { Season }

// `muted` has the marks whose traces are switched off.
pub data Focus { muted: List<Entry> = [] }

live saved = storage.slot("season", sample.invented(), from_text: files.read_records)

pub var current = checked(@saved.value)
pub var focus = Focus {}
pub live records = @current.records

fn checked(book: Records) -> Season {
  Season(book) catch _ { panic("these records have been checked already") }
}

pub fn toggle_trace(mark: Entry) {
  if @focus.muted.has(mark) {
    @focus.muted.retain(it => it != mark)
  } else {
    @focus.muted.push(mark)
  }
}
