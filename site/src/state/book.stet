// The season that's open.
import storage
import ../rules/files
import ../rules/records { Records }
import ../rules/sample
import ../rules/season { Season }

live saved = storage.slot("season", sample.invented(), from_text: files.read_records)

pub var current = checked(@saved.value)
pub live records = @current.records

fn checked(book: Records) -> Season {
  Season(book) catch _ { panic("these records have been checked already") }
}
