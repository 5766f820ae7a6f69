// A season as text, for the browser's storage and for files.
import json
import ./records { Records }
import ./season { Season }

// Returns none unless the text has a season that keeps every rule.
pub fn read_records(text: Str) -> Records? {
  checked = Season(try json.try_decode<Records>(text)) catch _ { return none }
  checked.records
}
