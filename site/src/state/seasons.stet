// Opening, starting and downloading whole seasons. Replacing one can be undone like any change.
import browser
import json
import widgets/dialog
import widgets/toasts
import ../rules/checklist
import ../rules/files
import ../rules/records { Calendar, Records }
import ../rules/sample
import ../rules/words
import ./asking
import ./book
import ./days
import ./tracing
import ./viewing

pub const replacing_note =
  "This takes the place of the season that's open. To keep that, download it first."

fn replace_with(other: Records, description: Str) {
  book.commit(book.checked(other), description)
  viewing.start_over()
  days.forget()
  asking.close()
  toasts.show("{description}. Undo brings back what was here before.")
}

pub fn start_empty(calendar: Calendar) {
  replace_with(Records { calendar }, "Started an empty season")
}

pub action load_invented() {
  skip if running

  if await dialog.confirm("Load the invented season?", detail: replacing_note, accept: "Load") {
    replace_with(sample.invented(), "Loaded the invented season")
  }
}

pub action open_file(file: File) {
  queue if running

  text = await Files.read_text(file) else ""
  if files.read_records(text) is some(opened) {
    replace_with(opened, "Opened a file")
  } else {
    toasts.show("That file isn't a season, or it breaks one of the rules.", kind: :error)
  }
}

pub fn download() {
  name = "season-{words.year(book.records.calendar.first)}.json"
  Files.download(File([json.encode(book.records)], name))
}

pub fn download_list() {
  Files.download(File([checklist.spreadsheet(tracing.stops)], "inspection-list.csv"))
}
