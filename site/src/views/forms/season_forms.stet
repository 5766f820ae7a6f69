// The dialogs that are about a whole season.
import time
import uploads
import ../../rules/records { Calendar }
import ../../state/asking
import ../../state/book
import ../../state/editing
import ../../state/seasons
import ./frame { Frame }

// Changes this season's dates, or starts an empty one.
pub view CalendarForm(is_new: Bool) {
  var first: time.Date? = time.Date.from_day_number(book.records.calendar.first)
  var last: time.Date? = time.Date.from_day_number(book.records.calendar.last)

  fn chosen() -> Calendar? {
    Calendar.between((try @first).day_number(), (try @last).day_number())
  }

  fn submit() {
    calendar = chosen() else return
    if is_new { return seasons.start_empty(calendar) }
    if editing.set_calendar(calendar) { asking.close() }
  }

  <Frame
    title={if is_new { "Start an empty season" } else { "Season dates" }}
    accept={if is_new { "Start" } else { "Save dates" }}
    is_ready={chosen() is not none}
    on.accept={submit()}
  >
    <div class="pair">
      <label>"First day" <input type="date" required value={edit @first}/></label>
      <label>"Last day" <input type="date" required value={edit @last}/></label>
    </div>
    <p class="verdict" class.danger={chosen() is none}>
      if chosen() is none {
        "The last day has to come after the first, and within two years of it."
      } else if is_new {
        {seasons.replacing_note}
      }
    </p>
  </Frame>
}

pub view FileForm() {
  var file: File? = none
  var caption = "or drop one here"

  fn choose(offered: [File]) {
    chosen = offered.first() else return
    @caption = Files.name(chosen)
    @file = chosen
  }

  <Frame
    title="Open a season"
    accept="Open"
    is_ready={@file is not none}
    on.accept={seasons.open_file(@file else return)}
  >
    <uploads.DropZone class="empty" on.files={choose(value)}>
      <uploads.FileButton accept=".json" multiple={false} on.files={choose(value)}>
        "Choose a file"
      </uploads.FileButton>
      <p>{@caption}</p>
    </uploads.DropZone>
    <p class="verdict">{seasons.replacing_note}</p>
  </Frame>
}
