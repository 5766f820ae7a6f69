// The edits that a person can make.
import widgets/toasts
import ../rules/blame { Change }
import ../rules/comb
import ../rules/drafts { Draft }
import ../rules/linking { Gesture }
import ../rules/notices
import ../rules/outfit
import ../rules/records {
  Calendar, ColonyId, Day, Entry, Event, PalletId, Records, StandId, YardId,
}
import ../rules/refusals
import ../rules/season { Refusal, Season }
import ../rules/status
import ../rules/ticking
import ../rules/words
import ./book
import ./days
import ./selecting
import ./tracing
import ./viewing

fn say_no(why: Str) { toasts.show("Refused. {why}", kind: :error) }

// Every edit is saved here, in one step of Undo with the findings that follow it. One that has no
// warning passes without a word, unless it `is_confirmed`. Returns the entries that were added, or
// none if it was refused.
fn save(drafted: fn() -> Draft fails Refusal, is_confirmed: Bool = false) -> List<Entry>? {
  draft = drafted() catch refusal {
    say_no(refusals.explain(book.current, refusal))
    return none
  }

  followed = blame.follow_frames(Change {
    before: book.current,
    after: draft.season,
    removed: draft.removed,
    added: draft.added,
  })

  notice = notices.of(book.current, draft, followed.findings)
  book.commit(followed.season, notice.headline)
  book.switch_on(followed.findings)
  if notice.is_warning {
    toasts.show(notice.text(), kind: :warning, duration: 10s)
  } else if is_confirmed {
    toasts.show(notice.text(), kind: :success, duration: 3s)
  }

  draft.added
}

pub fn link(gesture: Gesture) {
  links = save(() => drafts.of_gesture(book.current, gesture)) else return
  selecting.pick_entries(links)
  for made in links { viewing.scroll_to(made.colony) }
}

// Marks the selected hives on the day to record.
pub fn mark(event: Event) {
  if selecting.stands.is_empty() { return }
  day = days.to_record.day
    else return say_no("The day to record is blank, half typed or impossible.")
  record(selecting.stands, event, day)
}

fn record(stands: [StandId], event: Event, day: Day) {
  marks =
    save(() => drafts.of_marks(book.current, stands, event, day), is_confirmed: true) else return
  book.show_traces_of(marks)
}

pub fn amend(before: [Entry], after: [Entry]) {
  if before == after { return }
  amended = save(() => drafts.of_amendment(book.current, before, after)) else return
  selecting.pick_entries(amended)
}

pub fn remove(entries: [Entry]) { _ = save(() => drafts.of_deletion(book.current, entries)) }

// Ticks a hive off the inspection list on the day that the list shows, or takes the tick back.
pub fn toggle_clean(colony: ColonyId) {
  visit = copy (tracing.outbreak.visits.get(colony) else return)
  inspections = status.inspections(book.current, visit)
  if not inspections.is_empty() {
    remove(inspections)
    toasts.show("Deleted: {words.batch(book.current, inspections)}", duration: 3s)
    return
  }

  match ticking.tick(book.records, visit, days.inspected_on.day) {
    :recorded(it) => record([book.records.stand_of(it.colony)], it.event, it.day)
    :refused(why) => say_no(why)
  }
}

// Saves an edit to the places, the names or the calendar. Returns false if it was refused.
fn rearrange(summary: Str, changed: fn() -> Season fails Refusal) -> Bool {
  save(() => Draft { season: changed(), summary }) is not none
}

pub fn add_pallets(yard: Str, pallets: Size, stands: Size, stocked_on: Day?) -> Bool {
  first_new = book.records.colonies.size
  summary = "{pallets.with_noun("pallet", "pallets")} added to {yard}"
  is_added =
    rearrange(summary, () => outfit.add_pallets(book.records, yard, pallets, stands, stocked_on))
  if is_added { viewing.go_to(book.records.colony_ids()[first_new..]) }
  is_added
}

pub fn move_pallet(pallet: PalletId, yard: YardId) {
  summary = "{words.pallet(pallet)} moved to {book.records.yards[yard].name}"
  if rearrange(summary, () => outfit.move_pallet(book.records, pallet, yard)) {
    viewing.go_to(book.records.stands_on(pallet))
  }
}

pub fn rename(stand: StandId, tag: Str, yard: Str) -> Bool {
  rearrange("Renaming {tag} in {yard}", () => outfit.rename(book.records, stand, tag, yard))
}

pub fn set_calendar(calendar: Calendar) -> Bool {
  for entry in book.records.entries {
    earliest = comb.finding_of(entry)?.since else entry.day
    if calendar.has(earliest) and calendar.has(entry.day) { continue }
    say_no("That would leave out: {words.dated_entry(book.current, entry)}.")
    return false
  }

  rearrange("New dates for the season", () => Season(Records { ..book.records, calendar }))
}

pub fn undo() {
  if book.step_back() is some(change) { toasts.show("Undone: {change}", duration: 3s) }
}

pub fn redo() {
  if book.step_forward() is some(change) { toasts.show("Redone: {change}", duration: 3s) }
}
