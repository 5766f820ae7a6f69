// The changes that a person can make. Each is tried on a copy, so one that's refused leaves nothing
// behind but its reason.
import widgets/toasts
import ../rules/blame { Change }
import ../rules/comb
import ../rules/linking { Gesture }
import ../rules/marking
import ../rules/outfit
import ../rules/records {
  Calendar, ColonyId, Day, Entry, Event, PalletId, Records, StandId, YardId,
}
import ../rules/refusals
import ../rules/season { Refusal, Season }
import ../rules/ticking
import ../rules/words
import ./book
import ./selecting
import ./tracing
import ./viewing

fn say_no(why: Str) { toasts.show("Refused. {why}", kind: :error) }

fn refuse(refusal: Refusal) { say_no(refusals.explain(book.current, refusal)) }

// Every edit is saved here, in one step with the findings that follow it. `moves` names the deaths
// that it moved, which Undo and Redo then speak of too. Returns whether there was a warning.
fn commit(change: Change, description: Str, remark: Str, moves: Str = "") -> Bool {
  followed = blame.follow(change)
  var said = description + moves + remark
  if remark.is_empty() and not followed.findings.is_empty() { said.add(".") }
  for finding in followed.findings { said.add(" {words.reblamed(followed.season, finding)}") }
  book.commit(followed.season, description + moves)
  book.switch_on(followed.findings)
  if said != description { toasts.show(said, kind: :warning, duration: 10s) }
  said != description
}

pub fn link(gesture: Gesture) {
  linked = linking.apply(book.current, gesture) catch refusal { return refuse(refusal) }
  remark = linking.remark(book.current, gesture, linked)
  moves = words.deaths_moved(book.current, linked.season)
  change = Change { before: book.current, after: linked.season }
  _ = commit(change, words.batch(linked.season, linked.links), remark, moves)
  selecting.pick_entries(linked.links)
  for made in linked.links { viewing.scroll_to(made.colony) }
}

// Returns false if the change was refused.
fn attempt(description: Str, changed: fn() -> Season fails Refusal) -> Bool {
  draft = changed() catch refusal {
    refuse(refusal)
    return false
  }

  change = Change { before: book.current, after: draft }
  _ = commit(change, description, words.taken_over(book.current, draft))
  true
}

fn revise(removed: [Entry], added: [Entry], description: Str) -> Bool {
  var draft = copy book.current
  draft.revise(removed, added) catch refusal {
    refuse(refusal)
    return false
  }

  change = Change { before: book.current, after: draft, removed, added }
  _ = commit(change, description, words.taken_over(book.current, draft))
  true
}

// Marks the selected hives on the day that's on show.
pub fn mark(event: Event) {
  if selecting.stands.is_empty() { return }
  day = selecting.day_to_record
    else return say_no("The day to record is blank, half typed or impossible.")
  record(selecting.stands, event, day)
}

fn record(stands: [StandId], event: Event, day: Day) {
  marked = marking.record(book.current, stands, event, day) catch refusal { return refuse(refusal) }
  description = words.batch(marked.season, marked.marks)
  remark = words.taken_over(book.current, marked.season)
  moves = words.deaths_moved(book.current, marked.season)
  change = Change { before: book.current, after: marked.season }
  has_warned = commit(change, description, remark, moves)
  book.show_traces_of(marked.marks)
  if not has_warned { toasts.show(description, kind: :success, duration: 3s) }
}

pub fn amend(take before: List<Entry>, take after: List<Entry>) {
  if before == after { return }
  if revise(before, after, "Change to {words.batch(book.current, after)}") {
    selecting.pick_entries(after)
  }
}

pub fn remove(take entries: List<Entry>) {
  _ = revise(entries, [], "Deletion of {words.batch(book.current, entries)}")
}

// Ticks a hive off the inspection list on the day that the list shows, or takes the tick back.
pub fn toggle_clean(colony: ColonyId) {
  visit = copy (tracing.outbreak.visits.get(colony) else return)
  inspections = visit.inspections(book.current)
  if not inspections.is_empty() {
    remove(inspections)
    toasts.show("Deleted: {words.batch(book.current, inspections)}", duration: 3s)
    return
  }

  match ticking.tick(book.records, visit, selecting.inspected_on) {
    :recorded(it) => record([book.records.stand_of(it.colony)], it.event, it.day)
    :refused(why) => say_no(why)
  }
}

pub fn add_pallets(yard: Str, pallets: Size, stands: Size, stocked_on: Day?) -> Bool {
  first_new = book.records.colonies.size
  description = "{pallets.with_noun("pallet", "pallets")} added to {yard}"
  is_added =
    attempt(description, () => outfit.add_pallets(book.records, yard, pallets, stands, stocked_on))
  if is_added { viewing.go_to(book.records.colony_ids()[first_new..]) }
  is_added
}

pub fn move_pallet(pallet: PalletId, yard: YardId) {
  description = "{words.pallet(pallet)} moved to {book.records.yards[yard].name}"
  if attempt(description, () => outfit.move_pallet(book.records, pallet, yard)) {
    viewing.go_to(book.records.stands_on(pallet))
  }
}

pub fn rename(colony: ColonyId, tag: Str, yard: Str) -> Bool {
  attempt("Renaming {tag} in {yard}", () => outfit.rename(book.records, colony, tag, yard))
}

pub fn set_calendar(calendar: Calendar) -> Bool {
  for entry in book.records.entries {
    earliest = comb.finding_of(entry)?.since else entry.day
    if calendar.has(earliest) and calendar.has(entry.day) { continue }
    say_no("That would leave out: {words.dated_entry(book.current, entry)}.")
    return false
  }

  attempt("New dates for the season", () => Season(Records { ..book.records, calendar }))
}

pub fn undo() {
  if book.step_back() is some(change) { toasts.show("Undone: {change}", duration: 3s) }
}

pub fn redo() {
  if book.step_forward() is some(change) { toasts.show("Redone: {change}", duration: 3s) }
}
