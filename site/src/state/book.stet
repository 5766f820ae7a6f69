// The season that's open, with its saved copy and its undo history.
import storage
import extra/undo
import ../rules/files
import ../rules/records { Entry, Records }
import ../rules/sample
import ../rules/season { Season }

pub type Lens = foulbrood | temper | ancestry

// `switched_off` has the marks that aren't traced.
pub data Focus { lens: Lens = :foulbrood, switched_off: List<Entry> = [] }

// One step of Undo has both the entries and the focus, so links and traces come back together.
data Version { season: Season, focus: Focus, last_change: Text }

// The first builds saved here. It's only read, and only matters until `saved` has a season.
live saved_earlier = storage.slot("season", sample.invented(), from_text: files.read_records)

// This is the one area that outlasts a browser's crash.
live saved = storage.slot(
  "season",
  @saved_earlier.value,
  from_text: files.read_records,
  area: :unsent,
  on.outside_change: take_saved(),
)

pub var current = checked(@saved.value)
pub var focus = Focus {}
var last_change = ""
var history = undo.History<Version>.new(max_steps: 200)

tested claim @focus.switched_off.all(mark => @current.records.entries.has(mark))

pub live records = @current.records

pub live can_undo = @history.can_undo()
pub live can_redo = @history.can_redo()

pub fn checked(records: Records) -> Season {
  Season(records) catch _ { panic("these records have been checked already") }
}

// Another tab has saved. An Undo here would erase its work, so the history goes.
fn take_saved() {
  @current = checked(@saved.value)
  @history.clear()
  forget_lost_marks()
}

// Otherwise a mark that went while it was switched off would be off, unasked, if it came back.
fn forget_lost_marks() {
  @focus.switched_off = @focus.switched_off.filter(mark => @current.records.entries.has(mark))
}

fn version() -> Version {
  Version { season: @current, focus: @focus, last_change: @last_change }
}

fn restore(take version: Version) {
  @saved.set(version.season.records)
  (@current, @focus, @last_change) = (version.season, version.focus, version.last_change)
}

pub fn retry_save() {
  if @saved.has_failed { @saved.set(@current.records) }
}

pub fn commit(take season: Season, description: Str) {
  if season.records == @current.records { return }
  @history.record(version())
  restore(Version { season, focus: @focus, last_change: description })
  forget_lost_marks()
}

// Returns the description of the change that was undone, if there was one.
pub fn step_back() -> Text? {
  var moved = version()
  undone = copy moved.last_change
  if not @history.undo(edit moved) { return none }
  restore(moved)
  undone
}

pub fn step_forward() -> Text? {
  var moved = version()
  if not @history.redo(edit moved) { return none }
  restore(moved)
  @last_change
}

pub fn toggle_trace(mark: Entry) {
  if @focus.switched_off.has(mark) {
    @focus.switched_off.retain(it => it != mark)
  } else {
    @focus.switched_off.push(mark)
  }
}

pub fn switch_off_all_but(mark: Entry) {
  @focus.switched_off.retain(it => lens_for(it) != lens_for(mark))
  @focus.switched_off.extend(
    @records.entries.filter(it => lens_for(it) == lens_for(mark) and it != mark)
  )
}

pub fn look_through(lens: Lens) { @focus.lens = lens }

pub fn lens_for(mark: Entry) -> Lens? {
  match mark.event {
    :foulbrood(_) => :foulbrood
    :bad_temper => :temper
    else => none
  }
}

// A new mark is lit along with the others, so that no hive drops off a list that's being worked.
pub fn show_traces_of(marks: [Entry]) {
  @focus.lens = marks.filter_map(lens_for).first() else return
  switch_on(marks)
}

pub fn switch_on(marks: [Entry]) { @focus.switched_off.retain(it => not marks.has(it)) }
