// What's selected.
import ../rules/records { ColonyId, Day, Entry, StandId }
import ./book

type Selection = nothing | stands(List<StandId>) | entries(List<Entry>)

var chosen = Selection.nothing

// A selected stand means the colony that had it on this day. Without one, it's the latest.
var colony_as_of: Day? = none

// Undo can take away what was chosen, so these two have only what's still in the season.
pub live stands: List<StandId> = match @chosen {
  :stands(ids) => ids.filter(id => book.records.is_stand(id))
  else => []
}

pub live entries: List<Entry> = match @chosen {
  :entries(picked) => picked.filter(entry => book.records.entries.has(entry))
  else => []
}

pub live colony: ColonyId? = if @stands is [stand] {
  book.current.colony_on(stand, @colony_as_of else book.records.calendar.last)
} else {
  none
}

// The selected stands, or the colonies that the selected entries are about.
pub live involved = @stands + @entries.map(it => it.colony) + @entries.filter_map(it => it.source())

pub fn clear() { @chosen = :nothing }

pub fn pick_entries(picked: [Entry]) { @chosen = :entries(picked) }

pub fn look_at(day: Day) { @colony_as_of = day }

// With `adds`, the stands join the selection, or leave it if they're all in it already.
pub fn pick_stands(picked: [StandId], adds: Bool = false, as_of: Day? = none) {
  @colony_as_of = as_of
  kept = @stands.filter(id => adds and not picked.has(id))
  is_leaving = adds and picked.all(id => @stands.has(id))
  @chosen = :stands(if is_leaving { kept } else { kept + picked })
}
