// What's selected, and the day on which new entries are recorded.
import ../rules/records { ColonyId, Day, Entry }
import ./book

type Selection = nothing | colonies(List<ColonyId>) | entries(List<Entry>)

var chosen = Selection.nothing
var chosen_day: Day? = none

// Undo can take away what was chosen, so these two have only what's still in the season.
pub live colonies: List<ColonyId> = match @chosen {
  :colonies(ids) => ids.filter(id => id < book.records.colonies.size)
  else => []
}

pub live entries: List<Entry> = match @chosen {
  :entries(picked) => picked.filter(entry => book.records.entries.has(entry))
  else => []
}

// The selected colonies, or those that the selected entries are about.
pub live involved =
  @colonies + @entries.map(it => it.colony) + @entries.filter_map(it => it.source())

pub live last_recorded: Day =
  book.records.entries.map(entry => entry.day).max() else book.records.calendar.first

pub live day = @chosen_day else @last_recorded

pub live shown_day = if @colonies.is_empty() or not book.records.calendar.has(@day) {
  none
} else {
  some(@day)
}

pub fn set_day(picked: Day?) { @chosen_day = picked }

pub fn clear() { @chosen = :nothing }

pub fn pick_entries(picked: [Entry]) { @chosen = :entries(picked) }

// With `adds`, the colonies join the selection, or leave it if they're all in it already.
pub fn pick_colonies(picked: [ColonyId], adds: Bool = false) {
  kept = @colonies.filter(id => adds and not picked.has(id))
  is_leaving = adds and picked.all(id => @colonies.has(id))
  @chosen = :colonies(if is_leaving { kept } else { kept + picked })
}
