// Which dialog is open.
import ../rules/records { StandId }
import ./dragging

pub type Form = link | pallets | rename(StandId) | dates | new_season | file | help

pub var shown: Form? = none

// A shortcut can open one in the middle of a drag.
pub fn open(form: Form) {
  dragging.cancel()
  @shown = form
}

pub fn close() { @shown = none }
