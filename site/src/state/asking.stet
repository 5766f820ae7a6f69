// Which dialog is open.
pub type Form = link | pallets | rename

pub var shown: Form? = none

pub fn open(form: Form) { @shown = form }

pub fn close() { @shown = none }
