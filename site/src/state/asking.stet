// Which dialog is open.
pub type Form = link | pallets | rename | dates | new_season | file

pub var shown: Form? = none

pub fn open(form: Form) { @shown = form }

pub fn close() { @shown = none }
