// A browser finishes a half-typed date as its field loses the focus, making a 0 into 01, and a
// click would then save a day that was never given.
import ../rules/records { Day }

// Handles the press on a control that saves a date. The focus stays where it is, unless the date is
// known to be a whole one.
pub fn leave_unfinished(press: PointerEvent, whole_day: Day?) {
  if whole_day is none { press.prevent_default() }
}

// A form's fields hold Dates, and so can't tell that one is half typed.
pub view SubmitButton(children: view(), ...button) {
  <button on.mousedown={leave_unfinished(event, whole_day: none)} ...>children()</button>
}
