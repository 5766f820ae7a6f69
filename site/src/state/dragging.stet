// The pointer on the chart, and the link that it's dragging.
import browser
import page
import ../drawing/layout { names_width }
import ../rules/linking { Gesture, Target }
import ../rules/notices
import ../rules/records { Entry, LinkKind }
import ./book
import ./days
import ./editing
import ./selecting
import ./viewing

// A press that strays by less than this many pixels up or down is still a click.
const slack = 6.0

// The calendar covers this much of the top of the diagram.
const calendar_height = 32.0

// A drag scrolls the diagram once it's this near to the top or the bottom.
const edge = 24.0

data Press { pointer: Int, y: F64, spot: Target?, entry: Entry?, is_drag: Bool = false }

pub var kind = LinkKind.split
pub var by_pallet = false

var press: Press? = none
var is_shift_held = false

// A link or a mark hears a press just before the chart does, and leaves its entry here.
var touched: Entry? = none

// Where the pointer is in the chart, or none if it's outside the part that shows.
pub var point: (F64, F64)? = none

// How many pixels to scroll in each frame, while a drag is held at the top or the bottom.
pub var pull = 0.0

pub live is_pressed = @press is not none
pub live day = @point.map(at => viewing.scale.day_at(at.0))
pub live spot = if @point is some(at) { viewing.placed.spot_at(at.1) } else { none }

pub live gesture = gesture_now()
pub live preview = @gesture.map(it => notices.preview(book.current, it))

fn gesture_now() -> Gesture? {
  held = try @press
  some(:stand(from)) = held.spot else return none

  // Undo or another tab may have taken the stand away since it was pressed.
  if not held.is_drag or from >= book.records.colonies.size { return none }

  // Any other link to itself is refused, but a split would be given a stand.
  if @kind == :split and @spot == held.spot { return none }
  Gesture {
    kind: @kind,
    from,
    to: try @spot,
    day: try @day,
    by_pallet: @by_pallet or @is_shift_held,
  }
}

pub fn choose_kind(chosen: LinkKind) { @kind = chosen }

pub fn set_by_pallet(is_on: Bool) { @by_pallet = is_on }

pub fn touch(entry: Entry) { @touched = entry }

pub fn begin(event: PointerEvent) {
  entry = @touched.take()
  if event.button != 0 { return }
  @point = (event.x, event.y)
  @press = Press { pointer: event.id, y: event.y, spot: @spot, entry }
}

pub fn move(event: PointerEvent) {
  // A finger only taps or scrolls, and a press is only dragged by the pointer that made it.
  if event.touch or (@press is some(held) and held.pointer != event.id) { return }

  frame = page.rect("#diagram") else return
  diagram = document.get_element_by_id("diagram") else return

  // The chart runs on under the calendar, the names and the scroll bars.
  (top, bottom) = (frame.y + calendar_height, frame.y + F64(diagram.client_height))
  (left, right) = (frame.x + names_width, frame.x + F64(diagram.client_width))
  is_inside = top <= event.client_y <= bottom and left <= event.client_x <= right
  @point = if is_inside { some((event.x, event.y)) } else { none }
  @is_shift_held = event.shift
  now_on = copy @spot
  if edit @press is some(held) {
    if (event.y - held.y).abs() > slack and now_on != held.spot { held.is_drag = true }
    overshoot = min(event.client_y - top - edge, 0.0) + max(event.client_y - bottom + edge, 0.0)
    @pull = if held.is_drag { overshoot.clamp(-60.0, 60.0) / 2.0 } else { 0.0 }
  }
}

pub fn finish(event: PointerEvent) {
  held = copy (@press else return)
  if held.pointer != event.id { return }
  dropped = copy @gesture
  cancel()
  if dropped is some(it) { editing.link(it) }
  if not held.is_drag { click(held, event.shift) }
}

fn click(held: Press, adds: Bool) {
  if held.entry is some(entry) { return selecting.pick_entries([entry]) }
  match held.spot {
    some(:stand(stand)) => {
      clicked_day = copy @day
      stands = if @by_pallet { book.records.pallet_mates(stand) } else { [stand] }
      viewing.go_to(stands, adds, as_of: clicked_day)
      days.set_to_record(clicked_day)
    }
    some(:yard(yard)) => viewing.toggle_fold(yard)
    none => selecting.clear()
  }
}

pub fn cancel() {
  @press = none
  @pull = 0.0
}

pub fn leave() { @point = none }
