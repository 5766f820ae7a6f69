// A finger on the diagram, which selects and scrolls but never saves anything.
import random { Rng }
import test_tabs { BrowserTab, css }
import ../rules/drawn
import ../rules/helpers { entry, link, outfit }
import ../rules/records { Day, LinkKind }
import ./pages { open_outfit, point, saved, spot, stored }

with test_tabs

test "a touch that's interrupted leaves no drag behind" {
  tab = open_outfit()
  tab.finger_down(css(".plot"), 300.0, 33.0)
  tab.cancel_touch()
  point(tab, 108, 30)
  expect tab.count(css(".ghosts")) == 0
}

test "a tap selects its hive and its day, and makes no link even if it slips" {
  set_time_limit(120s)
  tab = open_outfit(is_phone: true)
  (x, y) = spot(tab, 100, 30)
  for kind in LinkKind.all {
    tab.tap(css(".toolbar button", text: kind.label))
    for slip in [10.0, 0.0] {
      tab.finger_down(css(".plot"), x, y)
      tab.finger_move(css(".plot"), x, y + slip)
      tab.finger_up()
      expect stored(tab) == outfit().records and tab.is_disabled("Undo")
      expect tab.is_visible("Hive 100") and tab.value("Day to record") == "1970-01-31"
      tab.press("escape")
      expect not tab.is_visible("Hive 100")
    }
  }
}

test "wherever a finger lands and slides, and whatever a mouse does meanwhile, nothing is saved" {
  set_time_limit(5m)
  var dice = random.new(each(1..=2))
  tab = open_outfit([link(:brood, 1, 5, 20), entry(2, 40, :foulbrood(none))], is_phone: true)
  (before, plot) = (stored(tab), css(".plot"))
  for _ in 0..16 {
    tab.press("{1 + dice.below(4)}")
    if dice.below(4) == 0 { tab.press("p") }
    (x, y) = on_a_lane(tab, edit dice)
    (mouse_x, mouse_y) = on_a_lane(tab, edit dice)
    slip = drawn.one_of(edit dice, [0.0, 8.0, 12.0, -8.0, -12.0])
    (end_x, end_y) = if dice.below(4) == 0 { on_a_lane(tab, edit dice) } else { (x, y + slip) }
    tab.finger_down(plot, x, y)

    // The mouse keeps still while its own button is down.
    is_mouse_down = dice.below(4) == 0
    if is_mouse_down or dice.below(3) == 0 { tab.point_at(plot, mouse_x, mouse_y) }
    if is_mouse_down { tab.pointer_down() }
    tab.finger_move(plot, end_x, end_y)
    if is_mouse_down { tab.pointer_up() }
    tab.finger_up()
    expect stored(tab) == before and tab.is_disabled("Undo")
    tab.press("escape")
  }
}

// The days are those that a phone shows without scrolling.
fn on_a_lane(tab: BrowserTab, edit dice: Rng) -> (F64, F64) {
  spot(tab, 100 + dice.below(12), 20 + dice.below(50))
}

test "a tap doesn't go on to press a button of the editor that opens under the finger" {
  set_time_limit(120s)
  tab = open_outfit(is_phone: true)
  tab.resize(390, 700)
  bottom = tab.bounding_box(css(".diagram")).height
  for above in 6..=66 by 15 {
    for x in [330.0, 230.0, 130.0] {
      tab.finger_down(css(".diagram"), x, bottom - F64(above))
      tab.finger_up()
      expect saved(tab) == [] and tab.count(css("[data-kind], dialog, .dock :focus")) == 0
      tab.press("escape")
    }
  }
}
