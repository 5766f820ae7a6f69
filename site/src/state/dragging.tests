import random { Rng }
import test_tabs { BrowserTab, css, open_tab, wait }
import ../tests/pages { drag, lift, listed, open_outfit, saved, tags, tone_of }
import ../rules/drawn
import ../rules/helpers { entry, link, outfit }

with test_tabs

test "each kind of link is dragged, and is still there after a reload" {
  tab = open_outfit()
  drag(tab, "Split", 100, 109, 10)
  drag(tab, "Daughter queen", 105, 101, 20)
  drag(tab, "Borrowed brood", 109, 102, 30)
  drag(tab, "Merge", 103, 104, 40)
  tab.reload()
  expect saved(tab) == [
    link(:split, 0, 9, 10), link(:daughter, 5, 1, 20), link(:brood, 9, 2, 30),
    link(:merge, 3, 4, 40),
  ]
  expect tab.count(css(".chart .arc")) == 4
}

test "a drag says what it would do, and takes the day on which it's dropped" {
  tab = open_outfit()
  lift(tab, 100, 102, 10)
  pages.point(tab, 102, 12)
  expect tab.texts(css(".drag-caption")) == ["112 split from 100, 13 Jan, on a new pallet"]
  tab.pointer_up()
  expect tags(tab).starts_with("100 101 102 103 112 113 114 115 104")
  expect saved(tab) == [link(:split, 0, 12, 12)]
  tab.click("Undo")
  expect tags(tab).starts_with("100 101 102 103 104")
}

test "a refused link says why, and changes nothing" {
  before = [entry(0, 10, :died), link(:daughter, 0, 1, 0)]
  tab = open_outfit(before)
  drag(tab, "Borrowed brood", 100, 104, 11)
  expect tab.is_visible("Refused. 100 wasn't alive on 12 Jan: it died out on 11 Jan.")
  drag(tab, "Daughter queen", 101, 100, 0)
  expect tab.is_visible("Refused. That would make a queen her own ancestor.")
  expect saved(tab) == before and tab.is_disabled("Undo")
}

test "a whole pallet is split by one drag, and comes back with one Undo" {
  tab = open_outfit([entry(1, 5, :died)])
  tab.click("By the pallet")
  drag(tab, "Split", 102, 108, 20)
  expect saved(tab)[1..]
    == [link(:split, 0, 8, 20), link(:split, 2, 9, 20), link(:split, 3, 10, 20)]
  tab.click("Undo")
  expect saved(tab) == [entry(1, 5, :died)]
}

test "a drag between uneven pallets names the hive that's left out, on either side" {
  tab = open_outfit([entry(5, 5, :died)])
  tab.click("By the pallet")
  tab.click("Merge")
  lift(tab, 100, 104, 20)
  merged = "100 merged into 104, 21 Jan, and 2 more. 103 is left out."
  expect tab.texts(css(".drag-caption")) == [merged]
  tab.pointer_up()
  expect tab.is_visible(merged) and tab.count(css(".drag-caption")) == 0
  expect saved(tab)[1..] == [link(:merge, 0, 4, 20), link(:merge, 1, 6, 20), link(:merge, 2, 7, 20)]
  tab.click("Undo")
  tab.click("Borrowed brood")
  lift(tab, 104, 100, 20)
  lent = "Brood from 104 into 100, 21 Jan, and 2 more. 103 is left out."
  expect tab.texts(css(".drag-caption")) == [lent]
  tab.pointer_up()
  expect tab.is_visible(lent)
  expect saved(tab)[1..] == [link(:brood, 4, 0, 20), link(:brood, 6, 1, 20), link(:brood, 7, 2, 20)]
}

test "Undo and Redo restore a link and its trace together" {
  tab = open_outfit([entry(0, 50, :foulbrood(none)), link(:split, 4, 8, 30)])
  before = listed(tab)
  drag(tab, "Borrowed brood", 100, 104, 20)
  after = listed(tab)
  expect after.has("108 P3 Got a split from 104, 31 Jan.")
  tab.click("Undo")
  expect listed(tab) == before and tone_of(tab, "108 split from 104, 31 Jan") == "unlit"
  expect tab.count(css(".chart .arc")) == 1
  tab.click("Redo")
  expect listed(tab) == after and tone_of(tab, "108 split from 104, 31 Jan") == "exposed"
}

test "a drag that's dropped off the diagram, or back where it began, makes nothing" {
  tab = open_outfit()
  lift(tab, 100, 108, 10)
  tab.point_at(css(".traces"), 100.0, 150.0)
  tab.pointer_up()
  lift(tab, 100, 108, 10)
  pages.point(tab, 100, 30)
  tab.pointer_up()
  expect saved(tab).is_empty()
}

test "a drag that's dropped on a hive's name has no day, and makes nothing" {
  tab = open_outfit()
  tab.press("4")
  lift(tab, 100, 105, 40)
  tab.point_at(css(".tags .tag", text: "105"), 20.0, 7.0)
  tab.pointer_up()
  expect saved(tab) == []
}

test "a drag offers a link just where the chart shows under the pointer" {
  set_time_limit(120s)
  tab = open_outfit()
  for _ in 0..each(0, 2) { tab.click("Zoom in") }
  lift(tab, 100, 105, 10)
  tab.scroll_by(css(".diagram"), 400.0, 0.0)
  (frame, names) = (tab.bounding_box(css(".diagram")), tab.bounding_box(css(".names")))
  top = tab.bounding_box(css(".calendar")).height
  for x in [2.0, names.width - 2.0, names.width + 2.0, frame.width - 30.0, frame.width + 2.0] {
    for y in [top - 2.0, top + 130.0, frame.height + 2.0] {
      tab.point_at(css(".diagram"), x, y)
      is_on_chart = names.width < x < frame.width and top < y < frame.height
      expect tab.is_visible(css(".drag-caption")) == is_on_chart
    }
  }
}

test "a drag that's held at the edge scrolls to the other yards" {
  tab = open_tab("/")
  tab.point_at(css(".plot"), 50.0, 33.0)
  tab.pointer_down()
  top = tab.bounding_box(css(".chart")).y
  tab.point_at(css(".diagram"), 200.0, tab.bounding_box(css(".diagram")).height - 2.0)
  wait(500ms)
  expect tab.bounding_box(css(".chart")).y < top - 300.0
}

test "two tabs share one season, and neither can undo the other's work" {
  first = open_outfit()
  second = open_tab("/")
  drag(first, "Merge", 100, 101, 10)
  lift(first, 102, 108, 30)
  drag(second, "Merge", 102, 103, 20)
  first.pointer_up()
  expect saved(first) == [link(:merge, 0, 1, 10), link(:merge, 2, 3, 20)]
  expect first.count(css(".chart .arc")) == 2 and first.is_disabled("Undo")
}

test "a split that's made during a search stays in view" {
  tab = open_outfit()
  tab.type("Search", "100, 104")
  drag(tab, "Split", 100, 104, 10)
  expect tags(tab) == "100 104 108"
}

test "a touch that's interrupted leaves no drag behind" {
  tab = open_outfit()
  tab.finger_down(css(".plot"), 300.0, 33.0)
  tab.cancel_touch()
  pages.point(tab, 108, 30)
  expect tab.count(css(".ghosts")) == 0
}

test "a tap selects its hive and its day, and makes no link even if it slips" {
  set_time_limit(120s)
  tab = open_outfit(is_phone: true)
  (x, y) = pages.spot(tab, 100, 30)
  for kind in LinkKind.all {
    tab.tap(css(".toolbar button", text: kind.label))
    for slip in [10.0, 0.0] {
      tab.finger_down(css(".plot"), x, y)
      tab.finger_move(css(".plot"), x, y + slip)
      tab.finger_up()
      expect pages.stored(tab) == outfit().records and tab.is_disabled("Undo")
      expect tab.is_visible("Hive 100") and tab.value("Day to record") == "1970-01-31"
      tab.press("escape")
      expect not tab.is_visible("Hive 100")
    }
  }
}

test "wherever a finger lands and slides, and whatever a mouse does meanwhile, nothing is saved" {
  set_time_limit(5m)
  var dice = random.new(each(1..=2))
  tab = open_outfit([link(:brood, 1, 5, 20), entry(2, 40, :foulbrood(none))], is_phone: true)
  (before, plot) = (pages.stored(tab), css(".plot"))
  for _ in 0..16 {
    tab.press("{1 + dice.below(4)}")
    if dice.below(4) == 0 { tab.press("p") }
    (x, y) = on_a_lane(tab, edit dice)
    (mouse_x, mouse_y) = on_a_lane(tab, edit dice)
    slip = drawn.one_of(edit dice, [0.0, 8.0, 12.0, -8.0, -12.0])
    (end_x, end_y) = if dice.below(4) == 0 { on_a_lane(tab, edit dice) } else { (x, y + slip) }
    tab.finger_down(plot, x, y)

    // The mouse keeps still while its own button is down.
    is_mouse_down = dice.below(4) == 0
    if is_mouse_down or dice.below(3) == 0 { tab.point_at(plot, mouse_x, mouse_y) }
    if is_mouse_down { tab.pointer_down() }
    tab.finger_move(plot, end_x, end_y)
    if is_mouse_down { tab.pointer_up() }
    tab.finger_up()
    expect pages.stored(tab) == before and tab.is_disabled("Undo")
    tab.press("escape")
  }
}

// The days are those that a phone shows without scrolling.
fn on_a_lane(tab: BrowserTab, edit dice: Rng) -> (F64, F64) {
  pages.spot(tab, 100 + dice.below(12), 20 + dice.below(50))
}

test "a tap doesn't go on to press a button of the editor that opens under the finger" {
  set_time_limit(120s)
  tab = open_outfit(is_phone: true)
  tab.resize(390, 700)
  bottom = tab.bounding_box(css(".diagram")).height
  for above in 6..=66 by 15 {
    for x in [330.0, 230.0, 130.0] {
      tab.finger_down(css(".diagram"), x, bottom - F64(above))
      tab.finger_up()
      expect saved(tab) == [] and tab.count(css("[data-kind], dialog, .dock :focus")) == 0
      tab.press("escape")
    }
  }
}
