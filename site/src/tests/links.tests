// Making links, by a drag or by "Add a link", and changing them.
import test_tabs { css, open_tab, wait }
import ../rules/helpers { entry, link }
import ./pages { drag, lift, open_outfit, point, redate, saved, select, tags }

with test_tabs

test "each kind of link is dragged, and is still there after a reload" {
  tab = open_outfit()
  drag(tab, "Split", 100, 109, 10)
  drag(tab, "Daughter queen", 105, 101, 20)
  drag(tab, "Borrowed brood", 109, 102, 30)
  drag(tab, "Merge", 103, 104, 40)
  tab.reload()
  expect saved(tab) == [
    link(:split, 0, 9, 10), link(:daughter, 5, 1, 20), link(:brood, 9, 2, 30),
    link(:merge, 3, 4, 40),
  ]
  expect tab.count(css(".chart .arc")) == 4
}

test "a drag says what it would do, and takes the day on which it's dropped" {
  tab = open_outfit()
  lift(tab, 100, 102, 10)
  point(tab, 102, 12)
  expect tab.texts(css(".drag-caption")) == ["112 split from 100, 13 Jan, on a new pallet"]
  tab.pointer_up()
  expect tags(tab).starts_with("100 101 102 103 112 113 114 115 104")
  expect saved(tab) == [link(:split, 0, 12, 12)]
  tab.click("Undo")
  expect tags(tab).starts_with("100 101 102 103 104")
}

test "a refused link says why, and changes nothing" {
  before = [entry(0, 10, :died), link(:daughter, 0, 1, 0)]
  tab = open_outfit(before)
  drag(tab, "Borrowed brood", 100, 104, 11)
  expect tab.is_visible("Refused. 100 wasn't alive on 12 Jan: it died out on 11 Jan.")
  drag(tab, "Daughter queen", 101, 100, 0)
  expect tab.is_visible("Refused. That would make a queen her own ancestor.")
  expect saved(tab) == before and tab.is_disabled("Undo")
}

test "a whole pallet is split by one drag, and comes back with one Undo" {
  tab = open_outfit([entry(1, 5, :died)])
  tab.click("By the pallet")
  drag(tab, "Split", 102, 108, 20)
  expect saved(tab)[1..]
    == [link(:split, 0, 8, 20), link(:split, 2, 9, 20), link(:split, 3, 10, 20)]
  tab.click("Undo")
  expect saved(tab) == [entry(1, 5, :died)]
}

test "a drag between uneven pallets names the hive that's left out, on either side" {
  tab = open_outfit([entry(5, 5, :died)])
  tab.click("By the pallet")
  tab.click("Merge")
  lift(tab, 100, 104, 20)
  merged = "100 merged into 104, 21 Jan, and 2 more. 103 is left out."
  expect tab.texts(css(".drag-caption")) == [merged]
  tab.pointer_up()
  expect tab.is_visible(merged) and tab.count(css(".drag-caption")) == 0
  expect saved(tab)[1..] == [link(:merge, 0, 4, 20), link(:merge, 1, 6, 20), link(:merge, 2, 7, 20)]
  tab.click("Undo")
  tab.click("Borrowed brood")
  lift(tab, 104, 100, 20)
  lent = "Brood from 104 into 100, 21 Jan, and 2 more. 103 is left out."
  expect tab.texts(css(".drag-caption")) == [lent]
  tab.pointer_up()
  expect tab.is_visible(lent)
  expect saved(tab)[1..] == [link(:brood, 4, 0, 20), link(:brood, 6, 1, 20), link(:brood, 7, 2, 20)]
}

test "a drag that's dropped off the diagram, or back where it began, makes nothing" {
  tab = open_outfit()
  lift(tab, 100, 108, 10)
  tab.point_at(css(".traces"), 100.0, 150.0)
  tab.pointer_up()
  lift(tab, 100, 108, 10)
  point(tab, 100, 30)
  tab.pointer_up()
  expect saved(tab).is_empty()
}

test "a drag that's dropped on a hive's name has no day, and makes nothing" {
  tab = open_outfit()
  tab.press("4")
  lift(tab, 100, 105, 40)
  tab.point_at(css(".tags .tag", text: "105"), 20.0, 7.0)
  tab.pointer_up()
  expect saved(tab) == []
}

test "a drag offers a link just where the chart shows under the pointer" {
  set_time_limit(120s)
  tab = open_outfit()
  for _ in 0..each(0, 2) { tab.click("Zoom in") }
  lift(tab, 100, 105, 10)
  tab.scroll_by(css(".diagram"), 400.0, 0.0)
  (frame, names) = (tab.bounding_box(css(".diagram")), tab.bounding_box(css(".names")))
  top = tab.bounding_box(css(".calendar")).height
  for x in [2.0, names.width - 2.0, names.width + 2.0, frame.width - 30.0, frame.width + 2.0] {
    for y in [top - 2.0, top + 130.0, frame.height + 2.0] {
      tab.point_at(css(".diagram"), x, y)
      is_on_chart = names.width < x < frame.width and top < y < frame.height
      expect tab.is_visible(css(".drag-caption")) == is_on_chart
    }
  }
}

test "a drag that's held at the edge scrolls to the other yards" {
  tab = open_tab("/")
  tab.point_at(css(".plot"), 50.0, 33.0)
  tab.pointer_down()
  top = tab.bounding_box(css(".chart")).y
  tab.point_at(css(".diagram"), 200.0, tab.bounding_box(css(".diagram")).height - 2.0)
  wait(500ms)
  expect tab.bounding_box(css(".chart")).y < top - 300.0
}

test "a link can be moved or deleted, unless a later one depends on it" {
  tab = open_outfit([link(:split, 0, 8, 10), link(:brood, 8, 1, 30)])
  select(tab, 108)
  tab.click(css(".history button", showing: "split"))
  tab.click("Delete")
  expect tab.is_visible("Refused. 108 has to be alive for this: Brood from 108 into 101, 31 Jan.")
  redate(tab, "1970-02-01")
  expect tab.is_disabled("Undo")
  redate(tab, "1970-01-31")
  expect saved(tab) == [link(:brood, 8, 1, 30), link(:split, 0, 8, 30)]
  drag(tab, "Merge", 102, 103, 60)
  tab.click("Delete")
  expect saved(tab).size == 2
}

test "the form says what a link would do, and won't send one that's refused" {
  tab = open_outfit([entry(0, 10, :died)])
  select(tab, 100)
  tab.click("Add a link")
  expect tab.value("From hive") == "100" and tab.is_disabled("Add link")
  tab.type("Kind", "Borrowed brood")
  tab.type("To hive", "105")
  tab.type("On", "1970-01-12")
  expect tab.texts(css(".verdict")) == ["100 wasn't alive on 12 Jan: it died out on 11 Jan."]
  expect tab.is_disabled("Add link")
  tab.type("On", "1970-01-11")
  tab.click("Add link")
  expect saved(tab)[1..] == [link(:brood, 0, 5, 10)]
}

test "a pallet is split into a yard by name, and a form that was left starts afresh" {
  tab = open_outfit()
  tab.click("Add a link")
  tab.type("From hive", "103")
  tab.click("Cancel")
  tab.click("Add a link")
  expect tab.value("From hive") == ""
  tab.type("From hive", "101")
  tab.type("To yard or stand", "Ridge")
  tab.click("Whole pallets")
  tab.click("Add link")
  expect saved(tab) == [0, 1, 2, 3].map(from => link(:split, from, from + 8, 0))
}

test "a date in the wrong year is refused as outside the season" {
  tab = open_outfit()
  tab.click("Add a link")
  tab.type("From hive", "100")
  tab.type("To yard or stand", "108")
  tab.type("On", "1969-02-10")
  expect tab.texts(css(".verdict")) == ["This season runs from 1 Jan 1970 to 10 Apr 1970."]
}

test "the form names the hives that uneven pallets leave out, before it's sent and after" {
  tab = open_outfit([entry(5, 5, :died), entry(6, 5, :died)])
  tab.click("Add a link")
  tab.type("Kind", "Merge")
  tab.type("From hive", "100")
  tab.type("To hive", "104")
  tab.type("On", "1970-01-21")
  tab.click("Whole pallets")
  said = "100 merged into 104, 21 Jan, and 1 more. 102 and 103 are left out."
  expect tab.texts(css(".verdict")) == [said]
  tab.click("Add link")
  expect tab.is_visible(said) and tab.count(css(".verdict")) == 0
}
