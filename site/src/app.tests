import test_tabs { css, open_tab }
import ./tests/pages { due, names, notices, warnings }
import ./rules/helpers { entry, link }

test "the first visit draws the invented season" with test_tabs {
  tab = open_tab("/")
  expect tab.count(css(".yard")) == 8 and tab.count(css(".lane")) == 352
  expect tab.count(css(".lane .comb")) == 326
  expect tab.count(css(".chart .kind-split")) == 101
}

test "the page fits a phone" with test_tabs {
  tab = open_tab("/")
  tab.resize(390, 800)
  tab.tap(css(".tags .tag", text: "103"))
  expect tab.is_visible("Hive 103") and not tab.overflows_horizontally(css("html"))
}

test "random use never breaks the page" with test_tabs {
  set_time_limit(120s)
  tab = pages.open_outfit([link(:brood, 0, 4, 19), entry(0, 50, :foulbrood(none))])
  tab.run_random_steps(120)
}

test "the invented outbreak reaches the hives that its story says" with test_tabs {
  tab = open_tab("/")
  expect tab.texts(css(".by-yard .hive-chip")).join(" ")
    == "302 311 103 (ended 6 Jul) 103 112 113 117 125 (ended 18 Jul) 141 214 235 241 526"
  expect tab.texts(css(".tally")) == ["8 hives to open in 4 yards"]
  expect tab.is_visible("Restocked, 20 Jul") and tab.is_visible("Comb destroyed, 27 Jul")
}

test "README's example narrows the invented outbreak, ticks a hive off and undoes both"
    with test_tabs {
  set_time_limit(120s)
  tab = open_tab("/")
  eight = due(tab)
  expect tab.texts(css(".tally")) == ["8 hives to open in 4 yards"]
  tab.click("Edit Foulbrood in 117, 24 Jul")
  tab.click(css(".dock button", text: "Brood from 112 into 117, 2 May"))
  expect notices(tab) == [] and tab.texts(css(".tally")) == ["6 hives to open in 4 yards"]
  expect eight.filter(hive => not names(tab).has(hive)) == ["113", "235"]
  tab.type("Inspected on", "2026-07-30")
  tab.click("141 is clean")
  expect notices(tab) == ["141 inspected clean, 30 Jul"] and warnings(tab) == []
  expect due(tab) == ["311", "103", "214", "241", "526"]
  for _ in 0..2 { tab.click("Undo") }
  expect due(tab) == eight and eight.size == 8
}
