import test_tabs { css }
import ../../tests/pages { open_outfit, saved, select }
import ../../rules/helpers { entry, link }

with test_tabs

test "the form says what a link would do, and won't send one that's refused" {
  tab = open_outfit([entry(0, 10, :died)])
  select(tab, 100)
  tab.click("Add a link")
  expect tab.value("From hive") == "100" and tab.is_disabled("Add link")
  tab.type("Kind", "Borrowed brood")
  tab.type("To hive", "105")
  tab.type("On", "1970-01-12")
  expect tab.texts(css(".verdict")) == ["100 wasn't alive on 12 Jan: it died out on 11 Jan."]
  expect tab.is_disabled("Add link")
  tab.type("On", "1970-01-11")
  tab.click("Add link")
  expect saved(tab)[1..] == [link(:brood, 0, 5, 10)]
}

test "a pallet is split into a yard by name, and a form that was left starts afresh" {
  tab = open_outfit()
  tab.click("Add a link")
  tab.type("From hive", "103")
  tab.click("Cancel")
  tab.click("Add a link")
  expect tab.value("From hive") == ""
  tab.type("From hive", "101")
  tab.type("To yard or stand", "Ridge")
  tab.click("Whole pallets")
  tab.click("Add link")
  expect saved(tab) == [0, 1, 2, 3].map(from => link(:split, from, from + 8, 0))
}

test "a date in the wrong year is refused as outside the season" {
  tab = open_outfit()
  tab.click("Add a link")
  tab.type("From hive", "100")
  tab.type("To yard or stand", "108")
  tab.type("On", "1969-02-10")
  expect tab.texts(css(".verdict")) == ["This season runs from 1 Jan 1970 to 10 Apr 1970."]
}

test "the form names the hives that uneven pallets leave out, before it's sent and after" {
  tab = open_outfit([entry(5, 5, :died), entry(6, 5, :died)])
  tab.click("Add a link")
  tab.type("Kind", "Merge")
  tab.type("From hive", "100")
  tab.type("To hive", "104")
  tab.type("On", "1970-01-21")
  tab.click("Whole pallets")
  said = "100 merged into 104, 21 Jan, and 1 more. 102 and 103 are left out."
  expect tab.texts(css(".verdict")) == [said]
  tab.click("Add link")
  expect tab.is_visible(said) and tab.count(css(".verdict")) == 0
}
