import test_tabs { css }
import ../pages { click_lane, drag, listed, open_outfit, saved }
import ../rules/helpers { entry }

with test_tabs

const found = entry(0, 50, :foulbrood(none))

fn loan_to_101(day: Day) -> Entry { helpers.link(:brood, 0, 1, day) }

test "a tick has the day that's set, so frames that came later make the hive due again" {
  tab = open_outfit([loan_to_101(20), found, entry(7, 80, :died)])
  expect tab.value("Inspected on") == "1970-03-22"
  tab.type("Inspected on", "1970-02-25")
  click_lane(tab, 104, 90)
  tab.click("101 is clean")
  expect listed(tab).last() == "101 P1 Got brood from 100, 21 Jan. Clean, 25 Feb"
  drag(tab, "Borrowed brood", 100, 101, 60)
  expect not tab.is_checked("101 is clean") and tab.is_visible("1 hive to open in 1 yard")
  expect tab.value("Inspected on") == "1970-02-25"
}

test "a tick that's too soon is refused, and names the first day that would count" {
  before = [found, loan_to_101(60)]
  tab = open_outfit(before)
  tab.click("101 is clean")
  expect saved(tab) == before and tab.is_disabled("Undo")
  expect tab.value("Inspected on") == "1970-03-02"
  expect tab.is_visible("Refused. An inspection of 101 only counts from 3 Mar.")
  expect not tab.is_checked("101 is clean")
  expect tab.texts(css(".tally")) == ["1 hive to open in 1 yard"]
  tab.type("Inspected on", "1970-03-03")
  tab.click("101 is clean")
  expect listed(tab).last() == "101 P1 Got brood from 100, 2 Mar. Clean, 3 Mar"
}
