// Ticking hives off the inspection list, on the day in "Inspected on".
import random
import test_tabs { css, open_tab }
import time
import ../rules/helpers { entry, link }
import ../rules/records { Day, Entry }
import ./pages { click_lane, date_of, drag, listed, open_outfit, saved, select, stored }

with test_tabs

const found = entry(0, 50, :foulbrood(none))

test "a hive is ticked off the list, and is due again if more suspect frames reach it" {
  tab = open_outfit([link(:brood, 0, 4, 20), entry(0, 50, :foulbrood(none))])
  tab.click("104 is clean")
  expect saved(tab)[2..] == [entry(4, 50, :found_clean)]
    and tab.is_visible("Nothing left to inspect")
  drag(tab, "Borrowed brood", 100, 104, 60)
  expect not tab.is_checked("104 is clean") and tab.is_visible("1 hive to open in 1 yard")
  tab.click("Undo")
  tab.click("104 is clean")
  expect saved(tab).size == 2
}

test "a ticked hive is due again if infected comb goes into it the same day" {
  tab = open_outfit([link(:brood, 0, 4, 20), entry(0, 50, :foulbrood(none))])
  tab.click("104 is clean")
  drag(tab, "Merge", 100, 104, 50)
  expect listed(tab).last() == "104 P2 Got brood from 100, 21 Jan. Got all comb from 100, 20 Feb."
  tab.type("Inspected on", "1970-02-21")
  tab.click("104 is clean")
  expect saved(tab).last() == entry(4, 51, :found_clean) and tab.is_checked("104 is clean")
}

test "a hive that gets suspect frames on the season's last day stays due" {
  tab = open_outfit([link(:brood, 0, 4, 99), entry(0, 50, :foulbrood(none))])
  tab.click("104 is clean")
  expect not tab.is_checked("104 is clean") and tab.is_disabled("Undo")
  expect tab.is_visible(
    "Refused. This season ends before an inspection of 104 would count. That would be 11 Apr 1970."
  )
}

test "a tick doesn't take a day that was clicked on and then let go" {
  tab = open_outfit([link(:brood, 0, 4, 20), entry(0, 50, :foulbrood(none))])
  click_lane(tab, 106, 95)
  tab.press("escape")
  tab.click("104 is clean")
  drag(tab, "Borrowed brood", 100, 104, 60)
  expect not tab.is_checked("104 is clean")
}

test "until its date is set, a tick has the day of the latest entry, whatever is selected" {
  set_time_limit(120s)
  tab = open_outfit([link(:brood, 0, 4, 20), entry(0, 50, :foulbrood(none)), entry(1, 60, :died)])
  click_lane(tab, 106, 95)
  match each(0..=5) {
    0 => tab.click("Deselect")
    1 => tab.type("Search", "10")
    2 => tab.click("Edit Foulbrood in 100, 20 Feb")
    3 => drag(tab, "Merge", 102, 103, 10)
    4 => tab.type("Day to record", "1971-01-01")
    else => select(tab, 105)
  }

  tab.click("104 is clean")
  expect saved(tab).last() == entry(4, 60, :found_clean)
}

test "a hive that was inspected twice is unticked by one click, which says what it deleted" {
  kept = [link(:brood, 0, 4, 20), entry(4, 30, :found_clean), entry(0, 50, :foulbrood(none))]
  tab = open_outfit(kept + [entry(4, 70, :found_clean), entry(4, 55, :found_clean)])
  before = listed(tab)
  tab.click("104 is clean")
  expect not tab.is_checked("104 is clean") and saved(tab) == kept
  expect tab.is_visible("Deleted: 104 inspected clean, 12 Mar, and 1 more")
  expect before.last() == "104 P2 Got brood from 100, 21 Jan. Clean, 12 Mar"
}

test "each click on a tick turns it over, however often the hive was inspected" {
  set_time_limit(120s)
  days: List<Day> = [49, 70, 50, 60]
  inspections = days[..each(1..=4)].map(day => entry(4, day, :found_clean))
  tab = open_outfit([link(:brood, 0, 4, 20), entry(0, 50, :foulbrood(none))] + inspections)
  for _ in 0..2 {
    was_ticked = tab.is_checked("104 is clean")
    tab.click("104 is clean")
    expect tab.is_checked("104 is clean") != was_ticked and saved(tab).has(inspections[0])
  }
}

fn loan_to_101(day: Day) -> Entry { link(:brood, 0, 1, day) }

test "a tick has the day that's set, so frames that came later make the hive due again" {
  tab = open_outfit([loan_to_101(20), found, entry(7, 80, :died)])
  expect tab.value("Inspected on") == "1970-03-22"
  tab.type("Inspected on", "1970-02-25")
  click_lane(tab, 104, 90)
  tab.click("101 is clean")
  expect listed(tab).last() == "101 P1 Got brood from 100, 21 Jan. Clean, 25 Feb"
  drag(tab, "Borrowed brood", 100, 101, 60)
  expect not tab.is_checked("101 is clean") and tab.is_visible("1 hive to open in 1 yard")
  expect tab.value("Inspected on") == "1970-02-25"
}

test "a tick that's too soon is refused, and names the first day that would count" {
  before = [found, loan_to_101(60)]
  tab = open_outfit(before)
  tab.click("101 is clean")
  expect saved(tab) == before and tab.is_disabled("Undo")
  expect tab.value("Inspected on") == "1970-03-02"
  expect tab.is_visible("Refused. An inspection of 101 only counts from 3 Mar.")
  expect not tab.is_checked("101 is clean")
  expect tab.texts(css(".tally")) == ["1 hive to open in 1 yard"]
  tab.type("Inspected on", "1970-03-03")
  tab.click("101 is clean")
  expect listed(tab).last() == "101 P1 Got brood from 100, 2 Mar. Clean, 3 Mar"
}

fn latest_date(entries: [Entry]) -> Text {
  date_of(entries.map(it => it.day).max() else panic("there are some entries"))
}

test "whatever came before it, a tick records the day on show or nothing" {
  set_time_limit(5m)
  var dice = random.new(each(1..=3))
  tab = open_outfit([found, loan_to_101(60)])

  // An inspection of 101 counts from day 61, and the season ends on day 99.
  days: List<Day?> = [none, -1, 60, 61, 75, 99, 100]
  var chosen: Text? = none
  for _ in 0..24 {
    match dice.below(8) {
      0 => click_lane(tab, 104, dice.below(100))
      1 => tab.press_in("Help", "escape")
      2 => drag(tab, "Borrowed brood", 106, 107, dice.below(100))
      3 => if tab.is_enabled("Undo") { tab.click("Undo") }
      4 => for lens in ["Temper", "Disease"] { tab.click(lens) }
      5 => {
        tab.reload()
        chosen = none
      }
      else => {
        date = days[dice.below(days.size)].map(date_of) else ""
        tab.type("Inspected on", date)
        chosen = date
      }
    }

    if tab.is_checked("101 is clean") { tab.press_in("101 is clean", "space") }
    before = saved(tab)
    shown = tab.value("Inspected on")
    expect shown == (chosen else latest_date(before))
    tab.press_in("101 is clean", "space")
    if time.Date.parse(shown)?.day_number() is some(day) and 61 <= day <= 99 {
      expect saved(tab) == before + [entry(1, day, :found_clean)]
    } else {
      expect saved(tab) == before and not tab.is_checked("101 is clean")
    }
  }
}

test "the date is in view with every tick of a long list" {
  set_time_limit(120s)
  tab = open_tab("/")
  tab.resize(each(1280, 390), 600)
  for hive in ["526", "241", "141", "103", "311"] {
    tab.focus("{hive} is clean")
    (panel, date) = (tab.bounding_box(css(".panel")), tab.bounding_box("Inspected on"))
    expect panel.y <= date.y and date.y + date.height <= tab.bounding_box("{hive} is clean").y
  }
}

test "a tick is refused if the date is blank, half typed or outside the season" {
  tab = open_outfit([found, loan_to_101(20)])
  tab.press_in("Inspected on", "backspace")
  tab.click("101 is clean")
  expect tab.is_visible("Refused. Give the day of the inspection in “Inspected on”.")
  expect tab.value("Inspected on") == ""
  tab.type("Inspected on", "1970-04-11")
  tab.click("101 is clean")
  expect tab.is_visible("Refused. This season runs from 1 Jan 1970 to 10 Apr 1970.")
  expect not tab.is_checked("101 is clean") and tab.is_disabled("Undo")
}

test "the date can be typed a key at a time, and a year of five digits ticks nothing" {
  tab = open_outfit([found, loan_to_101(20)])
  tab.focus("Inspected on")
  for digit in "03051970".chars { tab.press("{digit}") }
  expect tab.value("Inspected on") == "1970-03-05"
  tab.press("1")
  tab.click("101 is clean")
  expect tab.is_disabled("Undo")
}

test "a tick is taken back even while the date is blank" {
  tab = open_outfit([found, loan_to_101(20), entry(1, 55, :found_clean)])
  tab.type("Inspected on", "")
  tab.click("101 is clean")
  expect saved(tab) == [found, loan_to_101(20)]
}

test "a date that's set to the day that it showed stays, until the season is replaced" {
  tab = open_outfit([found, loan_to_101(20)])
  tab.type("Inspected on", "1970-02-20")
  drag(tab, "Merge", 106, 107, 70)
  expect tab.value("Inspected on") == "1970-02-20"
  tab.click("Season")
  tab.click("Load the invented season…")
  tab.click("Load")
  expect tab.value("Inspected on") == latest_date(stored(tab).entries)
}
