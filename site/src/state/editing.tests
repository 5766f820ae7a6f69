import random
import test_tabs { css, open_tab }
import time
import ../rules/helpers { entry }
import ../rules/records { Day, Entry }
import ../tests/pages { click_lane, date_of, drag, listed, open_outfit, saved }

with test_tabs

const found = entry(0, 50, :foulbrood(none))

fn loan_to_101(day: Day) -> Entry { helpers.link(:brood, 0, 1, day) }

test "a tick has the day that's set, so frames that came later make the hive due again" {
  tab = open_outfit([loan_to_101(20), found, entry(7, 80, :died)])
  expect tab.value("Inspected on") == "1970-03-22"
  tab.type("Inspected on", "1970-02-25")
  click_lane(tab, 104, 90)
  tab.click("101 is clean")
  expect listed(tab).last() == "101 P1 Got brood from 100, 21 Jan. Clean, 25 Feb"
  drag(tab, "Borrowed brood", 100, 101, 60)
  expect not tab.is_checked("101 is clean") and tab.is_visible("1 hive to open in 1 yard")
  expect tab.value("Inspected on") == "1970-02-25"
}

test "a tick that's too soon is refused, and names the first day that would count" {
  before = [found, loan_to_101(60)]
  tab = open_outfit(before)
  tab.click("101 is clean")
  expect saved(tab) == before and tab.is_disabled("Undo")
  expect tab.value("Inspected on") == "1970-03-02"
  expect tab.is_visible("Refused. An inspection of 101 only counts from 3 Mar.")
  expect not tab.is_checked("101 is clean")
  expect tab.texts(css(".tally")) == ["1 hive to open in 1 yard"]
  tab.type("Inspected on", "1970-03-03")
  tab.click("101 is clean")
  expect listed(tab).last() == "101 P1 Got brood from 100, 2 Mar. Clean, 3 Mar"
}

fn latest_date(entries: [Entry]) -> Text {
  date_of(entries.map(it => it.day).max() else panic("there are some entries"))
}

test "whatever came before it, a tick records the day on show or nothing" {
  set_time_limit(5m)
  var dice = random.new(each(1..=3))
  tab = open_outfit([found, loan_to_101(60)])

  // An inspection of 101 counts from day 61, and the season ends on day 99.
  days: List<Day?> = [none, -1, 60, 61, 75, 99, 100]
  var chosen: Text? = none
  for _ in 0..24 {
    match dice.below(8) {
      0 => click_lane(tab, 104, dice.below(100))
      1 => tab.press_in("Help", "escape")
      2 => drag(tab, "Borrowed brood", 106, 107, dice.below(100))
      3 => if tab.is_enabled("Undo") { tab.click("Undo") }
      4 => for lens in ["Temper", "Disease"] { tab.click(lens) }
      5 => {
        tab.reload()
        chosen = none
      }
      else => {
        date = days[dice.below(days.size)].map(date_of) else ""
        tab.type("Inspected on", date)
        chosen = date
      }
    }

    if tab.is_checked("101 is clean") { tab.press_in("101 is clean", "space") }
    before = saved(tab)
    shown = tab.value("Inspected on")
    expect shown == (chosen else latest_date(before))
    tab.press_in("101 is clean", "space")
    if time.Date.parse(shown)?.day_number() is some(day) and 61 <= day <= 99 {
      expect saved(tab) == before + [entry(1, day, :found_clean)]
    } else {
      expect saved(tab) == before and not tab.is_checked("101 is clean")
    }
  }
}

test "the date is in view with every tick of a long list" {
  set_time_limit(120s)
  tab = open_tab("/")
  tab.resize(each(1280, 390), 600)
  for hive in ["526", "241", "141", "103", "311"] {
    tab.focus("{hive} is clean")
    (panel, date) = (tab.bounding_box(css(".panel")), tab.bounding_box("Inspected on"))
    expect panel.y <= date.y and date.y + date.height <= tab.bounding_box("{hive} is clean").y
  }
}

test "a tick is refused if the date is blank, half typed or outside the season" {
  tab = open_outfit([found, loan_to_101(20)])
  tab.press_in("Inspected on", "backspace")
  tab.click("101 is clean")
  expect tab.is_visible("Refused. Give the day of the inspection in “Inspected on”.")
  expect tab.value("Inspected on") == ""
  tab.type("Inspected on", "1970-04-11")
  tab.click("101 is clean")
  expect tab.is_visible("Refused. This season runs from 1 Jan 1970 to 10 Apr 1970.")
  expect not tab.is_checked("101 is clean") and tab.is_disabled("Undo")
}

test "the date can be typed a key at a time, and a year of five digits ticks nothing" {
  tab = open_outfit([found, loan_to_101(20)])
  tab.focus("Inspected on")
  for digit in "03051970".chars { tab.press("{digit}") }
  expect tab.value("Inspected on") == "1970-03-05"
  tab.press("1")
  tab.click("101 is clean")
  expect tab.is_disabled("Undo")
}

test "a tick is taken back even while the date is blank" {
  tab = open_outfit([found, loan_to_101(20), entry(1, 55, :found_clean)])
  tab.type("Inspected on", "")
  tab.click("101 is clean")
  expect saved(tab) == [found, loan_to_101(20)]
}

test "a date that's set to the day that it showed stays, until the season is replaced" {
  tab = open_outfit([found, loan_to_101(20)])
  tab.type("Inspected on", "1970-02-20")
  drag(tab, "Merge", 106, 107, 70)
  expect tab.value("Inspected on") == "1970-02-20"
  tab.click("Season")
  tab.click("Load the invented season…")
  tab.click("Load")
  expect tab.value("Inspected on") == latest_date(pages.stored(tab).entries)
}

test "no other click that dates a mark finishes a date that's half typed" {
  set_time_limit(120s)
  before = [
    loan_to_101(0), entry(0, 31, :foulbrood(none)), entry(4, 50, :foulbrood(40)),
    entry(6, 50, :foulbrood(none)),
  ]
  tab = open_outfit(before)
  (opener, field, button) = each(
    ("Disease", "Inspected on", "101 is clean"),
    ("Edit Foulbrood in 104 (suspect since 10 Feb), 20 Feb", "Suspect since", "Save"),
    ("Edit Foulbrood in 106, 20 Feb", "Date", "Save"),
    ("Add pallets", "Since", "Add"),
  )

  tab.click(opener)
  if field == "Since" { tab.type("Yard, or the name of a new one", "Marsh") }

  // This goes over the day of the month.
  tab.press_in(field, "right")
  tab.press("0")
  tab.click(button)
  expect saved(tab) == before and tab.is_disabled("Undo")
}
