import random
import test_tabs { css, role }
import time
import ../rules/drawn
import ../rules/helpers { entry, link }
import ../rules/records { ColonyId, Day, Event }
import ../rules/words
import ../views/hive_editor { happenings }
import ../tests/pages { click_lane, drag, listed, open_outfit, record, saved, select }

with test_tabs

test "a click on a lane chooses its colony and the day, and marking it makes the list" {
  tab = open_outfit([link(:brood, 1, 5, 10)])
  click_lane(tab, 101, 40)
  tab.click(css(".dock button", text: "Foulbrood"))
  expect saved(tab)[1..] == [entry(1, 40, :foulbrood(none))]
  expect listed(tab)[2..] == ["Ridge 1", "105 P2 Got brood from 101, 11 Jan."]
  expect tab.texts(css(".history li"))
    == ["1 Jan 101 stocked", "11 Jan Brood from 101 into 105", "10 Feb Foulbrood in 101"]
  tab.click(css(".dock button", text: "Foulbrood"))
  expect tab.is_visible("Refused. That's already recorded: Foulbrood in 101, 10 Feb.")
  tab.click("Undo")
  expect tab.count(css(".glow")) == 0 and tab.count(css(".by-yard")) == 0
}

test "an entry for a pallet passes over its dead stands" {
  tab = open_outfit([entry(1, 5, :died)])
  tab.click("P1")
  record(tab, "Bought queen", "1970-01-21")
  expect saved(tab)[1..] == [0, 2, 3].map(colony => entry(colony, 20, :bought_queen))
  select(tab, 101)
  record(tab, "Bought queen", "1970-01-21")
  expect tab.is_visible("Refused. 101 wasn't alive on 21 Jan: it died out on 6 Jan.")
}

test "a pallet can be marked after one of its hives has been" {
  tab = open_outfit([entry(1, 50, :foulbrood(none))])
  tab.click("P1")
  record(tab, "Foulbrood", "1970-02-20")
  expect saved(tab) == [1, 0, 2, 3].map(colony => entry(colony, 50, :foulbrood(none)))
}

test "whatever is recorded for a pallet, each of its hives ends up with it just once" {
  set_time_limit(120s)
  tab = open_outfit()
  for day, event in [Event.stocked] + happenings {
    date = "1970-01-0{day + 1}"
    select(tab, 108 + day % 4)
    record(tab, words.event(event), date)
    tab.click("P3")
    record(tab, words.event(event), date)
    expect saved(tab).filter(it => it.event == event).sorted_by(it => it.colony)
      == [8, 9, 10, 11].map(colony => entry(colony, day, event))
  }
}

test "a link can be moved or deleted, unless a later one depends on it" {
  tab = open_outfit([link(:split, 0, 8, 10), link(:brood, 8, 1, 30)])
  select(tab, 108)
  tab.click(css(".history button", showing: "split"))
  tab.click("Delete")
  expect tab.is_visible("Refused. 108 has to be alive for this: Brood from 108 into 101, 31 Jan.")
  pages.redate(tab, "1970-02-01")
  expect tab.is_disabled("Undo")
  pages.redate(tab, "1970-01-31")
  expect saved(tab) == [link(:brood, 8, 1, 30), link(:split, 0, 8, 30)]
  drag(tab, "Merge", 102, 103, 60)
  tab.click("Delete")
  expect saved(tab).size == 2
}

test "blaming one lot of frames clears the comb that left before they came" {
  tab = open_outfit([
    link(:split, 0, 8, 10), link(:brood, 4, 0, 20), entry(0, 50, :foulbrood(none)),
  ])
  expect tab.texts(css(".by-yard .hive-chip")) == ["100", "104", "108"]
  tab.click(css(".chart .mark"))
  tab.click(css(".dock button", text: "Brood from 104 into 100, 21 Jan"))
  expect tab.texts(css(".by-yard .hive-chip")) == ["100", "104"]
  expect tab.value("Suspect since") == "1970-01-21"
}

test "a hive is ticked off the list, and is due again if more suspect frames reach it" {
  tab = open_outfit([link(:brood, 0, 4, 20), entry(0, 50, :foulbrood(none))])
  tab.click("104 is clean")
  expect saved(tab)[2..] == [entry(4, 50, :found_clean)]
    and tab.is_visible("Nothing left to inspect")
  drag(tab, "Borrowed brood", 100, 104, 60)
  expect not tab.is_checked("104 is clean") and tab.is_visible("1 hive to open in 1 yard")
  tab.click("Undo")
  tab.click("104 is clean")
  expect saved(tab).size == 2
}

test "a ticked hive is due again if infected comb goes into it the same day" {
  tab = open_outfit([link(:brood, 0, 4, 20), entry(0, 50, :foulbrood(none))])
  tab.click("104 is clean")
  drag(tab, "Merge", 100, 104, 50)
  expect listed(tab).last() == "104 P2 Got brood from 100, 21 Jan. Got all comb from 100, 20 Feb."
  tab.type("Inspected on", "1970-02-21")
  tab.click("104 is clean")
  expect saved(tab).last() == entry(4, 51, :found_clean) and tab.is_checked("104 is clean")
}

test "a hive that gets suspect frames on the season's last day stays due" {
  tab = open_outfit([link(:brood, 0, 4, 99), entry(0, 50, :foulbrood(none))])
  tab.click("104 is clean")
  expect not tab.is_checked("104 is clean") and tab.is_disabled("Undo")
  expect tab.is_visible(
    "Refused. This season ends before an inspection of 104 would count. That would be 11 Apr 1970."
  )
}

test "a tick doesn't take a day that was clicked on and then let go" {
  tab = open_outfit([link(:brood, 0, 4, 20), entry(0, 50, :foulbrood(none))])
  click_lane(tab, 106, 95)
  tab.press("escape")
  tab.click("104 is clean")
  drag(tab, "Borrowed brood", 100, 104, 60)
  expect not tab.is_checked("104 is clean")
}

test "until its date is set, a tick has the day of the latest entry, whatever is selected" {
  set_time_limit(120s)
  tab = open_outfit([link(:brood, 0, 4, 20), entry(0, 50, :foulbrood(none)), entry(1, 60, :died)])
  click_lane(tab, 106, 95)
  match each(0..=5) {
    0 => tab.click("Deselect")
    1 => tab.type("Search", "10")
    2 => tab.click("Edit Foulbrood in 100, 20 Feb")
    3 => drag(tab, "Merge", 102, 103, 10)
    4 => tab.type("Day to record", "1971-01-01")
    else => select(tab, 105)
  }

  tab.click("104 is clean")
  expect saved(tab).last() == entry(4, 60, :found_clean)
}

test "a hive that was inspected twice is unticked by one click, which says what it deleted" {
  kept = [link(:brood, 0, 4, 20), entry(4, 30, :found_clean), entry(0, 50, :foulbrood(none))]
  tab = open_outfit(kept + [entry(4, 70, :found_clean), entry(4, 55, :found_clean)])
  before = listed(tab)
  tab.click("104 is clean")
  expect not tab.is_checked("104 is clean") and saved(tab) == kept
  expect tab.is_visible("Deleted: 104 inspected clean, 12 Mar, and 1 more")
  expect before.last() == "104 P2 Got brood from 100, 21 Jan. Clean, 12 Mar"
}

test "each click on a tick turns it over, however often the hive was inspected" {
  set_time_limit(120s)
  days: List<Day> = [49, 70, 50, 60]
  inspections = days[..each(1..=4)].map(day => entry(4, day, :found_clean))
  tab = open_outfit([link(:brood, 0, 4, 20), entry(0, 50, :foulbrood(none))] + inspections)
  for _ in 0..2 {
    was_ticked = tab.is_checked("104 is clean")
    tab.click("104 is clean")
    expect tab.is_checked("104 is clean") != was_ticked and saved(tab).has(inspections[0])
  }
}

test "Shift adds a hive to the selection, or takes it out" {
  tab = open_outfit()
  tab.click("P1")
  tab.key_down("shift")
  select(tab, 106)
  select(tab, 101)
  expect tab.is_visible("Hives 100, 102, 103, 106")
}

test "a mark is refused while its day is impossible, half typed or blank, until that's put right" {
  set_time_limit(120s)
  tab = open_outfit()
  click_lane(tab, 100, 20)
  hives: List<ColonyId> = if each(false, true) { [0, 1, 2, 3] } else { [0] }
  if hives.size > 1 { tab.click("P1") }
  tab.focus("Day to record")
  match each(0..4) {
    0 => for digit in "0231".chars { tab.press("{digit}") }
    1 => tab.press("backspace")
    2 => tab.press("0")
    else => tab.type("Day to record", "")
  }

  for what in ["Foulbrood", "Inspected clean"] {
    tab.click(css(".dock button", text: what))
    expect saved(tab) == [] and tab.is_disabled("Undo")
    expect tab.is_visible("Refused. The day to record is blank, half typed or impossible.")
  }

  record(tab, "Foulbrood", "1970-02-20")
  expect saved(tab) == hives.map(colony => entry(colony, 50, :foulbrood(none)))
}

test "whatever was typed or clicked before it, a mark is saved on the day on show or not at all" {
  set_time_limit(5m)
  var dice = random.new(each(1..=3))
  tab = open_outfit()
  for _ in 0..20 {
    match dice.below(8) {
      0 => tab.reload()
      1 => click_lane(tab, 104, dice.below(100))
      2 => tab.press_in(role(:button, "Help"), "escape")
      else => {}
    }

    by_pallet = dice.below(3) == 0
    if by_pallet { tab.click("P1") } else { select(tab, 100) }
    if dice.below(3) == 0 {
      tab.type("Day to record", "1970-0{1 + dice.below(4)}-{drawn.one_of(edit dice, [10, 28])}")
    }

    tab.focus("Day to record")
    for _ in 0..dice.below(5) {
      tab.press(drawn.one_of(edit dice, ["0", "1", "2", "3", "backspace", "up", "down", "right"]))
    }

    // A shortcut only works once the focus has left the field.
    is_shortcut = dice.below(2) == 0
    if is_shortcut { tab.focus(role(:button, "Help")) }
    shown = tab.value("Day to record")
    if is_shortcut { tab.press("t") } else { tab.click(css(".dock button", text: "Bad temper")) }
    expect tab.value("Day to record") == shown
    if time.Date.parse(shown)?.day_number() is some(day) and 0 <= day <= 99 {
      expect saved(tab) == [0, 1, 2, 3][..if by_pallet { 4 } else { 1 }].map(
        colony => entry(colony, day, :bad_temper)
      )
      tab.click("Undo")
    }

    expect saved(tab) == []
  }
}

test "a pallet's mark passes over the one hive that couldn't have it alone" {
  set_time_limit(120s)
  (earlier, event) = each(
    (link(:daughter, 4, 1, 20), Event.bought_queen),
    (link(:merge, 1, 4, 20), Event.died),
    (entry(1, 30, :died), Event.died),
    (entry(1, 30, :bad_temper), Event.died),
  )

  tab = open_outfit([earlier])
  tab.click("P1")
  record(tab, words.event(event), "1970-01-21")
  expect saved(tab) == [earlier] + [0, 2, 3].map(colony => entry(colony, 20, event))
}

const already_found =
  "Refused. That's already recorded: Foulbrood in 100 (suspect since 21 Jan), 20 Feb."

test "a finding is already recorded on its day, whatever it blames" {
  tab = pages.open_blamed_loan()
  before = saved(tab)
  pages.mark(tab, 100, "Foulbrood", "1970-02-20")
  expect saved(tab) == before and tab.is_visible(already_found)
  tab.click("P1")
  record(tab, "Foulbrood", "1970-02-20")
  expect saved(tab) == before + [1, 2, 3].map(colony => entry(colony, 50, :foulbrood(none)))
  expect pages.left_in_time(tab) == ["108 split from 100, 18 Jan 3 days before"]
}

test "a finding can't be given the date of another of its colony's" {
  tab = open_outfit([entry(0, 50, :foulbrood(20)), entry(0, 60, :foulbrood(none))])
  tab.click("Edit Foulbrood in 100, 2 Mar")
  pages.redate(tab, "1970-02-20")
  expect tab.is_disabled("Undo") and tab.is_visible(already_found)
}

test "a season that already has two findings on one day opens, and either can be edited" {
  twins = [entry(0, 50, :foulbrood(20)), entry(0, 50, :foulbrood(none))]
  tab = open_outfit(twins)
  tab.click("Edit Foulbrood in 100, 20 Feb")
  tab.type("Suspect since", "1970-01-11")
  tab.click("Save")
  pages.mark(tab, 101, "Bad temper", "1970-02-20")
  expect saved(tab) == [twins[0], entry(0, 50, :foulbrood(10)), entry(1, 50, :bad_temper)]
}
