// Marking hives, one at a time or by the pallet.
import test_tabs { css }
import ../rules/helpers { entry, link }
import ../rules/records { Event }
import ../rules/words
import ../views/hive_editor { happenings }
import ./pages {
  click_lane, left_in_time, listed, mark, open_blamed_loan, open_outfit, record, redate, saved,
  select,
}

with test_tabs

const already_found =
  "Refused. That's already recorded: Foulbrood in 100 (suspect since 21 Jan), 20 Feb."

test "a click on a lane chooses its colony and the day, and marking it makes the list" {
  tab = open_outfit([link(:brood, 1, 5, 10)])
  click_lane(tab, 101, 40)
  tab.click(css(".dock button", text: "Foulbrood"))
  expect saved(tab)[1..] == [entry(1, 40, :foulbrood(none))]
  expect listed(tab)[2..] == ["Ridge 1", "105 P2 Got brood from 101, 11 Jan."]
  expect tab.texts(css(".history li"))
    == ["1 Jan 101 stocked", "11 Jan Brood from 101 into 105", "10 Feb Foulbrood in 101"]
  tab.click(css(".dock button", text: "Foulbrood"))
  expect tab.is_visible("Refused. That's already recorded: Foulbrood in 101, 10 Feb.")
  tab.click("Undo")
  expect tab.count(css(".glow")) == 0 and tab.count(css(".by-yard")) == 0
}

test "an entry for a pallet passes over its dead stands" {
  tab = open_outfit([entry(1, 5, :died)])
  tab.click("P1")
  record(tab, "Bought queen", "1970-01-21")
  expect saved(tab)[1..] == [0, 2, 3].map(colony => entry(colony, 20, :bought_queen))
  select(tab, 101)
  record(tab, "Bought queen", "1970-01-21")
  expect tab.is_visible("Refused. 101 wasn't alive on 21 Jan: it died out on 6 Jan.")
}

test "a pallet can be marked after one of its hives has been" {
  tab = open_outfit([entry(1, 50, :foulbrood(none))])
  tab.click("P1")
  record(tab, "Foulbrood", "1970-02-20")
  expect saved(tab) == [1, 0, 2, 3].map(colony => entry(colony, 50, :foulbrood(none)))
}

test "whatever is recorded for a pallet, each of its hives ends up with it just once" {
  set_time_limit(120s)
  tab = open_outfit()
  for day, event in [Event.stocked] + happenings {
    date = "1970-01-0{day + 1}"
    select(tab, 108 + day % 4)
    record(tab, words.event(event), date)
    tab.click("P3")
    record(tab, words.event(event), date)
    expect saved(tab).filter(it => it.event == event).sorted_by(it => it.colony)
      == [8, 9, 10, 11].map(colony => entry(colony, day, event))
  }
}

test "Shift adds a hive to the selection, or takes it out" {
  tab = open_outfit()
  tab.click("P1")
  tab.key_down("shift")
  select(tab, 106)
  select(tab, 101)
  expect tab.is_visible("Hives 100, 102, 103, 106")
}

test "a pallet's mark passes over the one hive that couldn't have it alone" {
  set_time_limit(120s)
  (earlier, event) = each(
    (link(:daughter, 4, 1, 20), Event.bought_queen),
    (link(:merge, 1, 4, 20), Event.died),
    (entry(1, 30, :died), Event.died),
    (entry(1, 30, :bad_temper), Event.died),
  )

  tab = open_outfit([earlier])
  tab.click("P1")
  record(tab, words.event(event), "1970-01-21")
  expect saved(tab) == [earlier] + [0, 2, 3].map(colony => entry(colony, 20, event))
}

test "a finding is already recorded on its day, whatever it blames" {
  tab = open_blamed_loan()
  before = saved(tab)
  mark(tab, 100, "Foulbrood", "1970-02-20")
  expect saved(tab) == before and tab.is_visible(already_found)
  tab.click("P1")
  record(tab, "Foulbrood", "1970-02-20")
  expect saved(tab) == before + [1, 2, 3].map(colony => entry(colony, 50, :foulbrood(none)))
  expect left_in_time(tab) == ["108 split from 100, 18 Jan 3 days before"]
}

test "a finding can't be given the date of another of its colony's" {
  tab = open_outfit([entry(0, 50, :foulbrood(20)), entry(0, 60, :foulbrood(none))])
  tab.click("Edit Foulbrood in 100, 2 Mar")
  redate(tab, "1970-02-20")
  expect tab.is_disabled("Undo") and tab.is_visible(already_found)
}

test "a season that already has two findings on one day opens, and either can be edited" {
  twins = [entry(0, 50, :foulbrood(20)), entry(0, 50, :foulbrood(none))]
  tab = open_outfit(twins)
  tab.click("Edit Foulbrood in 100, 20 Feb")
  tab.type("Suspect since", "1970-01-11")
  tab.click("Save")
  mark(tab, 101, "Bad temper", "1970-02-20")
  expect saved(tab) == [twins[0], entry(0, 50, :foulbrood(10)), entry(1, 50, :bad_temper)]
}
