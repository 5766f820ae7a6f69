// Marking hives, one at a time or by the pallet.
import test_tabs { css }
import ../rules/helpers { entry, link }
import ../rules/records { Event }
import ../rules/words
import ../views/hive_editor { happenings }
import ./pages {
  click_lane, left_in_time, listed, mark, notices, open_blamed_loan, open_outfit, record, redate,
  saved, select, stored,
}

with test_tabs

const already_found =
  "Refused. That's already recorded: Foulbrood in 100 (suspect since 21 Jan), 20 Feb."

test "a click on a lane chooses its colony and the day, and marking it makes the list" {
  tab = open_outfit([link(:brood, 1, 5, 10)])
  click_lane(tab, 101, 40)
  tab.click(css(".dock button", text: "Foulbrood"))
  expect saved(tab)[1..] == [entry(1, 40, :foulbrood(none))]
  expect listed(tab)[2..] == ["Ridge 1", "105 P2 Got brood from 101, 11 Jan."]
  expect tab.texts(css(".history li"))
    == ["1 Jan 101 stocked", "11 Jan Brood from 101 into 105", "10 Feb Foulbrood in 101"]
  tab.click(css(".dock button", text: "Foulbrood"))
  expect tab.is_visible("Refused. That's already recorded: Foulbrood in 101, 10 Feb.")
  tab.click("Undo")
  expect tab.count(css(".glow")) == 0 and tab.count(css(".by-yard")) == 0
}

test "an entry for a pallet passes over its dead stands" {
  tab = open_outfit([entry(1, 5, :died)])
  tab.click("P1")
  record(tab, "Bought queen", "1970-01-21")
  expect saved(tab)[1..] == [0, 2, 3].map(colony => entry(colony, 20, :bought_queen))
  select(tab, 101)
  record(tab, "Bought queen", "1970-01-21")
  expect tab.is_visible("Refused. 101 wasn't alive on 21 Jan: it died out on 6 Jan.")
}

test "a pallet can be marked after one of its hives has been" {
  tab = open_outfit([entry(1, 50, :foulbrood(none))])
  tab.click("P1")
  record(tab, "Foulbrood", "1970-02-20")
  expect saved(tab) == [1, 0, 2, 3].map(colony => entry(colony, 50, :foulbrood(none)))
}

test "whatever is recorded for a pallet, each of its hives ends up with it just once" {
  set_time_limit(120s)
  tab = open_outfit()
  for day, event in [Event.stocked] + happenings {
    date = "1970-01-0{day + 1}"
    select(tab, 108 + day % 4)
    record(tab, words.event(event), date)
    tab.click("P3")
    record(tab, words.event(event), date)
    expect saved(tab).filter(it => it.event == event).sorted_by(it => it.colony)
      == [8, 9, 10, 11].map(colony => entry(colony, day, event))
  }
}

test "Shift adds a hive to the selection, or takes it out" {
  tab = open_outfit()
  tab.click("P1")
  tab.key_down("shift")
  select(tab, 106)
  select(tab, 101)
  expect tab.is_visible("Hives 100, 102, 103, 106")
}

test "a pallet's mark passes over the one hive that couldn't have it alone" {
  set_time_limit(120s)
  (earlier, event) = each(
    (link(:daughter, 4, 1, 20), Event.bought_queen),
    (link(:merge, 1, 4, 20), Event.died),
    (entry(1, 30, :died), Event.died),
    (entry(1, 30, :bad_temper), Event.died),
  )

  tab = open_outfit([earlier])
  tab.click("P1")
  record(tab, words.event(event), "1970-01-21")
  expect saved(tab) == [earlier] + [0, 2, 3].map(colony => entry(colony, 20, event))
}

test "a finding is already recorded on its day, whatever it blames" {
  tab = open_blamed_loan()
  before = saved(tab)
  mark(tab, 100, "Foulbrood", "1970-02-20")
  expect saved(tab) == before and tab.is_visible(already_found)
  tab.click("P1")
  record(tab, "Foulbrood", "1970-02-20")
  expect saved(tab) == before + [1, 2, 3].map(colony => entry(colony, 50, :foulbrood(none)))
  expect left_in_time(tab) == ["108 split from 100, 18 Jan 3 days before"]
}

test "a finding can't be given the date of another of its colony's" {
  tab = open_outfit([entry(0, 50, :foulbrood(20)), entry(0, 60, :foulbrood(none))])
  tab.click("Edit Foulbrood in 100, 2 Mar")
  redate(tab, "1970-02-20")
  expect tab.is_disabled("Undo") and tab.is_visible(already_found)
}

test "a season that already has two findings on one day opens, and either can be edited" {
  twins = [entry(0, 50, :foulbrood(20)), entry(0, 50, :foulbrood(none))]
  tab = open_outfit(twins)
  tab.click("Edit Foulbrood in 100, 20 Feb")
  tab.type("Suspect since", "1970-01-11")
  tab.click("Save")
  mark(tab, 101, "Bad temper", "1970-02-20")
  expect saved(tab) == [twins[0], entry(0, 50, :foulbrood(10)), entry(1, 50, :bad_temper)]
}

const restocked_100 = [entry(0, 10, :died), entry(5, 10, :died), entry(12, 30, :stocked)]

test "a stand is offered stocking if it has ever been empty, and the rest if it has had bees" {
  tab = open_outfit(restocked_100, restocked: [0])
  others =
    "Foulbrood, Bad temper, Inspected clean, Bought queen, Superseded, Died out, Comb destroyed"
  for (hive, offered) in [(108, Text("Stocked")), (101, others), (100, "Stocked, {others}")] {
    select(tab, hive)
    expect tab.texts(css(".dock .actions button")).join(", ") == offered
  }

  record(tab, "Stocked", "1970-02-10")
  expect notices(tab) == ["Refused. That would put two colonies on 100 on 10 Feb."]
}

test "a mark for stands on several pallets goes to just the colonies that are alive" {
  tab = open_outfit(restocked_100, restocked: [0])
  tab.key_down("shift")
  for hive in [100, 105, 106, 108] { select(tab, hive) }
  tab.key_up("shift")
  record(tab, "Bought queen", "1970-02-10")
  expect saved(tab)[3..] == [12, 6].map(colony => entry(colony, 40, :bought_queen))
  expect notices(tab) == ["Bought queen into 100, 10 Feb, and 1 more"]
}

test "a mark that none of a pallet's hives can have is refused with a reason" {
  tab = open_outfit([link(:split, 0, 8, 17)])
  before = stored(tab)
  tab.click("P3")
  record(tab, "Bad temper", "1970-01-11")
  expect tab.is_visible("Refused. 108 wasn't alive on 11 Jan: it began on 18 Jan.")
  tab.click("P1")
  record(tab, "Comb destroyed", "1970-01-11")
  expect tab.is_visible(
    "Refused. Only a dead-out's comb can be destroyed, and 100 wouldn't be one on 11 Jan."
  )
  expect stored(tab) == before and tab.is_disabled("Undo")
}
