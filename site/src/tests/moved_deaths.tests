// Restocking a stand on the day that its colony died.
import test_tabs { css }
import ../rules/helpers { entry, link }
import ../rules/outfit
import ../rules/records { Calendar, Event, Records }
import ./pages {
  drag, due, lift, listed, mark, names, open_outfit, open_season, pick, record, redate, saved,
  select, stored,
}

with test_tabs

const old_100 = "100 (ended 30 Jan)"
const split = "100 split from 104, 31 Jan, moving 100's death to 30 Jan"
const takeover = ". It takes over the comb of the dead-out {old_100}."

test "a split lands on the hive that died that day, and Undo and Redo move the death with it" {
  tab = open_outfit([entry(0, 30, :died)])
  before = stored(tab)
  lift(tab, 104, 100, 30)
  expect tab.texts(css(".drag-caption")) == [split + takeover] and stored(tab) == before
  tab.pointer_up()
  after = [entry(0, 29, :died), link(:split, 4, 12, 30)]
  expect tab.is_visible(split + takeover) and saved(tab) == after
  expect tab.count(css(".pallet")) == 3
  tab.click("Undo")
  expect stored(tab) == before and tab.is_disabled("Undo") and tab.is_visible("Undone: {split}")
  tab.click("Redo")
  expect saved(tab) == after and tab.is_visible("Redone: {split}")
  tab.reload()
  select(tab, 100)
  expect tab.texts(css(".history li"))[1..] == ["30 Jan 100 died out", "31 Jan 100 split from 104"]
}

test "Add a link moves the death too, and says so even if there's no comb to take over" {
  ending = [Event.died, :comb_destroyed][..each(1, 2)]
  tab = open_outfit(ending.map(it => entry(0, 30, it)))
  tab.click("Add a link")
  tab.type("From hive", "104")
  tab.type("To yard or stand", "100")
  tab.type("On", "1970-01-31")
  said = split + if ending.size == 1 { takeover } else { "" }
  expect tab.texts(css(".verdict")) == [said]
  tab.click("Add link")
  expect tab.is_visible(said) and tab.count(css(".verdict")) == 0
  expect saved(tab) == ending.map(it => entry(0, 29, it)) + [link(:split, 4, 12, 30)]
}

test "foulbrood goes on through comb that's restocked on the day of the death" {
  tab = open_outfit([link(:brood, 1, 0, 5)])
  mark(tab, 100, "Died out", "1970-01-31")
  mark(tab, 100, "Stocked", "1970-01-31")
  expect tab.is_visible("100 stocked, 31 Jan, moving 100's death to 30 Jan{takeover}")
  mark(tab, 101, "Foulbrood", "1970-02-20")
  expect names(tab) == [old_100, "100", "101"] and due(tab) == ["100"]
  expect listed(tab)[1] == "{old_100} P1 Got brood from 101, 6 Jan. Restocked, 31 Jan"
}

test "comb that was destroyed that day moves back with the death, and stops the trace" {
  tab = open_outfit([link(:brood, 1, 0, 5), entry(0, 30, :died), entry(0, 30, :comb_destroyed)])
  mark(tab, 100, "Stocked", "1970-01-31")
  expect tab.count(css("[data-kind]", showing: "100 stocked")) == 1
  expect tab.is_visible("100 stocked, 31 Jan, moving 100's death to 30 Jan")
  expect saved(tab)[1..]
    == [entry(0, 29, :died), entry(0, 29, :comb_destroyed), entry(12, 30, :stocked)]
  mark(tab, 101, "Foulbrood", "1970-02-20")
  expect names(tab) == [old_100, "101"] and tab.is_visible("Nothing left to inspect")
  expect listed(tab)[1] == "{old_100} P1 Got brood from 101, 6 Jan. Comb destroyed, 30 Jan"
}

test "a pallet's splits move a death only where they land" {
  earlier = [1, 6, 7].map(colony => entry(colony, 10, :died))
  tab = open_outfit(earlier + [entry(3, 30, :died)])
  tab.click("By the pallet")
  lift(tab, 104, 100, 30)
  said = "101 split from 104, 31 Jan, and 1 more, moving 103's death to 30 Jan. "
    + "They take over the comb of the dead-outs 101 (ended 11 Jan) and 103 (ended 30 Jan)."
  expect tab.texts(css(".drag-caption")) == [said]
  tab.pointer_up()
  expect tab.is_visible(said) and stored(tab).colonies[12..].map(it => it.tag) == ["101", "103"]
  expect saved(tab)
    == earlier + [entry(3, 29, :died), link(:split, 4, 12, 30), link(:split, 5, 13, 30)]
}

test "a pallet's splits that don't fit get a new pallet, and move no death" {
  deaths = [entry(1, 10, :died), entry(7, 10, :died), entry(3, 30, :died)]
  tab = open_outfit(deaths)
  tab.click("By the pallet")
  lift(tab, 104, 100, 30)
  expect tab.texts(css(".drag-caption"))
    == ["112 split from 104, 31 Jan, and 2 more, on a new pallet"]
  tab.pointer_up()
  expect saved(tab) == deaths + [4, 5, 6].map(from => link(:split, from, from + 8, 30))
  expect not tab.has_text(css("body"), "death")
}

test "stocking a pallet moves each of that day's deaths, but not a merge" {
  merge = link(:merge, 2, 3, 30)
  tab = open_outfit([entry(0, 30, :died), entry(1, 30, :died), merge])
  before = stored(tab)
  tab.click("P1")
  record(tab, "Stocked", "1970-01-31")
  expect tab.has_text(css("body"), "and 1 more, moving the deaths of 100 and 101 to 30 Jan.")
  stockings = [12, 13].map(colony => entry(colony, 30, :stocked))
  after = [merge, entry(0, 29, :died), entry(1, 29, :died)] + stockings
  expect saved(tab) == after and stored(tab).colonies[12..].map(it => it.tag) == ["100", "101"]
  mark(tab, 102, "Stocked", "1970-01-31")
  expect tab.is_visible("Refused. That would put two colonies on 102 on 31 Jan.")
  expect saved(tab) == after
  tab.click("Undo")
  expect stored(tab) == before
}

test "giving a restocking a new date moves no death" {
  tab = open_outfit([entry(0, 30, :died)])
  mark(tab, 100, "Stocked", "1970-02-05")
  pick(tab, 100, "100 stocked")
  redate(tab, "1970-01-31")
  expect tab.is_visible("Refused. That would put two colonies on 100 on 31 Jan.")
  expect saved(tab) == [entry(0, 30, :died), entry(12, 35, :stocked)]
}

test "deleting a restocking leaves the death where it was moved to" {
  tab = open_outfit([entry(0, 30, :died)])
  drag(tab, "Split", 104, 100, 30)
  tab.click("Delete")
  expect saved(tab) == [entry(0, 29, :died)]
}

test "a long caption on the top lane keeps its first lines, which name the deaths, in view" {
  blank = Records { calendar: Calendar { first: 0, last: 99 } }
  var records = outfit.add_pallets(blank, "Home", 2, 8, 0).records
  for colony in 0..8 { records.entries.push(entry(colony, 30, :died)) }
  tab = open_season(records)
  tab.click("By the pallet")
  lift(tab, 109, 101, 30)
  caption = css(".drag-caption")
  expect tab.has_text(caption, "deaths of 101, 102, 103, 104, 105, 106, 107 and 108 to 30 Jan.")
  expect tab.bounding_box(caption).y >= tab.bounding_box(css(".diagram")).y
}
