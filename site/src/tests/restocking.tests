// Which stand a split or a stocking goes to, and which of its colonies an entry belongs to.
import test_tabs { css }
import ../rules/helpers { entry, link }
import ./pages {
  click_lane, drag, lift, listed, names, notices, open_outfit, pick, record, redate, saved, select,
  stored, tags, tone_of, warnings,
}

with test_tabs

const old_100 = "100 (ended 11 Jan)"

test "empty stands are stocked by the pallet" {
  tab = open_outfit([link(:split, 0, 9, 5)])
  tab.click("P3")
  record(tab, "Stocked", "1970-01-21")
  expect saved(tab)[1..] == [8, 10, 11].map(colony => entry(colony, 20, :stocked))
}

test "a pallet's splits restock the dead-outs on the pallet that they're dropped on" {
  deaths = [1, 3, 6, 7].map(colony => entry(colony, 10, :died))
  tab = open_outfit(deaths)
  before = stored(tab)
  tab.click("By the pallet")
  lift(tab, 104, 100, 30)
  said = tab.texts(css(".drag-caption"))[0]
  expect said.ends_with("the dead-outs 101 (ended 11 Jan) and 103 (ended 11 Jan).")
  expect tab.count(css(".ghosts .line")) == 2
  tab.pointer_up()
  expect tab.is_visible(said)
  for split in ["101 split from 104", "103 split from 105"] {
    expect tone_of(tab, "{split}, 31 Jan") == "unlit"
  }

  tab.click("Undo")
  expect stored(tab) == before
}

test "a split on a living hive gets a new pallet, and so do a pallet's that don't fit" {
  by_pallet = each(false, true)
  tab = open_outfit(
    [1, 3, 6, 7].filter(it => it != 6 or not by_pallet).map(it => entry(it, 10, :died))
  )
  if by_pallet { tab.click("By the pallet") }
  drag(tab, "Split", 104, 100, 30)
  expect tags(tab).starts_with("100 101 102 103 112 113 114 115 104")
  expect tab.count(css(".chart .parting")) == 0
}

test "a dead-out with a later entry refuses one split, and is passed over by a pallet's" {
  deaths = [5, 6, 7].map(it => entry(it, 5, :died)) + [0, 1].map(it => entry(it, 10, :died))
  tab = open_outfit(deaths + [entry(0, 40, :found_clean)])
  drag(tab, "Split", 104, 100, 30)
  expect notices(tab)
    == ["Refused. This would pass to another colony on 100: 100 inspected clean, 10 Feb."]
  tab.click("By the pallet")
  drag(tab, "Split", 104, 100, 30)
  expect warnings(tab)
    == ["101 split from 104, 31 Jan. It takes over the comb of the dead-out 101 (ended 11 Jan)."]
}

test "a change that would crowd a stand or pass on an entry is refused" {
  marks = [entry(0, 20, :foulbrood(none)), entry(12, 40, :found_clean)]
  tab = open_outfit([entry(0, 10, :died), entry(12, 30, :stocked)] + marks, restocked: [0])
  pick(tab, 100, "100 died out")
  tab.click("Delete")
  expect tab.is_visible("Refused. That would put two colonies on 100 on 31 Jan.")
  pick(tab, 100, "100 stocked")
  redate(tab, "1970-01-16")
  refused = "Refused. This would pass to another colony on 100:"
  expect tab.is_visible("{refused} Foulbrood in {old_100}, 21 Jan.")
  tab.click("Delete")
  expect tab.is_visible("{refused} 100 inspected clean, 10 Feb.") and tab.is_disabled("Undo")
  redate(tab, "1970-01-26")
  expect listed(tab)[1] == "{old_100} P1 Found 21 Jan. Restocked, 26 Jan"
  tab.reload()
  expect listed(tab)[1] == "{old_100} P1 Found 21 Jan. Restocked, 26 Jan"
}

test "an entry that's given a new date goes to the colony of that day" {
  lives = [entry(1, 10, :died), entry(12, 30, :stocked)]
  tab = open_outfit(lives[..] + [link(:brood, 0, 1, 5)], restocked: [1])
  select(tab, 101)
  tab.click(css(".history button", showing: "Brood"))
  redate(tab, "1970-01-21")
  expect tab.is_visible("Refused. 101 wasn't alive on 21 Jan: it died out on 11 Jan.")
  redate(tab, "1970-01-31")
  expect saved(tab)[2..] == [link(:brood, 0, 12, 30)]
}

test "sharing a stand makes no queens kin" {
  tab = open_outfit([entry(0, 5, :bad_temper), link(:split, 0, 8, 5), entry(0, 10, :died)])
  parent = each(104, 108)
  drag(tab, "Split", parent, 100, 30)
  drag(tab, "Daughter queen", 100, 102, 40)
  tab.click("Temper")
  expect listed(tab).last() == "108 P3 Daughter of {old_100} since 6 Jan"
  if parent == 108 {
    expect names(tab) == [old_100, "100", "102", "108"]
    expect listed(tab)[2..4].all(row => row.contains("Descendant of {old_100}"))
    return
  }

  expect names(tab) == [old_100, "108"]
  tab.click("Ancestry")
  click_lane(tab, 100, 35)
  expect tab.texts(css(".lineage.tone-queen .hive-chip")) == ["100", "104"]
  expect tab.texts(css(".lineage.tone-comb .hive-chip")) == ["104", old_100]
}
