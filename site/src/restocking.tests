// The owner's cases for restocking, on the real page.
import test_tabs { BrowserTab, css }
import ./pages { drag, due, listed, mark, names, open_outfit, pick, saved, tone_of }
import ./rules/helpers { entry, link }

with test_tabs

const old_100 = "100 (ended 11 Jan)"
const takeover = "100 took over the comb of 100 (ended 11 Jan), 31 Jan"

fn restocked_with_foulbrood_in(hive: Int) -> BrowserTab {
  tab = open_outfit([link(:brood, 1, 0, 5), entry(0, 10, :died)])
  drag(tab, "Split", 104, 100, 30)
  drag(tab, "Borrowed brood", 100, 105, 40)
  mark(tab, hive, "Foulbrood", "1970-02-20")
  tab
}

test "foulbrood goes on through a dead-out's comb" {
  tab = restocked_with_foulbrood_in(101)
  expect names(tab) == [old_100, "100", "101", "105"] and due(tab) == ["100", "105"]
  expect listed(tab)[1] == "{old_100} P1 Got brood from 101, 6 Jan. Restocked, 31 Jan"
  expect tone_of(tab, takeover) == "exposed" and tab.count(css(".pallet")) == 3
  tab.click("Download the list")
  expect tab.downloads()[0].text().replace("\"", "").lines()[1..] == [
    "Home,P1,{old_100},Got brood from 101, 6 Jan.,no,Restocked, 31 Jan",
    "Home,P1,100,Got all comb from {old_100}, 31 Jan.,yes,",
    "Home,P1,101,Found 20 Feb.,no,Has foulbrood",
    "Ridge,P2,105,Got brood from 100, 10 Feb.,yes,",
  ]
}

test "destroying the comb stops the trace, and Undo brings it back" {
  tab = restocked_with_foulbrood_in(101)
  before = listed(tab)
  mark(tab, 100, "Comb destroyed", "1970-01-21")
  expect listed(tab)[1..] == [
    "{old_100} P1 Got brood from 101, 6 Jan. Comb destroyed, 21 Jan",
    "101 P1 Found 20 Feb. Has foulbrood",
  ]
  expect tab.is_visible("Nothing left to inspect")
  expect tab.count(css(".chart .takeover")) == 0 and tab.count(css(".glow")) == 2
  tab.click("Undo")
  expect listed(tab) == before
  expect tone_of(tab, takeover) == "exposed" and tab.count(css(".glow")) == 4
  for day in [31, 10] {
    mark(tab, 100, "Comb destroyed", "1970-01-{day}")
    expect tab.has_text(css("body"), "100 wouldn't be one on {day} Jan.") and listed(tab) == before
  }
}

test "foulbrood is traced back into a dead-out's comb, unless that was destroyed" {
  tab = restocked_with_foulbrood_in(100)
  expect names(tab) == [old_100, "100", "101", "104", "105"] and due(tab) == ["101", "104", "105"]
  expect listed(tab)[2].ends_with("Has foulbrood") and tone_of(tab, takeover) == "source"
  expect tab.texts(css(".by-yard .hive-chip.tone-source")) == [old_100, "101", "104"]
  tab.click("Edit Foulbrood in 100, 20 Feb")
  expect tab.is_visible(css(".dock button", text: takeover))
  mark(tab, 100, "Comb destroyed", "1970-01-21")
  expect names(tab) == ["100", "104", "105"]
  tab.click("Edit Foulbrood in 100, 20 Feb")
  tab.type("Suspect since", "1970-01-01")
  tab.click("Save")
  expect saved(tab).last()?.event == :foulbrood(0) and names(tab) == ["100", "104", "105"]
}

test "a colony that's stocked on infected comb is due from the next day" {
  tab = open_outfit([entry(0, 5, :foulbrood(none)), entry(0, 10, :died)])
  mark(tab, 100, "Stocked", "1970-01-11")
  expect saved(tab)[1..] == [entry(0, 9, :died), entry(12, 10, :stocked)]
  tab.click("Undo")
  mark(tab, 100, "Stocked", "1970-01-31")
  expect tab.has_text(css("body"), "the dead-out {old_100}. Foulbrood was found in that comb.")
  expect due(tab) == ["100"]
    and listed(tab)[1..] == [
      "{old_100} P1 Found 6 Jan. Restocked, 31 Jan",
      "100 P1 Got all comb from {old_100}, 31 Jan.",
    ]
  tab.type("Inspected on", "1970-01-31")
  tab.click("100 is clean")
  expect tab.is_visible("Refused. An inspection of 100 only counts from 1 Feb.")
  tab.type("Inspected on", "1970-02-01")
  tab.click("100 is clean")
  expect listed(tab)[2].ends_with("Clean, 1 Feb")
  drag(tab, "Borrowed brood", 100, 105, 20)
  expect tab.is_visible("Refused. 100 wasn't alive on 21 Jan: it died out on 11 Jan.")
}

test "a colony that was merged away leaves no comb" {
  tab = open_outfit([entry(0, 5, :foulbrood(none)), link(:merge, 0, 1, 10)])
  drag(tab, "Split", 104, 100, 30)
  drag(tab, "Borrowed brood", 100, 105, 40)
  expect names(tab) == [old_100, "101"] and tab.count(css(".chart .takeover")) == 0
  drag(tab, "Merge", 101, 100, 50)
  expect names(tab) == [old_100, "100", "101"] and due(tab) == ["100"]
  expect tab.texts(css(".cleared li")) == ["Brood from 100 into 105, 10 Feb 10 days before"]
}

test "sharing a stand makes no queens kin" {
  tab = open_outfit([entry(0, 5, :bad_temper), link(:split, 0, 8, 5), entry(0, 10, :died)])
  parent = each(104, 108)
  drag(tab, "Split", parent, 100, 30)
  drag(tab, "Daughter queen", 100, 102, 40)
  tab.click("Temper")
  expect listed(tab).last() == "108 P3 Daughter of {old_100} since 6 Jan"
  if parent == 108 {
    expect names(tab) == [old_100, "100", "102", "108"]
    expect listed(tab)[2..4].all(row => row.contains("Descendant of {old_100}"))
    return
  }

  expect names(tab) == [old_100, "108"]
  tab.click("Ancestry")
  pages.click_lane(tab, 100, 35)
  expect tab.texts(css(".lineage.tone-queen .hive-chip")) == ["100", "104"]
  expect tab.texts(css(".lineage.tone-comb .hive-chip")) == ["104", old_100]
}

test "a pallet's splits restock the dead-outs on the pallet that they're dropped on" {
  deaths = [1, 3, 6, 7].map(colony => entry(colony, 10, :died))
  tab = open_outfit(deaths)
  before = pages.stored(tab)
  tab.click("By the pallet")
  pages.lift(tab, 104, 100, 30)
  said = tab.texts(css(".drag-caption"))[0]
  expect said.ends_with("the dead-outs 101 (ended 11 Jan) and 103 (ended 11 Jan).")
  expect tab.count(css(".ghosts .line")) == 2
  tab.pointer_up()
  expect tab.is_visible(said)
  for split in ["101 split from 104", "103 split from 105"] {
    expect tone_of(tab, "{split}, 31 Jan") == "unlit"
  }

  tab.click("Undo")
  expect pages.stored(tab) == before
}

test "a split on a living hive gets a new pallet, and so do a pallet's that don't fit" {
  by_pallet = each(false, true)
  tab = open_outfit(
    [1, 3, 6, 7].filter(it => it != 6 or not by_pallet).map(it => entry(it, 10, :died))
  )
  if by_pallet { tab.click("By the pallet") }
  drag(tab, "Split", 104, 100, 30)
  expect pages.tags(tab).starts_with("100 101 102 103 112 113 114 115 104")
  expect tab.count(css(".chart .parting")) == 0
}

test "a change that would crowd a stand or pass on an entry is refused" {
  marks = [entry(0, 20, :foulbrood(none)), entry(12, 40, :found_clean)]
  tab = open_outfit([entry(0, 10, :died), entry(12, 30, :stocked)] + marks, restocked: [0])
  pick(tab, 100, "100 died out")
  tab.click("Delete")
  expect tab.is_visible("Refused. That would put two colonies on 100 on 31 Jan.")
  pick(tab, 100, "100 stocked")
  pages.redate(tab, "1970-01-16")
  refused = "Refused. This would pass to another colony on 100:"
  expect tab.is_visible("{refused} Foulbrood in {old_100}, 21 Jan.")
  tab.click("Delete")
  expect tab.is_visible("{refused} 100 inspected clean, 10 Feb.") and tab.is_disabled("Undo")
  pages.redate(tab, "1970-01-26")
  expect listed(tab)[1] == "{old_100} P1 Found 21 Jan. Restocked, 26 Jan"
  tab.reload()
  expect listed(tab)[1] == "{old_100} P1 Found 21 Jan. Restocked, 26 Jan"
}
