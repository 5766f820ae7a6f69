// The traces of foulbrood, and the inspection list on screen, in its download and in print.
import test_tabs { css, role }
import ../rules/helpers { entry, link }
import ./pages { exposing_104, glow_of, listed, open_outfit, select, tags, tone_of }

with test_tabs

const spread_over_two_yards = [
  link(:brood, 5, 0, 4),
  link(:brood, 6, 5, 9),
  link(:split, 1, 8, 17),
  link(:brood, 0, 1, 19),
  link(:split, 1, 9, 29),
  link(:daughter, 0, 2, 29),
  entry(9, 40, :died),
  entry(0, 50, :foulbrood(none)),
]

test "the inspection list goes by yard, and says why each hive is on it" {
  tab = open_outfit(spread_over_two_yards)
  expect listed(tab) == [
    "Home 2",
    "100 P1 Found 20 Feb. Has foulbrood",
    "101 P1 Got brood from 100, 20 Jan.",
    "Ridge 2",
    "105 P2 Gave brood to 100, 5 Jan.",
    "109 P3 Got a split from 101, 30 Jan. Dead-out: check the comb",
  ]
  expect tab.texts(css(".tally")) == ["3 hives to open in 2 yards"]
  expect tab.texts(css(".cleared li")) == ["108 split from 101, 18 Jan 2 days before"]
}

test "the diagram lights the comb's path, from the day that it arrived" {
  tab = open_outfit(spread_over_two_yards)
  expect tone_of(tab, "Brood from 105 into 100, 5 Jan") == "source"
  expect tone_of(tab, "Brood from 106 into 105, 10 Jan") == "unlit"
  expect tone_of(tab, "108 split from 101, 18 Jan") == "cleared"
  expect tone_of(tab, "109 split from 101, 30 Jan") == "exposed"
  expect tone_of(tab, "Daughter of 100 into 102, 30 Jan") == "unlit"
  expect glow_of(tab, 100, "infected") == [0, 99] and glow_of(tab, 105, "source") == [0, 4]
  expect glow_of(tab, 101, "exposed") == [19, 99] and glow_of(tab, 109, "exposed") == [29, 40]
  expect tab.texts(css(".lit-count")) == ["2 traced", "2 traced"]
  tab.click("Only traced")
  expect tags(tab) == "100 101 105 108 109"
}

test "a hive that's suspect from before it was split off is only lit from its first day" {
  tab = open_outfit([link(:split, 0, 8, 40), entry(8, 50, :foulbrood(10))])
  expect glow_of(tab, 108, "infected") == [40, 99]
}

test "a finding that's switched off lights nothing" {
  tab = open_outfit(spread_over_two_yards)
  tab.click("Foulbrood in 100, 20 Feb")
  expect tab.count(css(".glow")) == 0 and tab.is_visible("Tick a finding to trace it.")
}

test "several findings make one list, and each can be traced alone" {
  tab = open_outfit(spread_over_two_yards + [entry(6, 60, :foulbrood(none))])
  expect listed(tab).has("105 P2 Got brood from 106, 10 Jan. Gave brood to 100, 5 Jan.")
  tab.click("Only Foulbrood in 106, 2 Mar")
  expect tab.texts(css(".by-yard .hive-chip")) == ["105", "106"]
}

test "a folded yard keeps its part of the trace" {
  tab = open_outfit(spread_over_two_yards)
  before = listed(tab)
  tab.click(css(".heading", showing: "Home"))
  expect tab.count(css(".summary .glow")) == 2 and tab.count(css(".summary .mark")) == 1
  expect listed(tab) == before
}

test "comb from a possible source hasn't left in time" {
  tab = open_outfit([
    link(:brood, 1, 0, 10), link(:brood, 1, 2, 15), link(:brood, 0, 1, 30),
    entry(0, 50, :foulbrood(none)),
  ])
  expect tab.texts(css(".by-yard .hive-chip")) == ["100", "101"]
  expect tone_of(tab, "Brood from 101 into 102, 16 Jan") == "unlit"
  expect tab.count(css(".cleared li")) == 0
  select(tab, 100)
  tab.click(css(".history button", showing: "11 Jan"))
  tab.click("Delete")
  expect tone_of(tab, "Brood from 101 into 102, 16 Jan") == "cleared"
  expect tab.texts(css(".cleared li")) == ["Brood from 101 into 102, 16 Jan 15 days before"]
}

test "switching a finding off doesn't clear the comb that it exposed" {
  tab = open_outfit([
    entry(1, 10, :foulbrood(none)), link(:split, 1, 8, 15), link(:brood, 0, 1, 30),
    entry(0, 50, :foulbrood(none)),
  ])
  expect tone_of(tab, "108 split from 101, 16 Jan") == "exposed"
  expect tab.texts(css(".by-yard .hive-chip")) == ["100", "101", "108"]
  tab.click("Foulbrood in 101, 11 Jan")
  expect tab.texts(css(".by-yard .hive-chip")) == ["100", "101"]
  expect tone_of(tab, "108 split from 101, 16 Jan") == "unlit"
  expect tab.count(css(".cleared li")) == 0
}

test "the inspection list has a pallet that's moved in its new yard" {
  tab = open_outfit([link(:brood, 0, 4, 19), entry(0, 50, :foulbrood(none))])
  tab.click("P2")
  tab.click("Move pallet")
  tab.click(role(:menuitemradio, "Home"))
  expect listed(tab)
    == ["Home 2", "100 P1 Found 20 Feb. Has foulbrood", "104 P2 Got brood from 100, 20 Jan."]
}

test "the inspection list is downloaded and printed" {
  tab = open_outfit(exposing_104)
  tab.click("Download the list")
  expect tab.downloads()[0].text().replace("\"", "").lines()[1..] == [
    "Home,P1,100,Found 20 Feb.,no,Has foulbrood",
    "Ridge,P2,104,Got brood from 100, 20 Jan.,yes,",
  ]
  tab.set_printing(true)
  expect tab.texts(css("h2")) == ["Home", "Ridge"]
  expect tab.texts(css(".printout .due")) == ["104 on P2. Got brood from 100, 20 Jan."]
}

test "the list tells a stand's colonies apart on screen, in its download and in print" {
  tab = open_outfit(exposing_104[..] + [entry(4, 30, :died), entry(12, 40, :stocked)], restocked: [
    4,
  ])
  expect tab.texts(css(".by-yard .hive-chip")) == ["100", "104 (ended 31 Jan)", "104"]
  tab.click("Download the list")
  expect tab.downloads()[0].text().replace("\"", "").lines()[2..] == [
    "Ridge,P2,104 (ended 31 Jan),Got brood from 100, 20 Jan.,no,Restocked, 10 Feb",
    "Ridge,P2,104,Got all comb from 104 (ended 31 Jan), 10 Feb.,yes,",
  ]
  tab.set_printing(true)
  expect tab.texts(css(".printout strong")) == ["100", "104 (ended 31 Jan)", "104"]
  expect tab.texts(css(".printout .due strong")) == ["104"]
}
