// Temper, which goes along the queens' lines, and Ancestry.
import test_tabs { css }
import ../rules/helpers { entry, link }
import ../rules/records { Day }
import ./pages { click_lane, drag, glow_of, listed, open_outfit, record, select, tone_of }

with test_tabs

const breeding = [
  link(:daughter, 0, 1, 9),
  link(:daughter, 0, 4, 11),
  link(:split, 1, 8, 19),
  link(:brood, 2, 8, 24),
  entry(4, 29, :bought_queen),
  link(:merge, 6, 7, 29),
]

test "marking a bad temper lights her family, and Undo goes back to the trace before" {
  tab = open_outfit(breeding + [entry(2, 30, :foulbrood(none))])
  disease = listed(tab)
  select(tab, 101)
  record(tab, "Bad temper", "1970-02-10")
  expect listed(tab) == [
    "Home 2",
    "100 P1 Mother of 101 since 1 Jan",
    "101 P1 Bad-tempered since 10 Jan",
    "Ridge 2",
    "104 P2 Sister of 101 12 Jan to 30 Jan",
    "108 P3 Daughter of 101 since 20 Jan",
  ]
  expect tab.texts(css(".tally")) == ["3 of 4 queens still laying"]
  expect glow_of(tab, 101, "hot") == [9, 99] and glow_of(tab, 104, "kin") == [11, 29]
  expect tone_of(tab, "Daughter of 100 into 104, 12 Jan") == "kin"
  expect tone_of(tab, "Brood from 102 into 108, 25 Jan") == "unlit"
  tab.click("Undo")
  expect listed(tab) == disease
  expect tone_of(tab, "Brood from 102 into 108, 25 Jan") == "exposed"
}

test "a colony's two ancestries are shown as they stood on the chosen day" {
  tab = open_outfit(breeding)
  tab.click("Ancestry")
  expect tab.texts(css(".totals li"))
    == ["Colonies alive 8", "Split 1", "Merge 1", "Daughter queen 2", "Borrowed brood 1"]
  select(tab, 108)
  expect tab.texts(css(".lineage.tone-queen .hive-chip")) == ["108", "101", "100"]
  expect tab.texts(css(".lineage.tone-comb .hive-chip")) == ["102", "101"]
  expect glow_of(tab, 101, "queen") == [9, 19] and glow_of(tab, 102, "comb") == [0, 24]
  tab.type("Day to record", "1970-01-24")
  tab.press("enter")
  expect tab.texts(css(".lineage.tone-comb .hive-chip")) == ["101"]
}

test "a daughter who's taken on the day that her mother is replaced has her temper" {
  tab = open_outfit([
    entry(0, 20, :bad_temper), link(:daughter, 0, 1, 20), entry(0, 20, :bought_queen),
    link(:daughter, 0, 2, 21),
  ])
  tab.click("Temper")
  expect listed(tab)
    == ["Home 2", "100 P1 Bad-tempered 1 Jan to 21 Jan", "101 P1 Daughter of 100 since 21 Jan"]
}

test "two established hives swap daughters in a day" {
  tab = open_outfit([link(:daughter, 0, 1, 30)])
  drag(tab, "Daughter queen", 101, 100, 30)
  tab.click("Ancestry")
  for (hive, other) in [(100, 101), (101, 100)] {
    select(tab, hive)
    expect tab.texts(css(".lineage.tone-queen small"))
      == ["Daughter of {other} into {hive}, 31 Jan", "{other} stocked, 1 Jan"]
  }
}

test "Ancestry shows the colony whose day or name was clicked, or the latest for its number" {
  tab = open_outfit([entry(0, 10, :died), entry(12, 30, :stocked)], restocked: [0])
  tab.click("Ancestry")
  click_lane(tab, 100, 20)
  expect tab.texts(css(".panel h2")) == ["Hive 100 (ended 11 Jan) on 11 Jan"]
  select(tab, 100)
  expect tab.texts(css(".panel h2")) == ["Hive 100 on 31 Jan"]
  expect tab.texts(css(".lineage.tone-queen .hive-chip")) == ["100"]
  expect tone_of(tab, "100 took over the comb of 100 (ended 11 Jan), 31 Jan") == "comb"
  click_lane(tab, 100, 40)
  tab.click(css(".lineage.tone-comb .hive-chip"))
  expect tab.texts(css(".panel h2")) == ["Hive 100 (ended 11 Jan) on 11 Jan"]
}
