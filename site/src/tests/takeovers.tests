// A dead-out's comb, which the next colony takes over unless it's destroyed.
import test_tabs { BrowserTab, css }
import ../rules/helpers { entry, link }
import ./pages {
  drag, due, lift, listed, mark, names, next_life_of, open_outfit, record, saved, select, tone_of,
}

with test_tabs

const takes_over = "It takes over the comb of the dead-out 100 (ended 11 Jan)."
const old_100 = "100 (ended 11 Jan)"
const takeover = "100 took over the comb of 100 (ended 11 Jan), 31 Jan"

test "a split that's dropped on a dead-out lands there, and the page says so before and after" {
  tab = open_outfit([entry(0, 10, :died)])
  lift(tab, 104, 100, 30)
  said = "100 split from 104, 31 Jan. {takes_over}"
  expect tab.texts(css(".drag-caption")) == [said]
  tab.pointer_up()
  expect tab.is_visible(said) and tab.count(css(".drag-caption")) == 0
  expect tab.count(css(".pallet")) == 3 and next_life_of(tab, 100) == [30, 99]
}

test "stocking says that foulbrood was found in the comb, unless that was destroyed" {
  tab = open_outfit([
    entry(0, 5, :foulbrood(none)), entry(0, 10, :died), entry(0, 20, :comb_destroyed),
  ])
  select(tab, 100)
  record(tab, "Stocked", "1970-01-31")
  expect tab.is_visible("100 stocked, 31 Jan")
  tab.click(css(".history button", showing: "destroyed"))
  tab.click("Delete")
  expect tab.has_text(css("body"), "{takes_over} Foulbrood was found in that comb.")
}

fn restocked_with_foulbrood_in(hive: Int) -> BrowserTab {
  tab = open_outfit([link(:brood, 1, 0, 5), entry(0, 10, :died)])
  drag(tab, "Split", 104, 100, 30)
  drag(tab, "Borrowed brood", 100, 105, 40)
  mark(tab, hive, "Foulbrood", "1970-02-20")
  tab
}

test "foulbrood goes on through a dead-out's comb" {
  tab = restocked_with_foulbrood_in(101)
  expect names(tab) == [old_100, "100", "101", "105"] and due(tab) == ["100", "105"]
  expect listed(tab)[1] == "{old_100} P1 Got brood from 101, 6 Jan. Restocked, 31 Jan"
  expect tone_of(tab, takeover) == "exposed" and tab.count(css(".pallet")) == 3
  tab.click("Download the list")
  expect tab.downloads()[0].text().replace("\"", "").lines()[1..] == [
    "Home,P1,{old_100},Got brood from 101, 6 Jan.,no,Restocked, 31 Jan",
    "Home,P1,100,Got all comb from {old_100}, 31 Jan.,yes,",
    "Home,P1,101,Found 20 Feb.,no,Has foulbrood",
    "Ridge,P2,105,Got brood from 100, 10 Feb.,yes,",
  ]
}

test "destroying the comb stops the trace, and Undo brings it back" {
  tab = restocked_with_foulbrood_in(101)
  before = listed(tab)
  mark(tab, 100, "Comb destroyed", "1970-01-21")
  expect listed(tab)[1..] == [
    "{old_100} P1 Got brood from 101, 6 Jan. Comb destroyed, 21 Jan",
    "101 P1 Found 20 Feb. Has foulbrood",
  ]
  expect tab.is_visible("Nothing left to inspect")
  expect tab.count(css(".chart .takeover")) == 0 and tab.count(css(".glow")) == 2
  tab.click("Undo")
  expect listed(tab) == before
  expect tone_of(tab, takeover) == "exposed" and tab.count(css(".glow")) == 4
  for day in [31, 10] {
    mark(tab, 100, "Comb destroyed", "1970-01-{day}")
    expect tab.has_text(css("body"), "100 wouldn't be one on {day} Jan.") and listed(tab) == before
  }
}

test "foulbrood is traced back into a dead-out's comb, unless that was destroyed" {
  tab = restocked_with_foulbrood_in(100)
  expect names(tab) == [old_100, "100", "101", "104", "105"] and due(tab) == ["101", "104", "105"]
  expect listed(tab)[2].ends_with("Has foulbrood") and tone_of(tab, takeover) == "source"
  expect tab.texts(css(".by-yard .hive-chip.tone-source")) == [old_100, "101", "104"]
  tab.click("Edit Foulbrood in 100, 20 Feb")
  expect tab.is_visible(css(".dock button", text: takeover))
  mark(tab, 100, "Comb destroyed", "1970-01-21")
  expect names(tab) == ["100", "104", "105"]
  tab.click("Edit Foulbrood in 100, 20 Feb")
  tab.type("Suspect since", "1970-01-01")
  tab.click("Save")
  expect saved(tab).last()?.event == :foulbrood(0) and names(tab) == ["100", "104", "105"]
}

test "a colony that's stocked on infected comb is due from the next day" {
  tab = open_outfit([entry(0, 5, :foulbrood(none)), entry(0, 10, :died)])
  mark(tab, 100, "Stocked", "1970-01-11")
  expect saved(tab)[1..] == [entry(0, 9, :died), entry(12, 10, :stocked)]
  tab.click("Undo")
  mark(tab, 100, "Stocked", "1970-01-31")
  expect tab.has_text(css("body"), "the dead-out {old_100}. Foulbrood was found in that comb.")
  expect due(tab) == ["100"]
    and listed(tab)[1..] == [
      "{old_100} P1 Found 6 Jan. Restocked, 31 Jan",
      "100 P1 Got all comb from {old_100}, 31 Jan.",
    ]
  tab.type("Inspected on", "1970-01-31")
  tab.click("100 is clean")
  expect tab.is_visible("Refused. An inspection of 100 only counts from 1 Feb.")
  tab.type("Inspected on", "1970-02-01")
  tab.click("100 is clean")
  expect listed(tab)[2].ends_with("Clean, 1 Feb")
  drag(tab, "Borrowed brood", 100, 105, 20)
  expect tab.is_visible("Refused. 100 wasn't alive on 21 Jan: it died out on 11 Jan.")
}

test "a colony that was merged away leaves no comb" {
  tab = open_outfit([entry(0, 5, :foulbrood(none)), link(:merge, 0, 1, 10)])
  drag(tab, "Split", 104, 100, 30)
  drag(tab, "Borrowed brood", 100, 105, 40)
  expect names(tab) == [old_100, "101"] and tab.count(css(".chart .takeover")) == 0
  drag(tab, "Merge", 101, 100, 50)
  expect names(tab) == [old_100, "100", "101"] and due(tab) == ["100"]
  expect tab.texts(css(".cleared li")) == ["Brood from 100 into 105, 10 Feb 10 days before"]
}

test "a pallet's comb is destroyed in the dead-outs that can have it, which are no longer due" {
  before = [
    link(:brood, 0, 1, 5), entry(0, 5, :foulbrood(none)), entry(0, 10, :died), entry(1, 10, :died),
    entry(2, 10, :died), entry(2, 30, :found_clean),
  ]
  tab = open_outfit(before)
  tab.click("P1")
  record(tab, "Comb destroyed", "1970-01-21")
  expect saved(tab)[before.size..] == [0, 1].map(colony => entry(colony, 20, :comb_destroyed))
  expect listed(tab)[1..] == [
    "100 P1 Found 6 Jan. Comb destroyed, 21 Jan",
    "101 P1 Got brood from 100, 6 Jan. Comb destroyed, 21 Jan",
  ]
  expect tab.is_visible("Nothing left to inspect")
  for (hive, why) in [
    (101, "The comb of 101 can only be destroyed once."),
    (102, "This would come after the comb was destroyed on 22 Jan: 102 inspected clean, 31 Jan."),
    (103, "Only a dead-out's comb can be destroyed, and 103 wouldn't be one on 22 Jan."),
  ] {
    select(tab, hive)
    record(tab, "Comb destroyed", "1970-01-22")
    expect tab.is_visible("Refused. {why}")
  }
}
