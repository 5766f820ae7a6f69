// The lanes and the calendar, with search and folding.
import test_tabs { css }
import ../rules/helpers { entry, link }
import ./pages { drag, life_of, next_life_of, open_outfit, place_of, select, tags }

with test_tabs

test "a yard counts its living colonies, and folds away with its links still attached" {
  tab = open_outfit([entry(0, 5, :died), link(:split, 1, 8, 9), link(:merge, 2, 3, 9)])
  expect tab.texts(css(".heading")) == ["Home 2 alive", "Ridge 5 alive"]
  tab.click(css(".heading", showing: "Home"))
  expect tags(tab) == "104 105 106 107 108 109 110 111"
  expect tab.attribute(css(".chart .arc"), "data-tip") == "108 split from 101, 10 Jan"
  tab.click("Fold all yards")
  expect tags(tab) == ""
  tab.click("Unfold all yards")
  expect tab.count(css(".lane")) == 12 and tab.count(css(".chart .arc")) == 2
}

test "a search finds hives, pallets and yards, even in a folded yard" {
  tab = open_outfit()
  tab.click(css(".heading", showing: "Ridge"))
  tab.type("Search", "102, p3,")
  expect tags(tab) == "102 108 109 110 111"
  tab.type("Search", "HOM")
  expect tags(tab) == "100 101 102 103"
  tab.type("Search", "wasp")
  expect tab.is_visible("No hive, pallet or yard matches “wasp”.")
  tab.click("Clear the search")
  expect tags(tab) == "100 101 102 103"
}

test "the calendar fits the window until it's zoomed" {
  tab = open_outfit()
  expect not tab.overflows_horizontally(css(".diagram"))
  tab.click("Zoom in")
  expect tab.overflows_horizontally(css(".diagram"))
}

test "lanes, links and marks are drawn on their own hives and days" {
  tab = open_outfit([link(:split, 1, 9, 12), link(:merge, 9, 2, 70), entry(5, 33, :died)])
  expect [101, 105, 109].map(hive => life_of(tab, hive)) == [[0, 99], [0, 33], [12, 70]]
  expect place_of(tab, ".chart .kind-split circle") == ("101", 12)
  expect place_of(tab, ".chart .kind-split path:last-of-type") == ("109", 12)
  expect place_of(tab, ".chart .kind-merge path:last-of-type") == ("102", 70)
  expect place_of(tab, ".chart .died") == ("105", 33)
}

test "a stand's colonies share its lane and its number, through a search and a new name" {
  tab = open_outfit(
    [entry(1, 10, :died), link(:split, 4, 12, 30), link(:merge, 2, 3, 10), entry(13, 11, :stocked)],
    restocked: [1, 2],
  )
  expect tab.count(css(".lane")) == 12 and tab.texts(css(".heading"))[0] == "Home 4 alive"
  expect [101, 102].map(hive => next_life_of(tab, hive)) == [[30, 99], [11, 99]]
  expect place_of(tab, ".lane[data-hive='102'] .parting") == ("102", 11)
  expect place_of(tab, ".chart .takeover .line") == ("101", 20)
  expect place_of(tab, ".chart .kind-split path:last-of-type") == ("101", 30)
  select(tab, 101)
  expect tab.texts(css(".history li"))
    == ["1 Jan 101 (ended 11 Jan) stocked", "11 Jan 101 died out", "31 Jan 101 split from 104"]
  tab.click("Rename")
  tab.type("This hive's tag", "Blue")
  tab.click("Save names")
  tab.type("Search", "blue")
  expect tags(tab) == "Blue" and tab.count(css(".lane .comb")) == 2
}

test "a split that's made during a search stays in view" {
  tab = open_outfit()
  tab.type("Search", "100, 104")
  drag(tab, "Split", 100, 104, 10)
  expect tags(tab) == "100 104 108"
}
