// Blaming the frames that came on one day, and correcting them afterward.
import test_tabs { BrowserTab, css }
import ../rules/helpers { entry, link }
import ./pages {
  due, left_in_time, listed, mark, names, notices, open_blamed_loan, open_outfit, pick, redate,
  saved, stored, warnings,
}

with test_tabs

const split = link(:split, 0, 8, 17)
const all_suspect = "For the finding of 20 Feb, all of 100's comb is suspect again."

test "blaming one lot of frames clears the comb that left before they came" {
  tab = open_outfit([
    link(:split, 0, 8, 10), link(:brood, 4, 0, 20), entry(0, 50, :foulbrood(none)),
  ])
  expect tab.texts(css(".by-yard .hive-chip")) == ["100", "104", "108"]
  tab.click(css(".chart .mark"))
  tab.click(css(".dock button", text: "Brood from 104 into 100, 21 Jan"))
  expect tab.texts(css(".by-yard .hive-chip")) == ["100", "104"]
  expect tab.value("Suspect since") == "1970-01-21"
}

fn suspect_since(date: Str) -> Text {
  "For the finding of 20 Feb, 100 is now suspect since {date}."
}

fn findings(tab: BrowserTab) -> List<Text> { tab.texts(css(".marks label")) }

test "a finding follows its blamed loan to an earlier date, and Undo and Redo move both" {
  tab = open_blamed_loan()
  before = stored(tab)
  pick(tab, 101, "Brood")
  redate(tab, "1970-01-15")
  after = [split, link(:brood, 1, 0, 14), entry(0, 50, :foulbrood(14))]
  expect due(tab) == ["101", "108"] and left_in_time(tab) == [] and saved(tab) == after
  expect warnings(tab) == ["Change to Brood from 101 into 100, 15 Jan. {suspect_since("15 Jan")}"]
  tab.press("ctrl+z")
  expect stored(tab) == before and due(tab) == ["101"]
  tab.click("Redo")
  tab.reload()
  expect saved(tab) == after and due(tab) == ["101", "108"]
}

test "a finding follows its blamed loan to a later date" {
  tab = open_blamed_loan()
  pick(tab, 101, "Brood")
  redate(tab, "1970-01-25")
  expect findings(tab) == ["Foulbrood in 100 (suspect since 25 Jan), 20 Feb"]
  expect due(tab) == ["101"] and left_in_time(tab) == ["108 split from 100, 18 Jan 7 days before"]
  expect warnings(tab) == ["Change to Brood from 101 into 100, 25 Jan. {suspect_since("25 Jan")}"]
}

test "all the comb is suspect again if the blamed loan is deleted, or comes after the finding" {
  tab = open_blamed_loan()
  pick(tab, 101, "Brood")
  if each(true, false) { tab.click("Delete") } else { redate(tab, "1970-02-25") }
  expect findings(tab) == ["Foulbrood in 100, 20 Feb"] and due(tab) == ["108"]
  expect warnings(tab) is [said] and said.ends_with(". {all_suspect}")
}

test "one notice says what became of each finding, and one Undo puts them all back" {
  found = [50, 60].map(day => entry(0, day, :foulbrood(20)))
  tab = open_outfit([split, link(:brood, 1, 0, 20)] + found)
  before = stored(tab)
  pick(tab, 101, "Brood")
  redate(tab, "1970-02-25")
  change = "Change to Brood from 101 into 100, 25 Feb"
  expect notices(tab)
    == ["{change}. {all_suspect} For the finding of 2 Mar, 100 is now suspect since 25 Feb."]
  expect due(tab) == ["101", "108"]
  tab.click("Undo")
  expect tab.is_visible("Undone: {change}") and stored(tab) == before and due(tab) == ["101"]
}

test "a finding stays as it is when frames that it doesn't blame get a new date" {
  tab = open_blamed_loan()
  pick(tab, 108, "split")
  redate(tab, "1970-01-10")
  expect findings(tab) == ["Foulbrood in 100 (suspect since 21 Jan), 20 Feb"]
  expect saved(tab).last() == link(:split, 0, 8, 9) and warnings(tab) == []
}

test "a finding is suspect from the earliest of the lots that came on its day" {
  tab = open_blamed_loan([link(:brood, 2, 0, 20)])
  pick(tab, 101, "Brood")
  redate(tab, "1970-01-25")
  expect findings(tab) == ["Foulbrood in 100 (suspect since 21 Jan), 20 Feb"]
  expect due(tab) == ["101", "102"] and warnings(tab) == []
  tab.click("Undo")
  pick(tab, 101, "Brood")
  redate(tab, "1970-01-15")
  expect findings(tab) == ["Foulbrood in 100 (suspect since 15 Jan), 20 Feb"]
  expect due(tab) == ["101", "102", "108"]
}

test "a day that was typed blames its frames too, and a finding that follows them is switched on" {
  tab = open_outfit([split, link(:brood, 1, 0, 20), entry(0, 50, :foulbrood(none))])
  tab.click("Edit Foulbrood in 100, 20 Feb")
  tab.type("Suspect since", "1970-01-21")
  tab.click("Save")
  tab.click(css(".marks input"))
  pick(tab, 101, "Brood")
  redate(tab, "1970-01-15")
  expect due(tab) == ["101", "108"]
}

fn blame_a_takeover() -> BrowserTab {
  tab = open_outfit([link(:brood, 1, 0, 5), entry(0, 10, :died)])
  mark(tab, 100, "Stocked", "1970-01-31")
  mark(tab, 100, "Foulbrood", "1970-02-20")
  tab.click("Edit Foulbrood in 100, 20 Feb")
  tab.click(css(".dock button", showing: "took over"))
  tab
}

test "a finding follows its blamed takeover when the restocking gets a new date" {
  tab = blame_a_takeover()
  pick(tab, 100, "100 stocked")
  redate(tab, "1970-01-21")
  expect names(tab) == ["100 (ended 11 Jan)", "100", "101"] and due(tab) == ["101"]
  expect listed(tab)[1].ends_with("Restocked, 21 Jan")
  expect findings(tab) == ["Foulbrood in 100 (suspect since 21 Jan), 20 Feb"]
  expect warnings(tab).has("Change to 100 stocked, 21 Jan. {suspect_since("21 Jan")}")
}

test "destroying the comb of a blamed takeover deletes that lot" {
  tab = blame_a_takeover()
  mark(tab, 100, "Comb destroyed", "1970-01-21")
  expect findings(tab) == ["Foulbrood in 100, 20 Feb"]
  expect tab.texts(css("[data-kind]", showing: "destroyed"))
    == ["Comb of 100 (ended 11 Jan) destroyed, 21 Jan. {all_suspect} ×"]
}
