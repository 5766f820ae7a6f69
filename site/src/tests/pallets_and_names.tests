// Adding pallets, and naming hives and yards.
import test_tabs { css }
import ./pages { open_outfit, saved, select, tags }

with test_tabs

test "pallets are added to a new yard, and Undo takes the yard away too" {
  tab = open_outfit()
  tab.click("Add pallets")
  tab.type("Yard, or the name of a new one", " Marsh ")
  tab.type("Pallets", "2")
  tab.type("Hives on each", "3")
  tab.type("Since", "1971-01-01")
  tab.click("Add")
  expect tab.is_visible("Refused. This season runs from 1 Jan 1970 to 10 Apr 1970.")
  tab.type("Since", "1970-02-01")
  tab.click("Add")
  expect tags(tab).ends_with("111 301 302 303 304 305 306")
  expect tab.texts(css(".heading")).last() == "Marsh 6 alive"
  tab.click("Undo")
  expect tab.count(css(".heading")) == 2 and saved(tab).is_empty()
}

test "a hive can be renamed, but not to a tag that's in use" {
  tab = open_outfit()
  select(tab, 100)
  tab.click("Rename")
  tab.type("This hive's tag", "105")
  tab.click("Save names")
  expect tab.is_visible("Refused. The name 105 is already in use.")
  tab.type("This hive's tag", "Blue 7")
  tab.type("Its yard's name", "Orchard")
  tab.click("Save names")
  expect tags(tab).starts_with("Blue 7 101") and tab.texts(css(".heading"))[0] == "Orchard 4 alive"
}

test "a name that's pasted with a no-break space after it is the same name" {
  tab = open_outfit()
  tab.click("Add pallets")
  tab.type("Yard, or the name of a new one", "Ridge\u{a0}")
  tab.click("Add")
  expect tab.texts(css(".heading")) == ["Home 4 alive", "Ridge 8 alive"]
  tab.type("Search", "100\u{a0}")
  expect tags(tab) == "100"
  select(tab, 100)
  tab.click("Rename")
  tab.type("This hive's tag", "105\u{a0}")
  tab.click("Save names")
  expect tab.is_visible("Refused. The name 105 is already in use.")
}
