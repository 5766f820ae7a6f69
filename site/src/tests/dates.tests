// The day that a mark is saved on, and dates that are half typed.
import random
import test_tabs { BrowserTab, css, role }
import time
import ../rules/drawn
import ../rules/helpers { entry, link }
import ../rules/records { ColonyId, Day }
import ./pages { click_lane, drag, open_outfit, record, saved, select }

with test_tabs

test "a mark is refused while its day is impossible, half typed or blank, until that's put right" {
  set_time_limit(120s)
  tab = open_outfit()
  click_lane(tab, 100, 20)
  hives: List<ColonyId> = if each(false, true) { [0, 1, 2, 3] } else { [0] }
  if hives.size > 1 { tab.click("P1") }
  tab.focus("Day to record")
  match each(0..4) {
    0 => for digit in "0231".chars { tab.press("{digit}") }
    1 => tab.press("backspace")
    2 => tab.press("0")
    else => tab.type("Day to record", "")
  }

  for what in ["Foulbrood", "Inspected clean"] {
    tab.click(css(".dock button", text: what))
    expect saved(tab) == [] and tab.is_disabled("Undo")
    expect tab.is_visible("Refused. The day to record is blank, half typed or impossible.")
  }

  record(tab, "Foulbrood", "1970-02-20")
  expect saved(tab) == hives.map(colony => entry(colony, 50, :foulbrood(none)))
}

test "whatever was typed or clicked before it, a mark is saved on the day on show or not at all" {
  set_time_limit(5m)
  var dice = random.new(each(1..=3))
  tab = open_outfit()
  for _ in 0..20 {
    match dice.below(8) {
      0 => tab.reload()
      1 => click_lane(tab, 104, dice.below(100))
      2 => tab.press_in(role(:button, "Help"), "escape")
      else => {}
    }

    by_pallet = dice.below(3) == 0
    if by_pallet { tab.click("P1") } else { select(tab, 100) }
    if dice.below(3) == 0 {
      tab.type("Day to record", "1970-0{1 + dice.below(4)}-{drawn.one_of(edit dice, [10, 28])}")
    }

    tab.focus("Day to record")
    for _ in 0..dice.below(5) {
      tab.press(drawn.one_of(edit dice, ["0", "1", "2", "3", "backspace", "up", "down", "right"]))
    }

    // A shortcut only works once the focus has left the field.
    is_shortcut = dice.below(2) == 0
    if is_shortcut { tab.focus(role(:button, "Help")) }
    shown = tab.value("Day to record")
    if is_shortcut { tab.press("t") } else { tab.click(css(".dock button", text: "Bad temper")) }
    expect tab.value("Day to record") == shown
    if time.Date.parse(shown)?.day_number() is some(day) and 0 <= day <= 99 {
      expect saved(tab) == [0, 1, 2, 3][..if by_pallet { 4 } else { 1 }].map(
        colony => entry(colony, day, :bad_temper)
      )
      tab.click("Undo")
    }

    expect saved(tab) == []
  }
}

fn ancestry(tab: BrowserTab) -> List<Text> {
  tab.texts(css(".panel h2, .lineage.tone-comb .hive-chip"))
}

test "a half-typed day loses its flag, while Ancestry and a new link keep the last whole one" {
  tab = open_outfit([link(:brood, 1, 0, 20), link(:brood, 2, 0, 40)])
  flag = css(".flag.selected")
  tab.click("Ancestry")
  click_lane(tab, 100, 30)
  expect ancestry(tab) == ["Hive 100 on 31 Jan", "101"] and tab.texts(flag) == ["31 Jan"]
  tab.press_in("Day to record", "backspace")
  expect ancestry(tab) == ["Hive 100 on 31 Jan", "101"] and tab.count(flag) == 0
  tab.click("Add a link")
  expect tab.value("On") == "1970-01-31"
  tab.click("Cancel")
  click_lane(tab, 100, 45)
  expect tab.value("Day to record") == "1970-02-15"
  expect ancestry(tab) == ["Hive 100 on 15 Feb", "102", "101"]
}

test "until a day is chosen, a new link has that of the latest entry, even if the field is blank" {
  tab = open_outfit([link(:brood, 1, 0, 20)])
  select(tab, 100)
  tab.type("Day to record", "")
  drag(tab, "Borrowed brood", 102, 103, 40)
  tab.click("Add a link")
  expect tab.value("On") == "1970-02-10"
}

test "a day that's typed says which of a stand's colonies Ancestry shows" {
  tab = open_outfit([entry(0, 10, :died), entry(12, 30, :stocked)], restocked: [0])
  tab.click("Ancestry")
  select(tab, 100)
  for date in ["1970-01-06", ""] {
    tab.type("Day to record", date)
    expect ancestry(tab) == ["Hive 100 (ended 11 Jan) on 6 Jan"]
  }
}

test "a mark's button takes the focus from a whole date, but not from one that's half typed" {
  tab = open_outfit()
  click_lane(tab, 100, 20)
  is_whole = each(false, true)
  tab.press_in("Day to record", if is_whole { "up" } else { "backspace" })
  tab.click(css(".dock button", text: "Bad temper"))
  expect tab.is_focused("Day to record") != is_whole
}

test "no other click that dates a mark finishes a date that's half typed" {
  set_time_limit(120s)
  before = [
    link(:brood, 0, 1, 0), entry(0, 31, :foulbrood(none)), entry(4, 50, :foulbrood(40)),
    entry(6, 50, :foulbrood(none)),
  ]
  tab = open_outfit(before)
  (opener, field, button) = each(
    ("Disease", "Inspected on", "101 is clean"),
    ("Edit Foulbrood in 104 (suspect since 10 Feb), 20 Feb", "Suspect since", "Save"),
    ("Edit Foulbrood in 106, 20 Feb", "Date", "Save"),
    ("Add pallets", "Since", "Add"),
  )

  tab.click(opener)
  if field == "Since" { tab.type("Yard, or the name of a new one", "Marsh") }

  // This goes over the day of the month.
  tab.press_in(field, "right")
  tab.press("0")
  tab.click(button)
  expect saved(tab) == before and tab.is_disabled("Undo")
}
