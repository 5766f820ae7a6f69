// Whole seasons: their dates, their files, and their saved copies in the browser.
import json
import random
import test_tabs { BrowserTab, TabStorageArea, css, open_tab, wait }
import ../rules/helpers { entry, link, outfit }
import ./pages { drag, exposing_104, lift, open_file, open_outfit, saved, select, stored, tags }

with test_tabs

test "two tabs share one season, and neither can undo the other's work" {
  first = open_outfit()
  second = open_tab("/")
  drag(first, "Merge", 100, 101, 10)
  lift(first, 102, 108, 30)
  drag(second, "Merge", 102, 103, 20)
  first.pointer_up()
  expect saved(first) == [link(:merge, 0, 1, 10), link(:merge, 2, 3, 20)]
  expect first.count(css(".chart .arc")) == 2 and first.is_disabled("Undo")
}

test "a season is downloaded, replaced by an empty one and opened again" {
  tab = open_outfit(exposing_104)
  tab.click("Season")
  tab.click("Download this season")
  tab.click("Season")
  tab.click("Start an empty season…")
  tab.click("Start")
  expect tab.is_visible("This season has no hives yet.")
  open_file(tab, tab.downloads()[0].body)
  expect saved(tab) == exposing_104
  tab.click("Undo")
  expect tags(tab) == ""
}

test "a file that isn't a season changes nothing" {
  tab = open_outfit(exposing_104)
  open_file(tab, "[]".bytes)
  expect tab.is_visible("That file isn't a season, or it breaks one of the rules.")
  expect saved(tab) == exposing_104
}

test "the dates can be changed, but not so as to leave an entry out" {
  tab = open_outfit(exposing_104)
  tab.click("Season")
  tab.click("Change its dates…")
  tab.type("Last day", "1969-12-01")
  expect tab.is_disabled("Save dates")
  tab.type("Last day", "1970-02-19")
  tab.click("Save dates")
  expect tab.is_visible("Refused. That would leave out: Foulbrood in 100, 20 Feb.")
  tab.type("Last day", "1970-02-20")
  tab.click("Save dates")
  expect tab.texts(css(".month")) == ["Jan", "Feb"]
}

test "new dates that leave out the day from which a hive is suspect are refused for that" {
  tab = open_outfit(exposing_104)
  change_first_day(tab, "1969-12-01")
  tab.click("Edit Foulbrood in 100, 20 Feb")
  tab.type("Suspect since", "1969-12-05")
  tab.click("Save")
  change_first_day(tab, "1970-01-01")
  expect tab.has_text(css("body"), "Refused. That would leave out: Foulbrood in 100")
}

fn change_first_day(tab: BrowserTab, date: Str) {
  tab.click("Season")
  tab.click("Change its dates…")
  tab.type("First day", date)
  tab.click("Save dates")
}

test "a season from the first builds' storage opens, and is saved where a crash can't take it" {
  tab = open_outfit(exposing_104)
  expect tab.stored(:local, "season") is not none and tab.stored(:unsent, "season") is none
  tab.click("104 is clean")
  ticked = outfit(exposing_104 + [entry(4, 50, :found_clean)])
  expect tab.stored(:unsent, "season") == json.encode(ticked.records)
  tab.reload()
  expect tab.is_checked("104 is clean")
}

test "a saved season that can't be read is reported" {
  tab = open_tab("/")
  tab.store(each(TabStorageArea.unsent, TabStorageArea.local), "season", "scribble")
  tab.reload()
  expect tab.has_text(css(".alert"), "couldn't be read") and tab.count(css(".yard")) == 8
}

fn record_a_death(tab: BrowserTab, hive: Int) {
  select(tab, hive)
  tab.click(css(".dock button", text: "Died out"))
}

test "a saved season that can't be read can be downloaded until it's discarded" {
  set_time_limit(120s)
  tab = open_tab("/")
  tab.store(each(TabStorageArea.unsent, TabStorageArea.local), "season", "scribble")
  tab.reload()
  record_a_death(tab, 101)
  edited = stored(tab)
  expect edited.entries.last() is some(death) and death.colony == 0 and death.event == :died
  tab.reload()
  expect tab.count(css(".alert")) == 1
  tab.click("Download its text")
  expect tab.downloads().map(it => it.text()) == ["scribble"]
  tab.click("Discard it…")
  tab.click("Discard")
  tab.reload()
  expect tab.count(css(".alert")) == 0 and stored(tab) == edited
  expect tab.count(css(".lane[data-hive='101'] .died")) == 1
}

// What each warning's download holds.
fn rescued(tab: BrowserTab) -> List<List<u8>> {
  List.filled_by(tab.count(css(".alert")), at => {
    earlier = tab.downloads().size
    tab.click(in_warning(at, "Download its text"))
    wait(2s)  // After ten downloads in a row, the next has to wait its turn.
    expect tab.downloads().size == earlier + 1
    tab.downloads()[earlier].body
  })
}

fn in_warning(at: Int, button: Str) -> Text {
  css(":nth-child({at + 1} of .alert) button", text: button)
}

test "every unreadable text is offered exactly, in both tabs, until it alone is discarded" {
  set_time_limit(5m)
  var dice = random.new(each(1..=3)), kept = Set<List<u8>>()
  tabs = [open_outfit(exposing_104), open_tab("/")]
  whole = json.encode(outfit().records)
  damaged: List<Text> = [
    "",
    "\u{feff} bé\r\n\"🐝\"\t",
    whole.first_bytes(200),
    whole.replace("\"101\"", "\"100\""),
  ]

  for _ in 0..20 {
    tab = tabs[dice.below(2)]
    match dice.below(8) {
      0..=1 => {
        // Only the page's own writes are under test, so no text is put over one that's unread.
        if damaged.has(tab.stored(:unsent, "season") else whole) { continue }
        text = damaged[dice.below(damaged.size)]
        tab.store(:unsent, "season", text)
        kept.add(text.bytes)
      }
      2..=3 => record_a_death(tab, 101 + dice.below(7))
      4 => if tab.is_enabled("Undo") { tab.click("Undo") }
      5 => tab.reload()
      else => if rescued(tab).first() is some(text) {
        is_confirmed = dice.below(3) > 0
        tab.click(in_warning(0, "Discard it…"))
        tab.click(if is_confirmed { "Discard" } else { "Cancel" })
        if is_confirmed { kept.swap_remove(text) }
      }
    }

    for either in tabs { expect rescued(either).sorted() == kept.keys().sorted() }
  }
}

test "a discard leaves the latest edit and its Undo, even one that there was no room to save" {
  tab = open_outfit(exposing_104)
  tab.store(:unsent, "season", "scribble")
  tab.set_storage_full(each(false, true))
  record_a_death(tab, 101)
  expect rescued(tab) == ["scribble".bytes]
  tab.set_storage_full(false)
  tab.click("Discard it…")
  tab.click("Discard")
  expect tab.count(css(".lane .died")) == 1 and tab.is_enabled("Undo")
  expect saved(tab) == exposing_104[..] + [entry(1, 50, :died)]
    and tab.stored_keys(:unsent) == ["season"]
}

test "the invented season is loaded only once that's confirmed" {
  tab = open_outfit(exposing_104)
  for (answer, yards) in [("Cancel", 2), ("Load", 8)] {
    tab.click("Season")
    tab.click("Load the invented season…")
    tab.click(answer)
    expect tab.count(css(".yard")) == yards
  }
}

test "a file or a save with names that differ only by a no-break space isn't opened" {
  set_time_limit(120s)
  tab = open_outfit(exposing_104)
  tab.click("Season")
  tab.click("Download this season")
  (name, twin) = each(("102", "101"), ("Ridge", "Home"))
  text = tab.downloads()[0].text().replace("\"{name}\"", "\"{twin}\u{a0}\"")
  open_file(tab, text.bytes)
  expect stored(tab) == outfit(exposing_104).records
  expect tab.is_visible("That file isn't a season, or it breaks one of the rules.")
  tab.store(:unsent, "season", text)
  tab.reload()
  expect tab.has_text(css(".alert"), "couldn't be read") and rescued(tab) == [text.bytes]
}
