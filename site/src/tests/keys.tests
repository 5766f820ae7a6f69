// The keyboard shortcuts.
import test_tabs { css }
import ../rules/helpers { entry, link }
import ./pages { lift, open_outfit, saved, select }

with test_tabs

test "keys choose the link, delete it, undo and redo" {
  tab = open_outfit()
  tab.press("4")
  tab.key_down("shift")
  lift(tab, 101, 106, 10)
  tab.pointer_up()
  tab.key_up("shift")
  pallet = [0, 1, 2, 3].map(from => link(:brood, from, from + 4, 10))
  expect saved(tab) == pallet
  tab.press("delete")
  expect saved(tab).is_empty()
  tab.press("ctrl+z")
  expect saved(tab) == pallet
  tab.press("ctrl+shift+z")
  expect saved(tab).is_empty()
}

test "a key marks the selection, but not while it's typed in the search" {
  tab = open_outfit()
  tab.press("f")
  select(tab, 100)
  tab.press("t")
  tab.press("/")
  tab.press("f")
  expect saved(tab) == [entry(0, 0, :bad_temper)] and tab.value("Search") == "f"
}

test "Escape cancels a drag, and so does a dialog" {
  tab = open_outfit()
  lift(tab, 100, 108, 10)
  expect tab.count(css(".ghosts")) == 1
  tab.press(each("escape", "shift+escape", "l"))
  expect tab.count(css(".ghosts")) == 0
  tab.pointer_up()
  expect saved(tab).is_empty()
}

test "a drag comes to nothing if its colony is undone from under it" {
  tab = open_outfit()
  lift(tab, 100, 102, 10)
  tab.pointer_up()
  lift(tab, 112, 108, 40)
  tab.press("ctrl+z")
  tab.pointer_up()
  expect saved(tab).is_empty()
}
