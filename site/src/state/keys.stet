// The keyboard shortcuts.
import widgets/shortcuts { Command }
import ../rules/records { Event, LinkKind }
import ./asking
import ./dragging
import ./editing
import ./selecting
import ./viewing

pub type Action =
  | choose(LinkKind)
  | toggle_pallets
  | add_link
  | mark(Event)
  | delete
  | undo
  | redo
  | search
  | toggle_traced
  | back_out
  | help

pub const commands: List<Command<Action>> = [
  Command { id: :choose(:split), label: "Drag splits", keys: "1" },
  Command { id: :choose(:merge), label: "Drag merges", keys: "2" },
  Command { id: :choose(:daughter), label: "Drag daughter queens", keys: "3" },
  Command { id: :choose(:brood), label: "Drag borrowed brood", keys: "4" },
  Command { id: :toggle_pallets, label: "Work by the pallet", keys: "p" },
  Command { id: :add_link, label: "Add a link from a form", keys: "l" },
  Command { id: :mark(:foulbrood(none)), label: "Mark with foulbrood", keys: "f" },
  Command { id: :mark(:bad_temper), label: "Mark as bad-tempered", keys: "t" },
  Command { id: :delete, label: "Delete the selected link", keys: "delete" },
  Command { id: :undo, label: "Undo", keys: "mod+z" },
  Command { id: :redo, label: "Redo", keys: "mod+shift+z" },
  Command { id: :search, label: "Search", keys: "/" },
  Command { id: :toggle_traced, label: "Show only what's traced", keys: "o" },
  Command { id: :back_out, label: "Cancel a drag, or deselect", keys: "escape" },
  Command { id: :help, label: "Help", keys: "?" },
]

// These aren't listed in the help. The last is for a drag that's made with Shift held.
const other_keys: List<Command<Action>> = [
  Command { id: :delete, label: "Delete", keys: "backspace" },
  Command { id: :redo, label: "Redo", keys: "mod+y" },
  Command { id: :back_out, label: "Cancel", keys: "shift+escape" },
]

var listener = shortcuts.Listener()

pub fn press(event: KeyEvent) {
  chosen = @listener.press(event, commands + other_keys) else return
  match chosen {
    :choose(kind) => dragging.choose_kind(kind)
    :toggle_pallets => dragging.set_by_pallet(not dragging.by_pallet)
    :add_link => asking.open(:link)
    :mark(sign) => editing.mark(sign)
    :delete => editing.remove(selecting.entries)
    :undo => editing.undo()
    :redo => editing.redo()
    :search => Window.focus("search")
    :toggle_traced => viewing.show_only_lit(not viewing.shows_only_lit)
    :back_out => back_out()
    :help => asking.open(:help)
  }
}

fn back_out() {
  if dragging.is_pressed { return dragging.cancel() }
  if not selecting.involved.is_empty() { return selecting.clear() }
  viewing.search_for("")
}
