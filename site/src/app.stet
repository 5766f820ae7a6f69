import extra/panes { Pane, Panes }
import widgets/dialog
import widgets/toasts
import widgets/tooltips
import ./state/keys
import ./state/rescuing
import ./views/diagram { Diagram }
import ./views/dock { Dock }
import ./views/forms/forms { OpenForm }
import ./views/masthead { Masthead }
import ./views/printout { Printout }
import ./views/toolbar { Toolbar }
import ./views/traces { Traces }

// A saved season that can't be read is only discarded once that's been confirmed.
claim before rescuing.discard(_) { dialog.confirm returned true }

const side_by_side = [
  Pane { label: "Diagram", least: 400 },
  Pane { label: "Traces", size: 340, least: 300, most: 600, collapses: true },
]

const stacked = [
  Pane { label: "Diagram", least: 200 },
  Pane { label: "Traces", size: 200, least: 44 },
]

// style.css changes the layout at the same width.
const narrow = "(max-width: 760px)"

var is_narrow = Window.matches_media(narrow)

task watch_window {
  loop {
    await Window.wait_for(["resize"])
    @is_narrow = Window.matches_media(narrow)
  }
}

view Page() {
  <div class="app" on.keydown={keys.press(event)}>
    <Masthead/>
    <main>
      <Panes
        key={@is_narrow}
        panes={if @is_narrow { stacked } else { side_by_side }}
        is_stacked={@is_narrow}
      >
        view pane(index) {
          if index == 0 { <div class="desk"><Toolbar/><Diagram/><Dock/></div> } else { <Traces/> }
        }
      </Panes>
    </main>
    <Printout/>
    <OpenForm/>
    <dialog.ConfirmDialog/>
    <tooltips.Tooltips/>
    <toasts.ToastList/>
  </div>
}
