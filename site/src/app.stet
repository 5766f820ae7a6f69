import extra/panes { Pane, Panes }
import widgets/dialog
import widgets/toasts
import widgets/tooltips
import ./views/diagram { Diagram }
import ./views/dock { Dock }
import ./views/forms/forms { OpenForm }
import ./views/traces { Traces }
import ./views/masthead { Masthead }
import ./views/printout { Printout }
import ./views/toolbar { Toolbar }

const side_by_side = [
  Pane { label: "Diagram", least: 400 },
  Pane { label: "Traces", size: 340, least: 290, most: 600, collapses: true },
]

view Page() {
  <div class="app">
    <Masthead/>
    <main>
      <Panes panes={side_by_side}>
        view pane(index) {
          if index == 0 {
            <div class="desk"><Toolbar/><Diagram/><Dock/></div>
          } else {
            <Traces/>
          }
        }
      </Panes>
    </main>
    <Printout/>
    <OpenForm/>
    <dialog.ConfirmDialog/>
    <tooltips.Tooltips/>
    <toasts.ToastList/>
  </div>
}
