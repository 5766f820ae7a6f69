import extra/panes { Pane, Panes }
import widgets/toasts
import widgets/tooltips
import ./views/diagram { Diagram }
import ./views/dock { Dock }
import ./views/forms/forms { OpenForm }
import ./views/traces { Traces }
import ./views/toolbar { AddButtons, Search, Toolbar, UndoButtons }

const side_by_side = [
  Pane { label: "Diagram", least: 400 },
  Pane { label: "Traces", size: 340, least: 290, most: 600, collapses: true },
]

view Page() {
  <div class="app">
    <header class="masthead">
      <h1>"Queen " <span>"&"</span> " Comb Lines"</h1><Search/>
      <div class="cluster end"><UndoButtons/><AddButtons/></div>
    </header>
    <main>
      <Panes panes={side_by_side}>
        view pane(index) {
          if index == 0 {
            <div class="desk"><Toolbar/><Diagram/><Dock/></div>
          } else {
            <Traces/>
          }
        }
      </Panes>
    </main>
    <OpenForm/>
    <tooltips.Tooltips/>
    <toasts.ToastList/>
  </div>
}
