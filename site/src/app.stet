import widgets/tooltips
import ./views/diagram { Diagram }

view Page() {
  <div class="app">
    <header class="masthead"><h1>"Queen " <span>"&"</span> " Comb Lines"</h1></header>
    <main><Diagram/></main>
    <tooltips.Tooltips/>
  </div>
}
