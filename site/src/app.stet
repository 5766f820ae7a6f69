import widgets/tooltips
import ./views/diagram { Diagram }
import ./views/toolbar { Search, Toolbar }

view Page() {
  <div class="app">
    <header class="masthead"><h1>"Queen " <span>"&"</span> " Comb Lines"</h1><Search/></header>
    <main><div class="desk"><Toolbar/><Diagram/></div></main>
    <tooltips.Tooltips/>
  </div>
}
