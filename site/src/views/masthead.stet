// The bar along the top of the page.
import icons { Icon }
import widgets/menus { Menu, MenuItem }
import ../state/asking
import ../state/book
import ../state/editing
import ../state/rescuing
import ../state/seasons
import ../state/viewing

pub view Masthead() {
  <header class="masthead">
    <h1>"Queen " <span>"&"</span> " Comb Lines"</h1>
    <input
      id="search"
      class="search"
      type="search"
      aria-label="Search"
      placeholder="Hives, pallets or yards: 117, P12, canal"
      value={viewing.query}
      on.input={viewing.search_for(value)}
    />
    <div class="cluster end">
      <button class="ghost" disabled={not book.can_undo} on.click={editing.undo()}>
        <Icon name={icons.undo_2}/> <span class="roomy">"Undo"</span>
      </button>
      <button class="ghost" disabled={not book.can_redo} on.click={editing.redo()}>
        <Icon name={icons.redo_2}/> <span class="roomy">"Redo"</span>
      </button>
      <button class="ghost" on.click={asking.open(:link)}>
        <Icon name={icons.spline}/> <span class="roomy">"Add a link"</span>
      </button>
      <button class="ghost" on.click={asking.open(:pallets)}>
        <Icon name={icons.grid_2x2_plus}/> <span class="roomy">"Add pallets"</span>
      </button>
      <SeasonMenu/>
      <button class="ghost icon" aria-label="Help" data-tip="Help" on.click={asking.open(:help)}>
        <Icon name={icons.circle_question_mark}/>
      </button>
    </div>
  </header>
  for text in rescuing.texts { <UnreadableSeason text={text}/> }
}

view UnreadableSeason(text: Str) {
  <div class="alert warning unreadable">
    <span>"A season saved in this browser couldn't be read. It's kept until you discard it."</span>
    <button class="small" on.click={rescuing.download(text)}>"Download its text"</button>
    <button class="small" on.click={rescuing.ask_to_discard(text)}>"Discard it…"</button>
  </div>
}

view SeasonMenu() {
  <Menu class="ghost">
    view label() {
      <Icon name={icons.calendar_range}/> <span class="roomy">"Season"</span>
    }
    <MenuItem on.click={seasons.download()}>"Download this season"</MenuItem>
    <MenuItem on.click={asking.open(:file)}>"Open a season…"</MenuItem>
    <MenuItem on.click={asking.open(:dates)}>"Change its dates…"</MenuItem>
    <MenuItem on.click={asking.open(:new_season)}>"Start an empty season…"</MenuItem>
    <MenuItem on.click={seasons.load_invented()}>"Load the invented season…"</MenuItem>
  </Menu>
}
