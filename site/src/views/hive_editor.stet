// Records what happened to the selected hives, and shows one hive's card.
import widgets/menus
import ../rules/records { Event, PalletId, StandId }
import ../rules/words
import ../state/asking
import ../state/book
import ../state/days
import ../state/editing
import ../state/selecting
import ./dates
import ./symbols { Sign }

pub const happenings: List<Event> = [
  :foulbrood(none), :bad_temper, :found_clean, :bought_queen, :superseded, :died, :comb_destroyed,
]

pub view HiveEditor(stands: [StandId]) {
  first = stands.first() else return
  pallet = book.records.colonies[first].pallet
  is_one_pallet = stands.all(it => book.records.colonies[it].pallet == pallet)

  <header>
    <h2>{words.hives(book.records, stands)}</h2>
    if is_one_pallet { <MoveMenu pallet={pallet}/> }
    if stands.size == 1 {
      <button class="small ghost" on.click={asking.open(:rename(first))}>"Rename"</button>
    }
  </header>
  <div class="actions">
    <input
      type="date"
      aria-label="Day to record"
      value={days.to_record.text}
      on.input={days.type_to_record(value)}
    />
    // A mark may be for any day, so a button is offered if the stand was ever empty, or ever had
    // bees. One that's wrong for the day to record is refused, with the reason.
    if stands.any(it => not book.current.has_its_first_colony(it)) {
      <Record happening={:stocked}/>
    }
    if stands.any(it => book.current.was_used(it)) {
      for happening in happenings key happening { <Record happening={happening}/> }
    }
  </div>
  if stands.size == 1 { <HiveCard stand={first}/> }
}

view MoveMenu(pallet: PalletId) {
  home = book.records.pallets[pallet].yard

  <span class="muted">"{words.pallet(pallet)}, {book.records.yards[home].name}"</span>
  <menus.Menu class="small ghost">
    view label() { "Move pallet" }
    for id, yard in book.records.yards key id {
      <menus.RadioItem checked={id == home} on.click={editing.move_pallet(pallet, id)}>
        {yard.name}
      </menus.RadioItem>
    }
  </menus.Menu>
}

view Record(happening: Event) {
  <button
    class="small"
    on.mousedown={dates.leave_unfinished(event, days.to_record.day)}
    on.click={editing.mark(happening)}
  >
    <Sign of={happening}/> {words.event(happening)}
  </button>
}

view HiveCard(stand: StandId) {
  entries = book.current.colonies_on(stand)
    .flat_map(colony => book.current.cards[colony].entries)
    .sorted_by(entry => entry.day)

  if entries.is_empty() {
    <p class="muted">"This stand is empty. Stock it, or drag a split onto it."</p>
  }
  <ol class="history">
    for entry in entries key entry {
      <li>
        <button class="plain" on.click={selecting.pick_entries([entry])}>
          <small>{words.date(book.records, entry.day)}</small> " "
          <Sign of={entry.event}/> {words.entry(book.current, entry)}
        </button>
      </li>
    }
  </ol>
}
