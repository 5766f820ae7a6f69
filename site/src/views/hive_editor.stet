// Records what happened to the selected hives, and shows one hive's card.
import time
import ../rules/records { ColonyId, Event }
import ../rules/words
import ../state/book
import ../state/editing
import ../state/selecting
import ./symbols { Sign }

pub const happenings: List<Event> = [
  :foulbrood(none), :bad_temper, :found_clean, :bought_queen, :superseded, :died,
]

pub view HiveEditor(colonies: [ColonyId]) {
  first = colonies.first() else return
  pallet = book.records.colonies[first].pallet
  is_one_pallet = colonies.all(it => book.records.colonies[it].pallet == pallet)

  <header>
    <h2>{words.hives(book.records, colonies)}</h2>
    if is_one_pallet {
      <span class="muted">
        "{words.pallet(pallet)}, {book.records.yards[book.records.yard_of(first)].name}"
      </span>
    }
  </header>
  <div class="actions">
    <input
      type="date"
      aria-label="Day to record"
      value={time.Date.from_day_number(selecting.day)}
      on.change={selecting.set_day(value.day_number())}
    />
    if colonies.any(it => book.current.cards[it].start() is none) { <Record happening={:stocked}/> }
    if colonies.any(it => book.current.cards[it].start() is not none) {
      for happening in happenings key happening { <Record happening={happening}/> }
    }
  </div>
  if colonies.size == 1 { <HiveCard colony={first}/> }
}

view Record(happening: Event) {
  <button class="small" on.click={editing.record(selecting.colonies, happening, selecting.day)}>
    <Sign of={happening}/> {words.event(happening)}
  </button>
}

view HiveCard(colony: ColonyId) {
  entries = book.current.cards[colony].entries.sorted_by(entry => entry.day)

  if entries.is_empty() {
    <p class="muted">"This stand is empty. Stock it, or drag a split onto it."</p>
  }
  <ol class="history">
    for entry in entries key entry {
      <li>
        <button class="plain" on.click={selecting.pick_entries([entry])}>
          <small>{words.date(entry.day)}</small> " "
          <Sign of={entry.event}/> {words.entry(book.records, entry)}
        </button>
      </li>
    }
  </ol>
}
