// The parts that the panels share.
import ../drawing/lighting { Tone }
import ../rules/records { ColonyId }
import ../rules/words
import ../state/book
import ../state/selecting
import ../state/tracing
import ../state/viewing

// The marks that can be traced, each of which can be switched off.
pub view Marks() {
  <ul class="marks">
    for mark in tracing.marks key mark {
      is_on = not book.focus.switched_off.has(mark)
      <li class.off={not is_on}>
        <label>
          <input type="checkbox" checked={is_on} on.change={book.toggle_trace(mark)}/>
          {words.dated_entry(book.current, mark)}
        </label>
        if tracing.marks.size > 1 {
          <button
            class="link"
            aria-label="Only {words.dated_entry(book.current, mark)}"
            on.click={book.switch_off_all_but(mark)}
          >
            "Only"
          </button>
        }
        <button
          class="link"
          aria-label="Edit {words.dated_entry(book.current, mark)}"
          on.click={selecting.pick_entries([mark])}
        >
          "Edit"
        </button>
      </li>
    }
  </ul>
}

pub view Swatch(tone: Tone, children: view()) {
  <li class="tone-{tone.name}"><i></i> children()</li>
}

fn show(colony: ColonyId) {
  viewing.go_to([book.records.stand_of(colony)], as_of: book.current.cards[colony].start()?.day)
}

// A colony's name, in the color that the trace gives it. A click finds it in the diagram.
pub view HiveChip(colony: ColonyId) {
  tone = tracing.lit.tone_of(colony)
  ending = words.ending(book.current, colony)

  <button class="plain hive-chip tone-{tone.name}" on.click={show(colony)}>
    {book.records.tag(colony)}
    if not ending.is_empty() { <span class="ending">{ending}</span> }
  </button>
}
