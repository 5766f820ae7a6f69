// Changes the dates of the selected entries, or deletes them.
import time
import ../rules/comb { moves_comb }
import ../rules/marking
import ../rules/records { Day, Entry }
import ../rules/words
import ../state/book
import ../state/editing
import ./dates { SubmitButton }
import ./symbols { Sign }

pub view EntryEditor(entries: [Entry]) {
  var date = entries.first().map(entry => time.Date.from_day_number(entry.day))
  var since =
    entries.filter_map(entry => comb.finding_of(entry)?.since).min().map(time.Date.from_day_number)

  fn save() {
    day = @date?.day_number() else return
    suspect_from = @since?.day_number()
    editing.amend(entries, entries.map(entry => {
      moved = marking.moved(book.current, entry, day)
      if entry.event is :foulbrood(_) {
        Entry { ..moved, event: :foulbrood(suspect_from) }
      } else {
        moved
      }
    }))
  }

  first = entries.first() else return
  is_finding = first.event is :foulbrood(_)

  <header><Sign of={first.event}/><h2>{words.batch(book.current, entries)}</h2></header>
  <form class="actions" on.submit={save()}>
    <label>"Date" <input type="date" required value={edit @date}/></label>
    if is_finding {
      <label>"Suspect since" <input type="date" value={edit @since}/></label>
    }
    <SubmitButton class="small primary">"Save"</SubmitButton>
    <button class="small" type="button" on.click={editing.remove(entries)}>"Delete"</button>
  </form>
  if is_finding and entries.size == 1 { <Blame finding={first}/> }
}

// Offers each arrival of frames as the day from which the colony is suspect.
view Blame(finding: Entry) {
  arrivals = book.current.history.filter(link => {
    moves_comb(link) and link.colony == finding.colony and link.day <= finding.day
  })

  <div class="actions">
    <span class="muted">"What do you suspect?"</span>
    <Suspicion finding={finding} since={none}>"All its comb"</Suspicion>
    for link in arrivals key link {
      <Suspicion finding={finding} since={link.day}>
        {words.dated_entry(book.current, link)}
      </Suspicion>
    }
  </div>
}

view Suspicion(finding: Entry, since: Day?, children: view()) {
  amended = Entry { ..finding, event: :foulbrood(since) }

  <button
    class="small"
    aria-pressed={amended == finding}
    on.click={editing.amend([finding], [amended])}
  >
    children()
  </button>
}
