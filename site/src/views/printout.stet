// The inspection list as it's printed, to take round the yards. It never shows on the screen.
import ../rules/words
import ../state/book
import ../state/tracing

pub view Printout() {
  if tracing.stops.is_empty() { return }
  <article class="printout">
    <h1>"Inspection list"</h1>
    <p>{tracing.switched_on.map(mark => words.dated_entry(book.current, mark)).join("; ")}</p>
    for yard in book.records.yards key yard.name {
      stops = tracing.stops.filter(stop => stop.yard == yard.name)
      if stops.is_empty() { continue }
      <h2>{yard.name}</h2>
      <ul>
        for stop in stops key stop.colony {
          <li class.due={stop.is_due}>
            <strong>{stop.name}</strong> " on {stop.pallet}. {stop.why} " <em>{stop.state}</em>
          </li>
        }
      </ul>
    }
  </article>
}
