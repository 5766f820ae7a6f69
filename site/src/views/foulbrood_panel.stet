// The panel for foulbrood: what was found, and the inspection list that comes of it.
import icons { Icon }
import extra/data_table
import ../rules/checklist { Stop }
import ../rules/records { Entry }
import ../rules/words
import ../state/book
import ../state/days
import ../state/editing
import ../state/seasons
import ../state/tracing
import ./dates
import ./marks { HiveChip, Marks, Swatch }

pub view FoulbroodPanel() {
  <Marks/>
  if tracing.marks.is_empty() {
    <p class="empty">
      "No foulbrood has been found. To trace a case, select its colony and mark it."
    </p>
  } else if tracing.stops.is_empty() {
    <p class="empty">"Tick a finding to trace it."</p>
  } else {
    <ul class="swatches">
      <Swatch tone={:source}>"Came from"</Swatch>
      <Swatch tone={:exposed}>"Went to"</Swatch>
      <Swatch tone={:cleared}>"Left in time"</Swatch>
    </ul>
    <InspectionList/>
    <Cleared/>
  }
}

const columns = [
  data_table.column("yard", "Yard", hidden: true),
  data_table.column("hive", "Hive", sortable: false, width: 78, cell_class: "wrap"),
  data_table.column("why", "Why", sortable: false, cell_class: "wrap"),
  data_table.column("is_clean", "Clean", sortable: false, width: 48),
]

view InspectionList() {
  live table = data_table.table(tracing.stops, stop => "{stop.colony}", columns, is_paged: false)
  live due = tracing.stops.filter(stop => stop.is_due)
  live yard_count = Set.of(@due.map(stop => stop.yard)).size

  <header>
    <hgroup>
      <h2>"Inspection list"</h2>
      <p class="tally">
        if @due.is_empty() {
          "Nothing left to inspect"
        } else {
          "{@due.size.with_noun("hive", "hives")} to open in {@yard_count.with_noun("yard", "yards")}"
        }
      </p>
    </hgroup>
    <button
      class="ghost icon"
      aria-label="Print the list"
      data-tip="Print the list"
      on.click={Window.print()}
    >
      <Icon name={icons.printer}/>
    </button>
    <button
      class="ghost icon"
      aria-label="Download the list"
      data-tip="Download as CSV"
      on.click={seasons.download_list()}
    >
      <Icon name={icons.download}/>
    </button>
  </header>
  <label class="inspected-on">
    "Inspected on"
    <input type="date" value={days.inspected_on.text} on.input={days.type_inspected_on(value)}/>
  </label>
  <data_table.GroupedTable
    table={@table}
    label="Inspection list"
    group_by="yard"
    cards={false}
    class="by-yard"
  >
    view cell(stop, field) { <Cell stop={stop} field={field}/> }
  </data_table.GroupedTable>
}

view Cell(stop: Stop, field: Str) {
  match field {
    "hive" => {
      <HiveChip colony={stop.colony}/>
      <small>" {stop.pallet}"</small>
    }
    "is_clean" => if stop.is_due or stop.is_clean {
      <input
        type="checkbox"
        aria-label="{stop.hive} is clean"
        checked={stop.is_clean}
        on.mousedown={dates.leave_unfinished(event, days.inspected_on.day)}
        on.change={editing.toggle_clean(stop.colony)}
      />
    }
    else => {
      <span class.muted={not stop.is_due}>{stop.why}</span>
      if not stop.state.is_empty() { <strong>" {stop.state}"</strong> }
    }
  }
}

view Cleared() {
  live links = tracing.lit.links_in(:cleared).sorted_by(link => link.day)

  if @links.is_empty() { return }
  <section class="cleared">
    <h3>"Left before the suspect frames arrived"</h3>
    <ul>
      for link in @links key link {
        <li>{words.dated_entry(book.current, link)} <small>" {alibi(link)}"</small></li>
      }
    </ul>
  </section>
}

fn alibi(link: Entry) -> Text {
  source = link.source() else return ""
  day = tracing.outbreak.visits.get(source)?.suspect_from(book.current) else return ""
  "{(Int(day) - link.day).with_noun("day", "days")} before"
}
