// What part of the season is on show. None of this is saved or undone.
import ../drawing/layout { Scale }
import ../rules/records { ColonyId, Day, StandId, YardId }
import ../rules/search
import ./book
import ./selecting
import ./tracing

// Any narrower, and a pointer couldn't pick out one day.
const least_day_width = 3.0

const least_width = 200.0

pub const most_zoom = 4

var room = 800.0
pub var zoom = 1
pub var query = ""
pub var shows_only_lit = false
var folded = Set<YardId>()

// A search opens every yard, and the folds come back when it's cleared.
var folded_before_search = Set<YardId>()

pub live scale = Scale {
  calendar: book.records.calendar,
  width: max(@room, least_day_width * F64(book.records.calendar.day_count())).floor() * F64(@zoom),
}

pub live found = search.matches(book.records, @query)
live traced = if @shows_only_lit and tracing.is_lit { some(tracing.lit.colonies()) } else { none }

// What's selected stays in the diagram, so that a new split doesn't vanish as it's made.
live narrowed = (@found else @traced).map(only => Set.of(only.keys() + selecting.involved))
pub live placed = layout.arrange(book.records, @folded, @narrowed)
pub live is_all_folded = @placed.bands.all(band => band.is_folded)

pub fn fit_to(width: F64) { @room = max(width, least_width) }

pub fn show_only_lit(is_on: Bool) { @shows_only_lit = is_on }

pub fn zoom_by(steps: Int) { @zoom = (@zoom + steps).clamp(1, most_zoom) }

pub fn search_for(text: Str) {
  if @query.is_empty() { @folded_before_search = @folded }
  selecting.clear()
  @query = text
  @folded = if text.is_empty() { @folded_before_search } else { Set() }
}

pub fn toggle_fold(yard: YardId) {
  if @folded.has(yard) { @folded.swap_remove(yard) } else { @folded.add(yard) }
}

pub fn fold_all() {
  @folded = if @is_all_folded { Set() } else { Set.of(@placed.bands.map(band => band.yard)) }
}

pub fn scroll_to(colony: ColonyId) {
  Window.scroll_into_view("hive-{book.records.stand_of(colony)}")
}

// Selects the stands and brings them into view, even from under the editor that this opens.
pub fn go_to(stands: [StandId], adds: Bool = false, as_of: Day? = none) {
  last = stands.last() else return
  @folded.swap_remove(book.records.yard_of(last))
  selecting.pick_stands(stands, adds, as_of)
  scroll_to(last)
}

pub fn start_over() {
  search_for("")
  @folded.clear()
}
