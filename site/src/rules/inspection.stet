// Turns the traces from some foulbrood findings into the colonies that have to be opened.
import ./cards { holder }
import ./comb { Finding, follow, moves_comb }
import ./records { ColonyId, Day, Entry }
import ./season { Season }

pub type Reason =
  | found(Finding)
  | received(Entry)
  | gave(Entry)
  | took_in(source: ColonyId, day: Day)  // A source of the comb was later merged into this colony.

// `reasons` has the gravest first. An inspection only counts from `due`, by when the foulbrood had
// been found and the last of the suspect frames had arrived.
pub data Visit { colony: ColonyId, reasons: List<Reason>, due: Day }

pub data Outbreak {
  went_to: Set<Entry> = Set(),
  came_from: Set<Entry> = Set(),
  visits: Map<ColonyId, Visit> = Map(),
}

pub fn outbreak(season: Season, findings: [Finding]) -> Outbreak {
  // Nobody on a trace is left off the list.
  claim every finding in findings {
    result.visits.has(finding.colony)
      and result.lists_receivers(season, finding)
      and result.lists_sources(season, finding)
  }

  var traced = Outbreak {}
  for finding in findings { traced.call_on(finding.colony, :found(finding), finding.day) }
  for finding in findings { traced.add_receivers(season, finding) }
  for finding in findings { traced.add_sources(season, finding) }
  traced
}

spec fn Outbreak.lists_receivers(self, season: Season, finding: Finding) -> Bool {
  every link in follow(season.records.entries, finding, :onward) { @visits.has(link.colony) }
}

spec fn Outbreak.lists_sources(self, season: Season, finding: Finding) -> Bool {
  every link in follow(season.records.entries, finding, :back) {
    if link.source() is some(source) { @visits.has(source) }
  }
}

fn Outbreak.add_receivers(edit self, season: Season, finding: Finding) {
  claim @lists_receivers(season, finding)
  claim every listed, _ in old @visits { @visits.has(listed) }

  for link in follow(season.records.entries, finding, :onward) {
    @went_to.add(link)
    @call_on(link.colony, :received(link), max(finding.day, link.day))
  }
}

fn Outbreak.add_sources(edit self, season: Season, finding: Finding) {
  claim @lists_sources(season, finding)
  claim every listed, _ in old @visits { @visits.has(listed) }

  for link in follow(season.records.entries, finding, :back) {
    source = link.source() else continue
    @came_from.add(link)
    @call_on(source, :gave(link), finding.day)
    if holder(season.cards, source) is some(heir) and heir != source {
      merged = last_merge_day(season, source)
      @call_on(heir, :took_in(source, merged), max(finding.day, merged))
    }
  }
}

// The day on which the comb of a colony that was merged away reached the colony that holds it now.
fn last_merge_day(season: Season, colony: ColonyId) -> Day {
  merge = season.cards[colony].end() else panic("the colony was merged away")
  if holder(season.cards, merge.colony) == merge.colony { return merge.day }
  last_merge_day(season, merge.colony)
}

fn Outbreak.call_on(edit self, colony: ColonyId, reason: Reason, due: Day) {
  claim @visits.has(colony)
  claim every listed, _ in old @visits { @visits.has(listed) }

  edit visit = @visits.get_or_insert(colony, Visit { colony, reasons: [], due })
  if not visit.reasons.has(reason) { visit.reasons.push(reason) }
  visit.due = max(visit.due, due)
}

// The first day on which the colony held suspect comb. It's none if it's only a possible source.
pub fn Visit.suspect_from(self, season: Season) -> Day? {
  days = @reasons.filter_map(reason => match reason {
    :found(finding) => finding.since else season.cards[@colony].start()?.day
    :received(link) => some(link.day)
    :gave(_) | :took_in(_, _) => none
  })

  days.min()
}

// The last day on which it gave comb that reached a marked colony.
pub fn Visit.source_until(self) -> Day? {
  @reasons.filter_map(reason => if reason is :gave(link) { some(link.day) } else { none }).max()
}

pub type Status = infected | to_inspect | clean(Entry) | merged_into(ColonyId)

pub fn Visit.status(self, season: Season) -> Status {
  card = season.cards[@colony]
  if card.entries.any(entry => entry.event is :foulbrood(_)) { return :infected }
  if holder(season.cards, @colony) is some(heir) and heir != @colony { return :merged_into(heir) }
  match card.entries.last_where(entry => entry.event == :found_clean and entry.day >= @due) {
    some(inspection) => :clean(inspection)
    none => :to_inspect
  }
}

// The comb that left a suspect colony too early to have been infected there.
pub fn Outbreak.cleared(self, season: Season) -> List<Entry> {
  season.records.entries.filter(entry => {
    visit = @visits.get(entry.source() else return false) else return false
    moves_comb(entry)
      and not @came_from.has(entry)
      and visit.suspect_from(season) is some(day)
      and entry.day < day
  })
}
