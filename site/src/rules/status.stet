// Whether a colony on the inspection list still has to be opened, and if not, why not.
import ./cards { holder }
import ./comb { Finding }
import ./inspection { Outbreak, Visit, nobody_is_left_off, was_merged_away }
import ./records { ColonyId, Day, Entry }
import ./season { Season, handover_is_the_last_merge }

pub type Status =
  | infected
  | to_inspect
  | clean(Entry)
  | merged_into(ColonyId)
  | restocked(Day)
  | destroyed(Day)

spec fn is_infected(season: Season, colony: ColonyId) -> Bool {
  any entry in season.records.entries { entry.colony == colony and entry.event is :foulbrood(_) }
}

spec fn was_taken_over(season: Season, colony: ColonyId) -> Bool {
  season.cards.get(colony)?.takeover() is not none
}

spec fn was_destroyed(season: Season, colony: ColonyId) -> Bool {
  any entry in season.records.entries { entry.colony == colony and entry.event == :comb_destroyed }
}

// Whether the colony has comb that might be infected or clean. A dead-out may still have some.
pub spec fn is_worth_opening(season: Season, colony: ColonyId) -> Bool {
  not is_infected(season, colony)
    and not was_merged_away(season, colony)
    and not was_destroyed(season, colony)
}

pub spec fn was_clean_since(season: Season, colony: ColonyId, day: Int) -> Bool {
  any entry in season.records.entries {
    entry.colony == colony and entry.event == :found_clean and day <= entry.day
  }
}

// The clean inspections that count.
pub fn inspections(season: Season, visit: Visit) -> List<Entry> {
  season.cards[visit.colony].entries.filter(
    entry => entry.event == :found_clean and entry.day >= visit.due
  )
}

pub fn of(season: Season, visit: Visit) -> Status {
  spec was_clean = was_clean_since(season, visit.colony, visit.due)
  claim (result == :to_inspect) == (is_worth_opening(season, visit.colony) and not was_clean)
  claim (result is :clean(_)) == (is_worth_opening(season, visit.colony) and was_clean)
  claim if result is :clean(inspection) {
    season.records.entries.has(inspection)
      and inspection == Entry { colony: visit.colony, day: inspection.day, event: :found_clean }
      and visit.due <= inspection.day
      and not was_clean_since(season, visit.colony, inspection.day + 1)
  }

  claim (result == :infected)
    == (is_infected(season, visit.colony)
      and not was_destroyed(season, visit.colony)
      and not was_taken_over(season, visit.colony))
  claim (result is :restocked(_)) == was_taken_over(season, visit.colony)
  claim (result is :destroyed(_)) == was_destroyed(season, visit.colony)
  claim if result is :merged_into(heir) { holder(season.cards, visit.colony) == heir }

  card = season.cards[visit.colony]
  proof card_has_its_fate(season, visit.colony)
  if card.destroyed_on() is some(day) { return :destroyed(day) }
  if card.takeover() is some(takeover) { return :restocked(takeover.day) }
  if card.entries.any(entry => entry.event is :foulbrood(_)) { return :infected }
  if holder(season.cards, visit.colony) is some(heir) and heir != visit.colony {
    return :merged_into(heir)
  }

  match inspections(season, visit).max_by(entry => entry.day) {
    some(inspection) => :clean(inspection)
    none => :to_inspect
  }
}

// No hive is called clean on an inspection that may have come before some of its suspect frames.
pub proof fn clean_means_seen_afterward(
  traced: Outbreak,
  season: Season,
  findings: [Finding],
  arrived: Entry,
) {
  require traced.is_traced_from(season, findings) and traced.went_to.has(arrived)

  claim if traced.visits.get(arrived.colony) is some(visit)
      and of(season, visit) returns :clean(inspection) {
    arrived.day < inspection.day
  }

  nobody_is_left_off(traced, season, findings)
}

// A colony's own card says what the whole season does of its comb.
proof fn card_has_its_fate(season: Season, colony: ColonyId) {
  require colony < season.cards.size

  spec card = season.cards[colony]
  claim was_destroyed(season, colony) == (card.destroyed_on() is not none)
  claim is_infected(season, colony) == card.entries.any(entry => entry.event is :foulbrood(_))
  claim was_merged_away(season, colony) == (card.handover() is not none)

  prove every it in season.history {
    if it.event == :link(:merge, colony) { card.handover() == it }
  } by {
    handover_is_the_last_merge(season, colony, it)
  }

  if card.handover() is some(merge) { handover_is_the_last_merge(season, colony, merge) }
}
