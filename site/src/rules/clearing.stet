// Which comb "left in time": it came out of a suspect colony, but there's no need to look at it.
import ./cards { after_merges, holder, holders }
import ./comb { Finding, finding_of, moves_comb, trace_comb }
import ./inspection { Outbreak, are_recorded, exposure_respects_dates, suspicion_has_a_cause }
import ./records { ColonyId, Entry }
import ./season { Season, start_precedes_history }

part proofs/clearing

// Whether these traces alone would clear the comb.
spec fn is_early(season: Season, traced: Outbreak, left: Entry) -> Bool {
  season.history.has(left)
    and not traced.came_from.has(left)
    and left.event is :link(:split | :merge | :brood, from)
    and traced.visits.get(from) is some(visit)
    and not visit.is_suspect_by(season, left.day)
    and visit.is_suspect_by(season, Int.max_value())
}

// Whether the hive is the one that made the gift, or ever took in that one's comb.
spec fn ever_holds(season: Season, hive: ColonyId, gift: Entry) -> Bool {
  gift.source() is some(source)
    and any merges in 0..season.cards.size { after_merges(season.cards, source, merges) == hive }
}

spec fn shares_comb(season: Season, gift: Entry, left: Entry) -> Bool {
  left.source() is some(giver) and ever_holds(season, giver, gift)
}

spec fn casts_doubt(season: Season, finding: Finding, left: Entry) -> Bool {
  trace_comb(season.history, finding, :onward).has(left)
    or any gift in trace_comb(season.history, finding, :back) { shares_comb(season, gift, left) }
}

pub spec fn is_cleared(season: Season, traced: Outbreak, left: Entry) -> Bool {
  is_cleared_so_far(season, traced, season.records.entries, left)
}

// `cleared` reads the entries one at a time, and drops the comb that each finding casts doubt on.
// This says what's left once it has read `marks`, which is what its loop has to keep true.
spec fn is_cleared_so_far(season: Season, traced: Outbreak, marks: [Entry], left: Entry) -> Bool {
  is_early(season, traced, left)
    and not (any gift in traced.came_from { shares_comb(season, gift, left) })
    and every mark in marks {
      if finding_of(mark) is some(finding) and not traced.is_switched_on(finding) {
        not casts_doubt(season, finding, left)
      }
    }
}

// The comb that left a suspect colony too early to have been infected there.
pub fn cleared(season: Season, traced: Outbreak) -> List<Entry> {
  claim every left: Entry { result.has(left) == is_cleared(season, traced, left) }

  entries = season.history
  early = entries.filter(entry => left_early(season, traced, entry))
  var links = without_sources(season, early, traced.came_from.keys())

  // Switching a finding off doesn't make any comb safer.
  for at, mark in season.records.entries {
    invariant every left: Entry {
      links.has(left) == is_cleared_so_far(season, traced, season.records.entries[..at], left)
    }

    finding = finding_of(mark) else continue
    if links.is_empty() or traced.is_switched_on(finding) { continue }
    exposed = trace_comb(entries, finding, :onward)
    links = without_sources(season, links, trace_comb(entries, finding, :back))
    links.retain(left => not exposed.has(left))
  }

  links
}

// Drops the links from hives that made one of these gifts, or took in the comb of one that did.
fn without_sources(season: Season, links: [Entry], gifts: [Entry]) -> List<Entry> {
  claim every left: Entry {
    result.has(left)
      == (links.has(left) and not any gift in gifts { shares_comb(season, gift, left) })
  }

  doubtful = holders_of_sources(season, gifts)
  links.filter(left => not (left.source() is some(giver) and doubtful.has(giver)))
}

fn holders_of_sources(season: Season, gifts: [Entry]) -> Set<ColonyId> {
  claim every hive: ColonyId {
    result.has(hive) == any gift in gifts { ever_holds(season, hive, gift) }
  }

  Set.of(gifts.flat_map(gift => holders_of_source(season, gift)))
}

fn holders_of_source(season: Season, gift: Entry) -> List<ColonyId> {
  claim every hive: ColonyId { result.has(hive) == ever_holds(season, hive, gift) }

  holders(season.cards, gift.source() else return [])
}

fn left_early(season: Season, traced: Outbreak, entry: Entry) -> Bool {
  claim if season.history.has(entry) { result == is_early(season, traced, entry) }

  visit = traced.visits.get(entry.source() else return false) else return false
  moves_comb(entry)
    and not traced.came_from.has(entry)
    and visit.suspect_from(season) is some(day)
    and entry.day < day
}
