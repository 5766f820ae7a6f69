// A colony's two ancestries as they stood on one day.
import ./comb { Finding, trace_comb }
import ./queens { Queen, line_of, queen_on }
import ./records { ColonyId, Day, Entry }
import ./season { Season }

// Both lists begin with the most recent.
pub data Pedigree { colony: ColonyId, day: Day, queens: List<Queen>, comb: List<Entry> }

// Asked about a day outside the colony's life, this answers for the nearest. An empty stand has
// none.
pub fn of(season: Season, colony: ColonyId, asked: Day) -> Pedigree? {
  card = season.cards[colony]
  day = asked.clamp((try card.start()).day, card.end()?.day else season.records.calendar.last)
  arrivals = trace_comb(season.history, Finding { colony, day }, :back)
  Pedigree {
    colony,
    day,
    queens: try line_of(season.cards, try queen_on(card, day)),
    comb: arrivals.sorted_by(link => -link.day),
  }
}
