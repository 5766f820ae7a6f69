// Follows a bad temper along the queen line. Comb has nothing to do with it.
import ./queens { Queen, ancestor, line_of, mother, queen_found_on, queens_of }
import ./records { Day, Entry }
import ./season { Season }

// These are in order, from the likeliest to share the temper.
pub table Kin | label: Str {
  marked      | "Bad-tempered"
  daughter    | "Daughter"
  sister      | "Sister"
  descendant  | "Descendant"
  mother      | "Mother"
}

pub data Relative { queen: Queen, kin: Kin, of: Queen }

// The queen to whom a mark belongs.
pub fn marked_queen(season: Season, mark: Entry) -> Queen? {
  if mark.event != :bad_temper { return none }
  queen_found_on(season.cards[mark.colony], mark.day)
}

pub fn kinship(season: Season, marked: Queen, queen: Queen) -> Kin? {
  spec is_sister =
    mother(season.cards, marked) is some(shared) and mother(season.cards, queen) == shared
  spec is_descended = any generations: Int {
    generations >= 0 and ancestor(season.cards, queen, generations) == marked
  }

  claim (result is not none) == (is_descended or is_sister or mother(season.cards, marked) == queen)

  line = line_of(season.cards, queen) else panic("a season has no circles")
  match line.find(marked) {
    some(0) => return :marked
    some(1) => return :daughter
    some(_) => return :descendant
    none => {}
  }

  elder = try mother(season.cards, marked)
  if elder == queen { return :mother }
  if mother(season.cards, queen) == elder { :sister } else { none }
}

// Each queen who's related to a marked one, with her closest relationship.
pub fn relatives(season: Season, marked: [Queen]) -> List<Relative> {
  season.cards.flat_map(queens_of).filter_map(queen => {
    ties =
      marked.filter_map(of => some(Relative { queen, kin: try kinship(season, of, queen), of }))
    ties.min_by(tie => Int(tie.kin))
  })
}

// The day on which she was replaced or her colony ended, or none if she's still laying.
pub fn last_day(season: Season, queen: Queen) -> Day? {
  card = season.cards[queen.colony]
  queens_of(card).first_where(next => next.since > queen.since)?.since else card.end()?.day
}
