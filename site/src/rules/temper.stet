// Traces a bad temper along the queen line. Comb has nothing to do with it.
import ./queens { Queen, ancestor, is_queen, line_of, mother, queen_found_on, queens_of, was_found }
import ./records { Day, Entry }
import ./season { Season }

// These are in order, from the likeliest to share the temper.
pub table Kin | label: Str {
  marked      | "Bad-tempered"
  daughter    | "Daughter"
  sister      | "Sister"
  descendant  | "Descendant"
  mother      | "Mother"
}

pub data Relative { queen: Queen, kin: Kin, of: Queen }

// The queen to whom a mark belongs.
pub fn marked_queen(season: Season, mark: Entry) -> Queen? {
  claim every queen: Queen {
    (result == queen)
      == (mark.event == :bad_temper
        and queen.colony == mark.colony
        and was_found(season.records.entries, queen, mark.day))
  } by {
    queens.card_has_her_reign(season, queen, mark.day)
  }

  if mark.event != :bad_temper { return none }
  queen_found_on(season.cards[mark.colony], mark.day)
}

// What `queen` is to the marked one.
spec fn tie(season: Season, marked: Queen, queen: Queen) -> Kin? {
  (own_mother, marked_mother) = (mother(season.cards, queen), mother(season.cards, marked))
  is_descended = any generations: Int {
    generations >= 0 and ancestor(season.cards, queen, generations) == marked
  }

  if queen == marked { return :marked }
  if own_mother == marked { return :daughter }
  if is_descended { return :descendant }
  if marked_mother == queen { return :mother }
  if own_mother is not none and own_mother == marked_mother { :sister } else { none }
}

pub fn kinship(season: Season, marked: Queen, queen: Queen) -> Kin? {
  claim result == tie(season, marked, queen)

  line = line_of(season.cards, queen) else panic("a season has no circles")
  prove line[0] == queen
  prove if line.size > 1 { ancestor(season.cards, queen, 1) == line[1] }
  prove if line.size > 1 { mother(season.cards, queen) == line[1] }
  match line.find(marked) {
    some(0) => return :marked
    some(1) => return :daughter
    some(_) => return :descendant
    none => {}
  }

  elder = try mother(season.cards, marked)
  if elder == queen { return :mother }
  if mother(season.cards, queen) == elder { :sister } else { none }
}

// Each queen who's related to a marked one, with her closest relationship.
pub fn relatives(season: Season, marked: [Queen]) -> List<Relative> {
  // Everyone listed is a real queen, and has the tie that's given to a marked one.
  claim every it in result {
    is_queen(season.records.entries, it.queen)
      and marked.has(it.of)
      and tie(season, it.of, it.queen) == it.kin
  }

  // Nobody is missed, or listed by a looser tie than one that she has.
  claim every queen: Queen {
    every of in marked {
      if is_queen(season.records.entries, queen) and tie(season, of, queen) is some(kin) {
        any it in result { it.queen == queen and Int(it.kin) <= Int(kin) }
      }
    }
  }

  all_queens(season).filter_map(queen => closest_tie(season, marked, queen))
}

fn all_queens(season: Season) -> List<Queen> {
  claim every queen: Queen { result.has(queen) == is_queen(season.records.entries, queen) } by {
    queens.card_has_her_reign(season, queen, 0)
  }

  season.cards.flat_map(queens_of)
}

fn closest_tie(season: Season, marked: [Queen], queen: Queen) -> Relative? {
  claim if result is some(it) {
    it.queen == queen and marked.has(it.of) and tie(season, it.of, queen) == it.kin
  }

  claim every of in marked {
    if tie(season, of, queen) is some(kin) { result is some(it) and Int(it.kin) <= Int(kin) }
  }

  ties = marked.filter_map(of => some(Relative { queen, kin: try kinship(season, of, queen), of }))
  ties.min_by(it => Int(it.kin))
}

// The day on which she was replaced or her colony ended, or none if she's still laying.
pub fn last_day(season: Season, queen: Queen) -> Day? {
  card = season.cards[queen.colony]
  queens_of(card).first_where(next => next.since > queen.since)?.since else card.end()?.day
}
