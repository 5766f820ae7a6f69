// Ties `mother` to the entries, and says in their terms that no queen is her own ancestor.
part of queens

pub proof fn mothers_are_as_recorded(season: Season, elder: Queen, queen: Queen) {
  claim (mother(season.cards, queen) == elder) == is_mother(season.records.entries, elder, queen)

  card_has_her_reign(season, elder, queen.since)
}

// A queen who came that day can't have laid yet, so she's only a mother if her colony had no other.
pub proof fn no_newcomer_is_a_mother(season: Season, elder: Queen, queen: Queen, other: Queen) {
  require mother(season.cards, queen) == elder
  require is_queen(season.records.entries, other) and other.colony == elder.colony
  claim if other.since < elder.since { elder.since < queen.since }

  mothers_are_as_recorded(season, elder, queen)
}

// No line of daughters and mothers in the entries comes back to where it began.
pub proof fn no_line_comes_round(season: Season, line: [Queen]) {
  require line.size > 1 and is_line(season.records.entries, line)
  claim line[line.size - 1] != line[0]

  line_has_the_ancestors(season, line, line.size - 1)
}

spec fn is_line(entries: [Entry], line: [Queen]) -> Bool {
  every at in 1..line.size { is_mother(entries, line[at], line[at - 1]) }
}

proof fn line_has_the_ancestors(season: Season, line: [Queen], back: Int) {
  require 0 <= back < line.size and is_line(season.records.entries, line)
  claim ancestor(season.cards, line[0], back) == line[back]

  if back > 0 {
    line_has_the_ancestors(season, line, back - 1)
    mothers_are_as_recorded(season, line[back], line[back - 1])
  }
}

pub proof fn card_has_her_reign(season: Season, queen: Queen, day: Day) {
  spec all = season.records.entries
  claim if season.cards.get(queen.colony) is some(card) {
    is_queen(card.entries, queen) == is_queen(all, queen)
      and reigns(card.entries, queen, day) == reigns(all, queen, day)
      and was_found(card.entries, queen, day) == was_found(all, queen, day)
  } else {
    not is_queen(all, queen)
  }

  if season.cards.get(queen.colony) is some(card) {
    prove every other: Queen {
      if other.colony == queen.colony { is_queen(card.entries, other) == is_queen(all, other) }
    }
  }
}

proof fn generations_add(hive_cards: [Card], queen: Queen, back: Int, elder: Queen, more: Int) {
  require back >= 0 and more >= 0 and ancestor(hive_cards, queen, back) == elder
  claim ancestor(hive_cards, queen, back + more) == ancestor(hive_cards, elder, more)

  if more > 0 { generations_add(hive_cards, queen, back, elder, more - 1) }
}

proof fn circle_never_ends(hive_cards: [Card], queen: Queen, circle: Int, back: Int) {
  require circle > 0 and back >= 0 and ancestor(hive_cards, queen, circle) == queen
  claim ancestor(hive_cards, queen, back) is not none
  decreases if back > circle { back } else { circle - back }

  if back < circle { circle_never_ends(hive_cards, queen, circle, back + 1) }
  if back > circle {
    generations_add(hive_cards, queen, circle, queen, back - circle)
    circle_never_ends(hive_cards, queen, circle, back - circle)
  }
}

proof fn ended_line_is_no_circle(hive_cards: [Card], queen: Queen, end: Int) {
  require end >= 0 and ancestor(hive_cards, queen, end) is none
  claim not is_own_ancestor(hive_cards, queen)

  prove every circle: Int {
    if circle > 0 and ancestor(hive_cards, queen, circle) == queen { false }
  } by {
    circle_never_ends(hive_cards, queen, circle, end)
  }
}
