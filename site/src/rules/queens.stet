// The queens' ancestry. A queen stays in one colony, so she's known by that and her first day in
// it.
import ./cards { Card, starts }
import ./records { ColonyId, Day, Entry }

pub data Queen { colony: ColonyId, since: Day }

pub fn requeens(entry: Entry, colony: ColonyId) -> Bool {
  entry.colony == colony and entry.event is :bought_queen | :superseded | :link(:daughter, _)
}

fn brings_queen(entry: Entry, colony: ColonyId) -> Bool {
  requeens(entry, colony) or starts(entry, colony)
}

// The queen that this entry brings, if it brings one.
pub fn arrival(entry: Entry) -> Queen { Queen { colony: entry.colony, since: entry.day } }

// All the queens that have headed this colony, oldest first.
pub fn queens_of(card: Card) -> List<Queen> {
  var days = List<Day>()
  for entry in card.entries {
    if brings_queen(entry, card.colony) and not days.has(entry.day) { days.push(entry.day) }
  }

  days.sorted().map(since => Queen { colony: card.colony, since })
}

// The queen who heads the colony once that day's work is done.
pub fn queen_on(card: Card, day: Day) -> Queen? {
  queens_of(card).last_where(queen => queen.since <= day)
}

// The queen who was there when the hive was opened that day. Its eggs and its temper are hers, even
// if she was replaced before the lid went back on.
pub fn queen_found_on(card: Card, day: Day) -> Queen? {
  queens_of(card).last_where(queen => queen.since < day) else queen_on(card, day)
}

// The entry that brought her. A split raises its own queen unless it's given one the same day.
pub fn origin(card: Card, queen: Queen) -> Entry? {
  card.entries.first_where(entry => entry.day == queen.since and requeens(entry, queen.colony))
    else card.entries.first_where(entry => entry.day == queen.since and starts(entry, queen.colony))
}

// This is none for a queen who came from outside the records.
pub fn mother(hive_cards: [Card], queen: Queen) -> Queen? {
  claim if result is not none {
    queen.colony < hive_cards.size
      and any entry in hive_cards[queen.colony].entries { queen == arrival(entry) }
  }

  card = try hive_cards.get(queen.colony)
  match (try origin(card, queen)).event {
    :link(:daughter, from) => queen_on(try hive_cards.get(from), queen.since)
    :link(:split, from) => queen_found_on(try hive_cards.get(from), queen.since)
    :superseded => queen_found_on(card, queen.since)
    else => none
  }
}

// Her mother is one generation back, her grandmother two, and so on.
pub spec fn ancestor(hive_cards: [Card], queen: Queen, generations: Int) -> Queen? {
  if generations <= 0 { return queen }
  mother(hive_cards, try ancestor(hive_cards, queen, generations - 1))
}

pub spec fn is_own_ancestor(hive_cards: [Card], queen: Queen) -> Bool {
  any generations: Int {
    generations > 0 and ancestor(hive_cards, queen, generations) == queen
  }
}

// The queen, her mother and so on back to the founder of her line, or none if that goes in a
// circle.
pub fn line_of(hive_cards: [Card], queen: Queen) -> List<Queen>? {
  claim if result is not none { not is_own_ancestor(hive_cards, queen) }
  claim if result is some(found) {
    every elder: Queen {
      found.has(elder) == any back: Int { back >= 0 and ancestor(hive_cards, queen, back) == elder }
    }
  }

  claim if result is none {
    any elder: Queen { is_own_ancestor(hive_cards, elder) }
  }

  var line: List<Queen> = [queen]
  loop {
    invariant every back in 0..line.size { ancestor(hive_cards, queen, back) == line[back] }

    elder = mother(hive_cards, line[line.size - 1]) else {
      proof ended_line_is_no_circle(hive_cards, queen, line.size)

      return line
    }

    if line.find(elder) is some(back) {
      proof generations_add(hive_cards, queen, back, elder, line.size - back)
      return none
    }

    line.push(elder)
  }
}

// Every queen who has a mother came with some entry, so following those covers them all.
pub fn has_circle(hive_cards: [Card]) -> Bool {
  claim result == any queen: Queen { is_own_ancestor(hive_cards, queen) }

  for card in hive_cards {
    if card.entries.any(entry => line_of(hive_cards, arrival(entry)) is none) { return true }
  }

  prove every queen: Queen {
    if mother(hive_cards, queen) is none { not is_own_ancestor(hive_cards, queen) }
  } by {
    ended_line_is_no_circle(hive_cards, queen, 1)
  }

  false
}

proof fn generations_add(hive_cards: [Card], queen: Queen, back: Int, elder: Queen, more: Int) {
  require back >= 0 and more >= 0 and ancestor(hive_cards, queen, back) == elder
  claim ancestor(hive_cards, queen, back + more) == ancestor(hive_cards, elder, more)

  if more > 0 { generations_add(hive_cards, queen, back, elder, more - 1) }
}

proof fn circle_never_ends(hive_cards: [Card], queen: Queen, circle: Int, back: Int) {
  require circle > 0 and back >= 0 and ancestor(hive_cards, queen, circle) == queen
  claim ancestor(hive_cards, queen, back) is not none
  decreases if back > circle { back } else { circle - back }

  if back < circle { circle_never_ends(hive_cards, queen, circle, back + 1) }
  if back > circle {
    generations_add(hive_cards, queen, circle, queen, back - circle)
    circle_never_ends(hive_cards, queen, circle, back - circle)
  }
}

proof fn ended_line_is_no_circle(hive_cards: [Card], queen: Queen, end: Int) {
  require end >= 0 and ancestor(hive_cards, queen, end) is none
  claim not is_own_ancestor(hive_cards, queen)

  prove every circle: Int {
    if circle > 0 and ancestor(hive_cards, queen, circle) == queen { false }
  } by {
    circle_never_ends(hive_cards, queen, circle, end)
  }
}
