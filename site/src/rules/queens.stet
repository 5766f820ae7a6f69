// The queens' ancestry. A queen stays in one colony, so she's known by that and her first day in
// it.
import ./cards { Card, starts }
import ./records { ColonyId, Day, Entry }
import ./season { Season }

part proofs/queens

pub data Queen { colony: ColonyId, since: Day }

pub fn requeens(entry: Entry, colony: ColonyId) -> Bool {
  entry.colony == colony and entry.event is :bought_queen | :superseded | :link(:daughter, _)
}

fn brings_queen(entry: Entry, colony: ColonyId) -> Bool {
  requeens(entry, colony) or starts(entry, colony)
}

// The queen that this entry brings, if it brings one.
pub fn arrival(entry: Entry) -> Queen { Queen { colony: entry.colony, since: entry.day } }

// Whether the entries tell of her.
pub spec fn is_queen(entries: [Entry], queen: Queen) -> Bool {
  any entry in entries {
    entry.colony == queen.colony
      and entry.day == queen.since
      and entry.event is :stocked | :bought_queen | :superseded | :link(:split | :daughter, _)
  }
}

// Whether she's the last to have come to her colony by the end of that day.
pub spec fn reigns(entries: [Entry], queen: Queen, day: Int) -> Bool {
  is_queen(entries, queen) and queen.since <= day and every other: Queen {
    if other.colony == queen.colony and is_queen(entries, other) {
      other.since <= queen.since or day < other.since
    }
  }
}

// Whether she was there the night before, or else is her colony's first queen and came that day.
pub spec fn was_found(entries: [Entry], queen: Queen, day: Day) -> Bool {
  is_first = every other: Queen {
    if other.colony == queen.colony and is_queen(entries, other) { queen.since <= other.since }
  }

  reigns(entries, queen, Int(day) - 1)
    or (is_queen(entries, queen) and queen.since == day and is_first)
}

// All the queens that have headed this colony, oldest first.
pub fn queens_of(card: Card) -> List<Queen> {
  claim every queen: Queen {
    result.has(queen) == (queen.colony == card.colony and is_queen(card.entries, queen))
  }

  claim every later in 0..result.size {
    every earlier in 0..later { result[earlier].since < result[later].since }
  }

  var days = List<Day>()
  for at, entry in card.entries {
    invariant every since: Day {
      days.has(since) == is_queen(card.entries[..at], Queen { colony: card.colony, since })
    }

    invariant every later in 0..days.size {
      every earlier in 0..later { days[earlier] != days[later] }
    }

    if brings_queen(entry, card.colony) and not days.has(entry.day) { days.push(entry.day) }
  }

  days.sorted().map(since => Queen { colony: card.colony, since })
}

// The queen who heads the colony once that day's work is done.
pub fn queen_on(card: Card, day: Day) -> Queen? {
  claim every queen: Queen {
    (result == queen) == (queen.colony == card.colony and reigns(card.entries, queen, day))
  }

  queens_of(card).last_where(queen => queen.since <= day)
}

// The queen who was there when the hive was opened that day. Its eggs and its temper are hers, even
// if she was replaced before the lid went back on.
pub fn queen_found_on(card: Card, day: Day) -> Queen? {
  claim every queen: Queen {
    (result == queen) == (queen.colony == card.colony and was_found(card.entries, queen, day))
  }

  queens_of(card).last_where(queen => queen.since < day) else queen_on(card, day)
}

// The entry that brought her. A split raises its own queen unless it's given one the same day.
pub fn origin(card: Card, queen: Queen) -> Entry? {
  card.entries.first_where(entry => entry.day == queen.since and requeens(entry, queen.colony))
    else card.entries.first_where(entry => entry.day == queen.since and starts(entry, queen.colony))
}

// Who is whose mother, by the entries alone.
pub spec fn is_mother(entries: [Entry], elder: Queen, queen: Queen) -> Bool {
  (colony, day) = (queen.colony, queen.since)
  is_grafted = entries.has(Entry { colony, day, event: :link(:daughter, elder.colony) })
  is_successor = entries.has(Entry { colony, day, event: :superseded }) and elder.colony == colony
  is_split = entries.has(Entry { colony, day, event: :link(:split, elder.colony) })
  is_given = any it in entries {
    it.colony == colony
      and it.day == day
      and it.event is :bought_queen | :superseded | :link(:daughter, _)
  }

  (is_grafted or is_successor or (is_split and not is_given)) and was_found(entries, elder, day)
}

// This is none for a queen who came from outside the records.
pub fn mother(hive_cards: [Card], queen: Queen) -> Queen? {
  claim if result is not none {
    queen.colony < hive_cards.size
      and any entry in hive_cards[queen.colony].entries { queen == arrival(entry) }
  }

  card = try hive_cards.get(queen.colony)
  match (try origin(card, queen)).event {
    :link(:daughter | :split, from) => queen_found_on(try hive_cards.get(from), queen.since)
    :superseded => queen_found_on(card, queen.since)
    else => none
  }
}

// Her mother is one generation back, her grandmother two, and so on.
pub spec fn ancestor(hive_cards: [Card], queen: Queen, generations: Int) -> Queen? {
  if generations <= 0 { return queen }
  mother(hive_cards, try ancestor(hive_cards, queen, generations - 1))
}

pub spec fn is_own_ancestor(hive_cards: [Card], queen: Queen) -> Bool {
  any generations: Int {
    generations > 0 and ancestor(hive_cards, queen, generations) == queen
  }
}

// The queen, her mother and so on back to the founder of her line, or none if that goes in a
// circle.
pub fn line_of(hive_cards: [Card], queen: Queen) -> List<Queen>? {
  claim if result is not none { not is_own_ancestor(hive_cards, queen) }
  claim if result is some(found) {
    every elder: Queen {
      found.has(elder) == any back: Int { back >= 0 and ancestor(hive_cards, queen, back) == elder }
    }
  }

  claim if result is some(found) {
    every back in 0..found.size { ancestor(hive_cards, queen, back) == found[back] }
  }

  claim if result is none {
    any elder: Queen { is_own_ancestor(hive_cards, elder) }
  }

  var line: List<Queen> = [queen]
  loop {
    invariant every back in 0..line.size { ancestor(hive_cards, queen, back) == line[back] }

    elder = mother(hive_cards, line[line.size - 1]) else {
      proof ended_line_is_no_circle(hive_cards, queen, line.size)

      return line
    }

    if line.find(elder) is some(back) {
      proof generations_add(hive_cards, queen, back, elder, line.size - back)
      return none
    }

    line.push(elder)
  }
}

// Every queen who has a mother came with some entry, so trying those covers them all.
pub fn has_circle(hive_cards: [Card]) -> Bool {
  claim result == any queen: Queen { is_own_ancestor(hive_cards, queen) }

  for card in hive_cards {
    if card.entries.any(entry => line_of(hive_cards, arrival(entry)) is none) { return true }
  }

  prove every queen: Queen {
    if mother(hive_cards, queen) is none { not is_own_ancestor(hive_cards, queen) }
  } by {
    ended_line_is_no_circle(hive_cards, queen, 1)
  }

  false
}
