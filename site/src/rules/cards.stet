// A hive card has every entry that mentions one colony, so that a question about that colony
// doesn't have to read the whole season.
import ./records { ColonyId, Day, Entry, Event, Records }

part proofs/cards

// `restocked` is the entry that began the next colony on its stand.
pub data Card { colony: ColonyId, entries: List<Entry>, restocked: Entry? }

pub spec fn are_cards_of(cards: [Card], records: Records) -> Bool {
  every colony in 0..cards.size {
    cards[colony].colony == colony
      and cards[colony].entries == records.entries.filter(entry => entry.mentions(colony))
      and is_next_start(records, colony, cards[colony].restocked)
  }
}

pub spec fn is_next_start(records: Records, colony: ColonyId, start: Entry?) -> Bool {
  opaque
  (if start is some(it) { records.entries.has(it) and restocks(records, it, colony) })
    and every other in records.entries {
      if restocks(records, other, colony) { start is some(it) and it.day <= other.day }
    }
}

pub fn deal(records: Records) -> List<Card> {
  claim result.size == records.colonies.size and are_cards_of(result, records)

  restockings =
    records.entries.filter(it => starts(it, it.colony) and not records.is_stand(it.colony))
  var cards = List.filled_by(records.colonies.size, colony => Card {
    colony,
    entries: [],
    restocked: restockings.filter(it => restocks(records, it, colony)).min_by(it => it.day),
  })

  for entry in records.entries {
    cards[entry.colony].entries.push(entry)
    if entry.source() is some(from) and from != entry.colony { cards[from].entries.push(entry) }
  }

  cards
}

pub fn starts(entry: Entry, colony: ColonyId) -> Bool {
  entry.colony == colony and entry.event is :stocked | :link(:split, _)
}

pub fn ends(entry: Entry, colony: ColonyId) -> Bool {
  match entry.event {
    :died => entry.colony == colony
    :link(:merge, from) => from == colony
    else => false
  }
}

// Whether the entry begins a later colony on this one's stand.
pub fn restocks(records: Records, entry: Entry, colony: ColonyId) -> Bool {
  colony < entry.colony
    and records.colonies.get(entry.colony) is some(later)
    and later.stand == records.stand_of(colony)
    and starts(entry, entry.colony)
}

pub fn Card.start(self) -> Entry? { @entries.first_where(entry => starts(entry, @colony)) }

pub fn Card.end(self) -> Entry? { @entries.first_where(entry => ends(entry, @colony)) }

pub fn Card.is_living(self) -> Bool { @start() is not none and @end() is none }

pub fn Card.died_on(self) -> Day? {
  if @end() is some(end) and end.event == :died { end.day } else { none }
}

pub fn Card.destroyed_on(self) -> Day? {
  @entries.first_where(entry => entry.event == :comb_destroyed)?.day
}

// Whether this entry of the card's goes back a day if its stand is restocked on `day`. A colony
// that only began that day has no earlier one to die on.
pub fn Card.makes_way(self, entry: Entry, day: Day) -> Bool {
  entry.day == day
    and entry.event is :died | :comb_destroyed
    and @died_on() == day
    and @start() is some(start)
    and start.day < day
}

// A dead-out's comb stays on its stand unless it's destroyed, and the next colony takes it over.
// That's never recorded, and is traced as this merge.
pub fn Card.takeover(self) -> Entry? {
  next = try @restocked
  if @died_on() is none or @destroyed_on() is not none { return none }
  Entry { colony: next.colony, day: next.day, event: :link(:merge, @colony) }
}

// The merge or the takeover by which all of its comb went to another colony.
pub fn Card.handover(self) -> Entry? {
  if @end() is some(end) and end.event != :died { end } else { @takeover() }
}

// A colony is alive on its first day and on its last, which is when a merge takes from it.
pub fn Card.is_alive(self, day: Day) -> Bool {
  @entries.any(entry => starts(entry, @colony) and entry.day <= day)
    and not @entries.any(entry => ends(entry, @colony) and entry.day < day)
}

// Whether this could happen to the colony that day. Comb outlasts its bees, and foulbrood is often
// found by looking into a dead-out.
pub fn Card.admits(self, event: Event, day: Day) -> Bool {
  is_dead_out = @end() is some(last) and last.event == :died and last.day < day
  @is_alive(day) or (is_dead_out and event is :foulbrood(_) | :found_clean | :comb_destroyed)
}

// The colony that this one was merged into, or else itself. From here on, a takeover is a merge
// too.
pub spec fn heir_of(cards: [Card], colony: ColonyId) -> ColonyId {
  if cards.get(colony)?.handover() is some(merge) { merge.colony } else { colony }
}

// Whether the colony still has its comb.
pub spec fn is_settled(cards: [Card], colony: ColonyId) -> Bool {
  colony < cards.size and cards[colony].handover() is none
}

pub spec fn after_merges(cards: [Card], colony: ColonyId, merges: Int) -> ColonyId {
  if merges <= 0 { colony } else { heir_of(cards, after_merges(cards, colony, merges - 1)) }
}

pub spec fn settles_within(cards: [Card], colony: ColonyId, limit: Int) -> Bool {
  any merges in 0..limit { is_settled(cards, after_merges(cards, colony, merges)) }
}

// The colony in which this one's comb now stands, which is another if it was merged away. This is
// none if the merges go round in a circle.
pub fn holder(cards: [Card], colony: ColonyId) -> ColonyId? {
  claim if is_settled(cards, colony) { result == colony }
  claim if result is some(last) {
    is_settled(cards, last)
      and any merges in 0..cards.size { after_merges(cards, colony, merges) == last }
  }

  claim if result is none {
    every merges: Int { not is_settled(cards, after_merges(cards, colony, merges)) }
  }

  var at = colony
  for merges in 0..cards.size {
    invariant at == after_merges(cards, colony, merges)

    // A colony that was never merged stays where it is.
    invariant if heir_of(cards, colony) == colony { at == colony }

    // Each colony that has been passed was merged away.
    invariant keeps_moving(cards, colony, merges)

    merge = cards[at].handover() else return at
    at = merge.colony
  }

  prove every merges: Int { not is_settled(cards, after_merges(cards, colony, merges)) } by {
    never_settles(cards, colony, merges)
  }

  none
}

// Every colony that has had this one's comb: itself, and then each that it was merged into.
pub fn holders(cards: [Card], colony: ColonyId) -> List<ColonyId> {
  claim every other: ColonyId {
    result.has(other)
      == any merges in 0..cards.size { after_merges(cards, colony, merges) == other }
  }

  var found = List<ColonyId>(), at = colony
  for merges in 0..cards.size {
    invariant at == after_merges(cards, colony, merges)
    invariant every other: ColonyId {
      found.has(other) == any earlier in 0..merges { after_merges(cards, colony, earlier) == other }
    }

    found.push(at)
    if cards[at].handover() is some(merge) {
      at = merge.colony
    } else {
      // The comb has settled, so there are no more.
      prove every later in merges..cards.size { after_merges(cards, colony, later) == at }

      break
    }
  }

  found
}
