// Why a Season's checks keep its claims, and why they let a good link through.
part of season

spec fn has_no_rival(dealt: [Card], entry: Entry) -> Bool {
  ended = entry.source() else entry.colony
  max(entry.colony, ended) < dealt.size
    and is_unique(dealt[entry.colony].entries, other => starts(other, entry.colony))
    and is_unique(
      dealt[entry.colony].entries,
      other => other.day == entry.day and requeens(other, entry.colony),
    )
    and is_unique(dealt[ended].entries, other => ends(other, ended))
}

spec fn is_unique(entries: [Entry], is_wanted: fn(Entry) -> Bool) -> Bool {
  every one in entries {
    every other in entries {
      if is_wanted(one) and is_wanted(other) { one == other }
    }
  }
}

proof fn only_one(entries: [Entry], is_wanted: fn(Entry) -> Bool) {
  require entries.count(is_wanted) <= 1
  claim is_unique(entries, is_wanted)
}

proof fn rivals_share_a_card(records: Records, dealt: [Card], entry: Entry, other: Entry) {
  require are_cards_of(dealt, records) and records.entries.has(entry) and records.entries.has(other)
  require has_no_rival(dealt, entry)
  claim entry == other or not are_rivals(entry, other)
}

spec fn joins_the_living(entries: [Entry], entry: Entry) -> Bool {
  if entry.event is :link(_, from) {
    was_alive(entries, from, entry.day) and was_alive(entries, entry.colony, entry.day)
  }
}

proof fn link_joins_the_living(records: Records, dealt: [Card], entry: Entry) {
  require are_cards_of(dealt, records) and fits_the_lives(dealt, entry)
  claim joins_the_living(records.entries, entry)
}

spec fn is_found_in_time(entries: [Entry], found: Entry) -> Bool {
  if found.event is :foulbrood(since) {
    (since else found.day) <= found.day and every merge in entries {
      if merge.event == :link(:merge, found.colony) { found.day <= merge.day }
    }
  }
}

proof fn finding_is_in_time(records: Records, dealt: [Card], found: Entry) {
  require are_cards_of(dealt, records) and has_sound_dates(records, found)
  require fits_the_lives(dealt, found) and has_no_rival(dealt, found)
  claim is_found_in_time(records.entries, found)
}

spec fn is_no_second_finding(before: [Entry], after: [Entry], added: Entry) -> Bool {
  if added.event is :foulbrood(_) {
    findings_on(after, added.colony, added.day)
      <= max(1, findings_on(before, added.colony, added.day))
  }
}

proof fn only_added_findings_count(
  before: [Entry],
  removed: [Entry],
  added: [Entry],
  after: [Entry],
  colony: ColonyId,
  day: Day,
) {
  require after == before.filter(entry => not removed.has(entry)) + added
  require every it in added { is_no_second_finding(before, after, it) }
  claim findings_on(after, colony, day) <= max(1, findings_on(before, colony, day))

  spec kept = before.filter(entry => not removed.has(entry))
  prove findings_on(after, colony, day)
    == findings_on(kept, colony, day) + findings_on(added, colony, day)
}

proof fn cards_take_turns(records: Records, dealt: [Card]) {
  require dealt.size == records.colonies.size and are_cards_of(dealt, records)
  require every card in dealt { ends_in_time(card) }
  claim take_turns(records)
}

// These six say when the checks pass, in a form that can't panic.
spec fn has_no_repeats(dealt: [Card], entry: Entry) -> Bool {
  (colony, ended) = (entry.colony, entry.source() else entry.colony)
  if max(colony, ended) >= dealt.size { return false }
  own = dealt[colony].entries
  entry.source() != colony
    and settles_within(dealt, colony, dealt.size + 1)
    and own.count(other => other == entry) <= 1
    and own.count(other => starts(other, colony)) <= 1
    and own.count(other => other.day == entry.day and requeens(other, colony)) <= 1
    and dealt[ended].entries.count(other => ends(other, ended)) <= 1
}

spec fn fits_the_lives(dealt: [Card], entry: Entry) -> Bool {
  card = dealt.get(entry.colony) else return false
  card.admits(entry.event, entry.day)
    and if entry.source() is some(from) { from < dealt.size and dealt[from].is_alive(entry.day) }
}

spec fn has_sound_dates(records: Records, entry: Entry) -> Bool {
  records.calendar.has(entry.day)
    and if entry.event is :foulbrood(some(since)) {
      records.calendar.has(since) and since <= entry.day
    }
}

spec fn fits_the_comb(card: Card, entry: Entry) -> Bool {
  if entry.event == :comb_destroyed {
    card.died_on() is not none and every other in card.entries { other.day <= entry.day }
  }
}

spec fn ends_in_time(card: Card) -> Bool {
  if card.restocked is some(next) {
    card.end() is not none and every entry in card.entries { entry.day < next.day }
  }
}

spec fn fit_their_stands(colonies: [Colony]) -> Bool {
  every id in 0..colonies.size {
    if colonies[id].stand is some(stand) {
      stand < id and colonies[stand] == (Colony { ..colonies[id], stand: none })
    }
  }
}

spec fn has_sound_places(records: Records) -> Bool {
  knows_every_place(records)
    and fit_their_stands(records.colonies)
    and check_names(records.yards.map(yard => yard.name)) succeeds
    and check_names(records.stand_tags()) succeeds
}

spec fn passes_checks(records: Records, dealt: [Card]) -> Bool {
  opaque
  has_sound_places(records)
    and (every card in dealt { ends_in_time(card) })
    and every entry in records.entries {
      has_sound_dates(records, entry)
        and fits_the_lives(dealt, entry)
        and has_no_repeats(dealt, entry)
        and fits_the_comb(dealt[entry.colony], entry)
    }
}

spec fn would_pass(records: Records) -> Bool {
  opaque
  has_sound_places(records) and every dealt: List<Card> {
    if dealt.size == records.colonies.size and are_cards_of(dealt, records) {
      passes_checks(records, dealt) and every queen: Queen { not is_own_ancestor(dealt, queen) }
    }
  }
}

// Whether these are the season's cards once a good link has been added.
spec fn are_cards_after(season: Season, link: Entry, dealt: [Card]) -> Bool {
  is_good_link(season.records, link)
    and dealt.size == season.cards.size
    and every at in 0..dealt.size {
      own = season.cards[at].entries
      dealt[at].colony == at
        and dealt[at].restocked == season.cards[at].restocked
        and if link.mentions(at) {
          dealt[at].entries == own + [link]
        } else {
          dealt[at].entries == own
        }
    }
}

proof fn good_link_passes(season: Season, link: Entry, draft: Records) {
  require is_good_link(season.records, link) and draft.entries == season.records.entries + [link]
  require identical(draft, Records { ..season.records, entries: draft.entries })
  claim would_pass(draft)

  prove every dealt: List<Card> {
    if dealt.size == draft.colonies.size and are_cards_of(dealt, draft) {
      passes_checks(draft, dealt) and every queen: Queen { not is_own_ancestor(dealt, queen) }
    }
  } by {
    prove every at in 0..dealt.size { dealt[at].restocked == season.cards[at].restocked } by {
      prove is_next_start(season.records, at, dealt[at].restocked)
      next_start_is_unique(season, at, dealt[at].restocked)
    }

    prove every at in 0..dealt.size { ends_in_time(dealt[at]) } by {
      turn_is_kept(season, link, dealt, at)
    }

    prove every entry in draft.entries {
      entry.colony < dealt.size and fits_the_comb(dealt[entry.colony], entry)
    } by {
      destruction_is_kept(season, link, dealt, entry)
    }

    prove every entry in draft.entries { fits_the_lives(dealt, entry) } by {
      lives_are_kept(season, link, dealt, entry)
    }

    prove every entry in draft.entries { has_no_repeats(dealt, entry) } by {
      nothing_is_repeated(season, link, dealt, entry)
    }

    prove every queen: Queen {
      every back: Int {
        if back > 0 { ancestor(dealt, queen, back) != queen }
      }
    } by {
      ancestors_are_kept(season, link, dealt, queen, back)
    }
  }
}

proof fn next_start_is_unique(season: Season, at: ColonyId, start: Entry?) {
  require at < season.cards.size and is_next_start(season.records, at, start)
  claim start == season.cards[at].restocked

  if start is some(one) and season.cards[at].restocked is some(other) {
    prove one.day == other.day
    prove not restocks(season.records, one, other.colony)
    prove not restocks(season.records, other, one.colony)
  }
}

proof fn turn_is_kept(season: Season, link: Entry, dealt: [Card], at: ColonyId) {
  require are_cards_after(season, link, dealt) and at < dealt.size
  claim ends_in_time(dealt[at])

  prove ends_in_time(season.cards[at])

  if starts(link, at) { stand_is_unmentioned(season, at) }
  end_is_kept(season, link, dealt, at)
}

proof fn destruction_is_kept(season: Season, link: Entry, dealt: [Card], entry: Entry) {
  require are_cards_after(season, link, dealt)
  require entry == link or season.records.entries.has(entry)
  claim entry.colony < dealt.size and fits_the_comb(dealt[entry.colony], entry)

  prove entry.colony < dealt.size
  prove fits_the_comb(season.cards[entry.colony], entry)

  end_is_kept(season, link, dealt, entry.colony)
  if starts(link, entry.colony) { stand_is_unmentioned(season, entry.colony) }
}

proof fn lives_are_kept(season: Season, link: Entry, dealt: [Card], entry: Entry) {
  require are_cards_after(season, link, dealt)
  require entry == link or season.records.entries.has(entry)
  claim fits_the_lives(dealt, entry)

  prove entry == link or fits_the_lives(season.cards, entry)

  life_is_kept(season, link, dealt, entry, entry.colony)
}

proof fn life_is_kept(season: Season, link: Entry, dealt: [Card], entry: Entry, at: ColonyId) {
  require are_cards_after(season, link, dealt) and entry.mentions(at)
  require entry == link or season.records.entries.has(entry)
  claim at < dealt.size
  claim if entry == link or season.cards[at].is_alive(entry.day) { dealt[at].is_alive(entry.day) }
  claim if season.cards[at].end() is some(end) { dealt[at].end() == end }

  prove at < dealt.size

  end_is_kept(season, link, dealt, at)
  prove season.cards[at].is_alive(entry.day) == was_alive(season.records.entries, at, entry.day)
  if starts(link, at) { stand_is_unmentioned(season, at) }
}

proof fn end_is_kept(season: Season, link: Entry, dealt: [Card], at: ColonyId) {
  require are_cards_after(season, link, dealt) and at < dealt.size
  claim if ends(link, at) { season.cards[at].end() is none and dealt[at].end() == link }
  claim if not ends(link, at) { dealt[at].end() == season.cards[at].end() }
}

proof fn nothing_is_repeated(season: Season, link: Entry, dealt: [Card], entry: Entry) {
  require are_cards_after(season, link, dealt)
  require entry == link or season.records.entries.has(entry)
  claim has_no_repeats(dealt, entry)

  spec colony = entry.colony
  spec ended = entry.source() else colony
  comb_stands_somewhere(season, link, dealt, colony)
  card_has_no_repeats(season, colony, entry.day)
  card_has_no_repeats(season, ended, entry.day)
  prove not season.records.entries.has(link)
  prove entry == link or has_no_repeats(season.cards, entry)
  prove dealt[colony].entries.count(other => other == entry) <= 1
  prove dealt[colony].entries.count(other => starts(other, colony)) <= 1
  prove dealt[colony].entries.count(other => other.day == entry.day and requeens(other, colony))
    <= 1
  prove dealt[ended].entries.count(other => ends(other, ended)) <= 1 by {
    end_is_kept(season, link, dealt, ended)
    cases ends(link, ended)
  }
}

proof fn card_has_no_repeats(season: Season, at: ColonyId, day: Day) {
  require at < season.cards.size

  spec own = season.cards[at].entries
  claim own.count(other => starts(other, at)) <= 1

  claim own.count(other => ends(other, at)) <= 1 by {
    if own.first_where(other => ends(other, at)) is some(it) {
      prove has_no_repeats(season.cards, it)
    }
  }

  claim own.count(other => other.day == day and requeens(other, at)) <= 1
}

proof fn comb_stands_somewhere(season: Season, link: Entry, dealt: [Card], colony: ColonyId) {
  require are_cards_after(season, link, dealt) and colony < dealt.size
  claim settles_within(dealt, colony, dealt.size + 1)

  prove after_merges(season.cards, colony, 0) == colony
  prove settles_within(season.cards, colony, dealt.size)
  prove every merges in 0..dealt.size {
    if is_settled(season.cards, after_merges(season.cards, colony, merges)) {
      is_settled(dealt, after_merges(dealt, colony, merges + 1))
    }
  } by {
    merges_are_kept(season, link, dealt, colony, merges)
    heir_is_kept(season, link, dealt, after_merges(season.cards, colony, merges))
  }
}

proof fn merges_are_kept(
  season: Season,
  link: Entry,
  dealt: [Card],
  colony: ColonyId,
  merges: Int,
) {
  require are_cards_after(season, link, dealt)

  spec before = after_merges(season.cards, colony, merges)
  spec now = after_merges(dealt, colony, merges)
  claim now == before or (ends(link, before) and now == link.colony)

  if merges > 0 {
    merges_are_kept(season, link, dealt, colony, merges - 1)
    heir_is_kept(season, link, dealt, after_merges(season.cards, colony, merges - 1))
  }
}

proof fn heir_is_kept(season: Season, link: Entry, dealt: [Card], at: ColonyId) {
  require are_cards_after(season, link, dealt)
  claim if ends(link, at) {
    heir_of(season.cards, at) == at
      and heir_of(dealt, at) == link.colony
      and is_settled(dealt, link.colony)
  }

  claim if not ends(link, at) {
    heir_of(dealt, at) == heir_of(season.cards, at)
      and is_settled(dealt, at) == is_settled(season.cards, at)
  }

  if at < dealt.size { end_is_kept(season, link, dealt, at) }
  end_is_kept(season, link, dealt, link.colony)
}

proof fn ancestors_are_kept(season: Season, link: Entry, dealt: [Card], queen: Queen, back: Int) {
  require are_cards_after(season, link, dealt) and back > 0
  claim if ancestor(dealt, queen, back) is some(elder) {
    is_queen(season.records.entries, elder)
      and if is_queen(season.records.entries, queen) {
        ancestor(season.cards, queen, back) == elder
      }
  }

  if back > 1 { ancestors_are_kept(season, link, dealt, queen, back - 1) }
  if ancestor(dealt, queen, back - 1) is some(daughter) and mother(dealt, daughter) is some(elder) {
    mother_is_kept(season, link, dealt, elder, daughter)
  }
}

proof fn mother_is_kept(season: Season, link: Entry, dealt: [Card], elder: Queen, queen: Queen) {
  require are_cards_after(season, link, dealt) and mother(dealt, queen) == elder
  claim is_queen(season.records.entries, elder)
  claim if is_queen(season.records.entries, queen) { mother(season.cards, queen) == elder }

  prove queen.colony < dealt.size and elder.colony < dealt.size

  queens.card_has_her_reign(season, elder, queen.since)
  spec born = origin(dealt[queen.colony], queen)
  prove if starts(link, link.colony) {
    every it in season.records.entries { not it.mentions(link.colony) }
  } by {
    stand_is_unmentioned(season, link.colony)
  }

  prove born is some(it)
    and (it == link or season.records.entries.has(it))
    and (it.source() else it.colony) == elder.colony
  prove not starts(link, elder.colony)
  prove every other: Queen {
    if other.colony == elder.colony {
      is_queen(dealt[elder.colony].entries, other)
        == is_queen(season.cards[elder.colony].entries, other)
    }
  }

  prove was_found(dealt[elder.colony].entries, elder, queen.since)
    == was_found(season.cards[elder.colony].entries, elder, queen.since)
  prove if is_queen(season.records.entries, queen) {
    born == origin(season.cards[queen.colony], queen)
  }
}

proof fn stand_is_unmentioned(season: Season, stand: ColonyId) {
  require not any entry in season.records.entries { starts(entry, stand) }
  claim every entry in season.records.entries { not entry.mentions(stand) }

  prove every entry in season.records.entries { fits_the_lives(season.cards, entry) }
  prove every entry in season.records.entries { not ends(entry, stand) }
}
