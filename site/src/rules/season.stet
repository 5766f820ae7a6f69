// A Season is a set of records that keeps the rules. Only this file can make or change one.
import ./cards {
  Card, after_merges, are_cards_of, deal, ends, heir_of, holder, is_next_start, is_settled,
  restocks, settles_within, starts,
}
import ./queens {
  Queen, ancestor, has_circle, is_own_ancestor, is_queen, mother, origin, requeens, was_found,
}
import ./records { Colony, ColonyId, Day, Entry, Records, StandId, YardId, name_key }

part proofs/deaths
part proofs/season
part proofs/stands

pub type Refusal =
  | not_alive(colony: ColonyId, day: Day, needed_for: Entry?)
  | two_colonies(colony: ColonyId, day: Day)
  | changes_hands(colony: ColonyId, entry: Entry)
  | own_ancestor
  | requeened_twice(colony: ColonyId, day: Day)
  | links_to_itself(colony: ColonyId)
  | requeens_itself(colony: ColonyId)
  | starts_twice(colony: ColonyId)
  | ends_twice(colony: ColonyId)
  | entered_twice(entry: Entry)
  | not_a_dead_out(colony: ColonyId, day: Day)
  | comb_is_gone(destroyed_on: Day, later: Entry)
  | suspect_after_found
  | outside_calendar
  | needs_a_colony
  | bad_name(name: Text)
  | unknown_place

// The colony was stocked or made as a split by that day, and hadn't died or been merged before it.
pub spec fn was_alive(entries: [Entry], colony: ColonyId, day: Day) -> Bool {
  has_begun = any entry in entries {
    entry.day <= day and entry.colony == colony and entry.event is :stocked | :link(:split, _)
  }

  has_gone = any entry in entries {
    entry.day < day
      and ((entry.colony == colony and entry.event == :died)
        or entry.event == :link(:merge, colony))
  }

  has_begun and not has_gone
}

// Whether the two entries both begin one colony, both end one, or both requeen one on one day.
spec fn are_rivals(entry: Entry, other: Entry) -> Bool {
  ended = entry.source() else entry.colony
  (starts(entry, entry.colony) and starts(other, entry.colony))
    or (ends(entry, ended) and ends(other, ended))
    or (requeens(entry, entry.colony) and requeens(other, entry.colony) and entry.day == other.day)
}

// Whether it's a split onto an unused stand, a new loan of brood, or a merge of a colony that has
// no later history into one that isn't merged away itself or on a stand that's restocked later.
// Both have to be alive, but for that stand.
pub spec fn is_good_link(records: Records, link: Entry) -> Bool {
  :link(kind, from) = link.event else return false
  (entries, to, day) = (records.entries, link.colony, link.day)
  records.calendar.has(day) and from != to and was_alive(entries, from, day) and match kind {
    :split => records.is_stand(to) and not any entry in entries { starts(entry, to) }
    :brood => was_alive(entries, to, day) and not entries.has(link)
    :merge => was_alive(entries, to, day) and every entry in entries {
      entry.event != :link(:merge, to)
        and not restocks(records, entry, to)
        and not ends(entry, from)
        and (entry.day <= day or not entry.mentions(from))
    }
    :daughter => false
  }
}

spec fn findings_on(entries: [Entry], colony: ColonyId, day: Day) -> Int {
  entries.count(it => it.colony == colony and it.day == day and it.event is :foulbrood(_))
}

// `history` has the entries and then the takeovers, and is what comb is traced along.
pub type Season {
  pub readonly records: Records,
  pub readonly cards: List<Card>,
  pub readonly history: List<Entry>,
}
  claim @cards.size == @records.colonies.size and are_cards_of(@cards, @records)
  // No link takes from a colony that wasn't alive that day.
  claim every entry in @records.entries {
    if entry.event is :link(_, from) { was_alive(@records.entries, from, entry.day) }
  }
  // No link gives to one that wasn't, either.
  claim every entry in @records.entries {
    if entry.event is :link(_, _) { was_alive(@records.entries, entry.colony, entry.day) }
  }
  // A colony begins only once, ends only once, and gets only one new queen in a day.
  claim every entry in @records.entries {
    every other in @records.entries { entry == other or not are_rivals(entry, other) }
  }
  claim every entry in @records.entries {
    entry.colony < @cards.size and (entry.source() else 0) < @cards.size
  }
  // Comb is suspect by the day that foulbrood is found in it, which is before it's merged away.
  claim every found in @records.entries {
    if found.event is :foulbrood(since) {
      (since else found.day) <= found.day and every merge in @records.entries {
        if merge.event == :link(:merge, found.colony) { found.day <= merge.day }
      }
    }
  }
  claim every colony in @records.colonies { colony.pallet < @records.pallets.size }
  claim has_sound_stands(@records) and take_turns(@records)
  claim every it: Entry {
    @history.has(it)
      == (@records.entries.has(it)
        or (it.source() is some(from) and @cards.get(from)?.takeover() == it))
  }
  // Merges never go round in a circle, so all comb stands somewhere.
  claim every entry in @records.entries { settles_within(@cards, entry.colony, @cards.size) }
  // No queen is her own ancestor.
  claim every queen: Queen { not is_own_ancestor(@cards, queen) }
  claim passes_checks(@records, @cards)

pub fn Season.new(take records: Records) -> Season {
  claim if succeeds { result.records == old records }
  claim if would_pass(old records) { succeeds }

  // The reason that's given is true, and it's only a circle if its queens had colonies.
  claim if fails :not_alive(colony, day, _) { not was_alive(old records.entries, colony, day) }
  claim if fails :own_ancestor {
    every entry in old records.entries {
      if requeens(entry, entry.colony) { was_alive(old records.entries, entry.colony, entry.day) }
    }
  }

  if not knows_every_place(records) { fail Refusal.unknown_place }
  check_stands(records.colonies)
  check_names(records.yards.map(yard => yard.name))
  check_names(records.stand_tags())
  dealt = deal(records)
  prove every colony in 0..dealt.size {
    every day: Day {
      dealt[colony].is_alive(day) == was_alive(records.entries, colony, day)
    }
  }

  for entry in records.entries { check_dates(records, entry) }
  for card in dealt { check_turn(card) }
  if has_circle(dealt) {
    // A supersedure in a hive that has no bees yet looks like a circle too.
    for entry in records.entries { check_lives(records, dealt, entry) }

    fail Refusal.own_ancestor
  }

  for entry in records.entries {
    check_lives(records, dealt, entry)
    check_repeats(dealt, entry)
    check_destruction(dealt[entry.colony], entry)
  }

  prove every entry in records.entries {
    every other in records.entries { entry == other or not are_rivals(entry, other) }
  } by {
    rivals_share_a_card(records, dealt, entry, other)
  }

  prove every entry in records.entries { joins_the_living(records.entries, entry) } by {
    link_joins_the_living(records, dealt, entry)
  }

  prove every entry in records.entries { is_found_in_time(records.entries, entry) } by {
    finding_is_in_time(records, dealt, entry)
  }

  proof cards_take_turns(records, dealt)
  history = records.entries + dealt.filter_map(card => card.takeover())
  Season { records, cards: dealt, history }
}

// Takes some entries out and puts others in, all at once or not at all.
pub fn Season.revise(edit self, removed: [Entry] = [], added: [Entry] = []) {
  claim if fails { identical(self, old self) }
  claim if succeeds {
    @records.entries == (old @records.entries).filter(entry => not removed.has(entry)) + added
  }

  claim @records.colonies == old @records.colonies

  // No colony gets a second finding on one day, whatever the first one blames.
  claim every colony: ColonyId {
    every day: Day {
      findings_on(@records.entries, colony, day)
        <= max(1, findings_on(old @records.entries, colony, day))
    }
  }

  // A good split, merge or loan of brood is never refused.
  claim if removed.is_empty() and added is [link] and is_good_link(old @records, link) { succeeds }

  var entries = @records.entries.filter(entry => not removed.has(entry))
  entries.extend(added)
  draft = Records { ..copy @records, entries }
  prove every link in added {
    if draft.entries == @records.entries + [link] and is_good_link(@records, link) {
      would_pass(draft)
    }
  } by {
    good_link_passes(self, link, draft)
  }

  revised = Season(draft)
  for entry in added {
    check_new_finding(@records.entries, revised.records.entries, entry)
  }

  prove every colony: ColonyId {
    every day: Day {
      findings_on(revised.records.entries, colony, day)
        <= max(1, findings_on(@records.entries, colony, day))
    }
  } by {
    only_added_findings_count(
      @records.entries, removed, added, revised.records.entries, colony, day,
    )
  }

  self = revised
}

// Adds new entries. Where one restocks a stand on the day that its colony died, the death moves to
// the day before, and so does comb that was destroyed that day.
pub fn Season.enter(edit self, added: [Entry]) {
  claim if fails { identical(self, old self) }
  claim if succeeds { are_entered(old @records.entries, added, @records) }
  claim if succeeds and not (any it in added { starts(it, it.colony) }) {
    @records.entries == old @records.entries + added
  }

  claim @records.colonies == old @records.colonies
  claim if added is [link] and is_good_link(old @records, link) { succeeds }

  moving = @records.entries.filter(entry => added.any(start => {
    starts(start, start.colony)
      and @records.stand_of(start.colony) == @records.stand_of(entry.colony)
      and @cards[entry.colony].makes_way(entry, start.day)
  }))

  // Those are just the entries that have to move, and there are none for a good link.
  spec before = @records
  prove every entry in before.entries {
    moving.has(entry) == has_to_move(before.entries, added, before, entry)
  } by {
    just_a_death_makes_way(self, entry)
  }

  prove every entry in before.entries {
    if added is [link] and is_good_link(before, link) { not is_restocked(before, added, entry) }
  } by {
    if added is [link] and is_good_link(before, link) {
      good_link_restocks_nothing(self, link, entry)
    }
  }

  prove if added is [link] and is_good_link(before, link) { moving.is_empty() }
  prove @records.entries.filter(it => not moving.has(it)).size + moving.size
    == @records.entries.size

  moved = moving.map(entry => Entry { ..entry, day: entry.day - 1 })
  spec earlier = moved
  @revise(moving, moved + added)
  proof moves_are_entered(before, added, moving, earlier, @records)
}

// The colonies that would come next on these stands. Each is added to the records, unless its stand
// has one that never began, as an empty stand does.
pub fn Season.newcomers(edit self, stands: [StandId]) -> List<ColonyId> {
  claim if succeeds {
    @records.entries == old @records.entries and result.size == stands.size
  }

  claim if succeeds {
    every colony in result {
      not any entry in @records.entries { starts(entry, colony) }
    }
  }

  claim if succeeds {
    every at in 0..stands.size { @records.stand_of(result[at]) == stands[at] }
  }

  claim if stands is [stand]
      and (old @records).is_stand(stand)
      and not (any entry in old @records.entries { starts(entry, stand) }) {
    succeeds and result == [stand] and identical(self, old self)
  }

  var records = copy @records, found = List<ColonyId>()
  for done, stand in stands {
    invariant found.size == done and every at in 0..done {
      found[at] < records.colonies.size and records.stand_of(found[at]) == stands[at]
    }

    invariant records.colonies.size >= @cards.size
      and every id in 0..@cards.size { records.colonies[id] == @records.colonies[id] }

    unborn = @cards.find_where(it => @records.stand_of(it.colony) == stand and it.start() is none)
    found.push(unborn else records.colonies.size)
    if unborn is none {
      records.colonies.push(Colony { ..@records.colonies[stand], stand })
    }
  }

  if records.colonies.size > @cards.size { self = Season(records) }
  found
}

// The colony that's alive on the stand that day, or else the last one before it. If there's
// neither, this is the stand's first.
pub fn Season.colony_on(self, stand: StandId, day: Day) -> ColonyId {
  claim result < @cards.size and @records.stand_of(result) == @records.stand_of(stand)
  claim every other: ColonyId {
    if @records.stand_of(other) == @records.stand_of(stand)
        and was_alive(@records.entries, other, day) {
      result == other
    }
  } by {
    living_colony_has_the_stand(self, other, day)
  }

  claim every other: ColonyId {
    if @records.stand_of(other) == @records.stand_of(stand)
        and has_the_stand(@records, other, day) {
      result == other
    }
  }

  var colony = @records.stand_of(stand)
  while @cards[colony].restocked is some(next) and next.day <= day {
    invariant @records.stand_of(colony) == @records.stand_of(stand)
    invariant colony == @records.stand_of(stand)
      or any start in @records.entries { starts(start, colony) and start.day <= day }

    colony = next.colony
  }

  prove every other: ColonyId {
    if @records.stand_of(other) == @records.stand_of(stand)
        and has_the_stand(@records, other, day) {
      other == colony
    }
  } by {
    last_to_begin_has_the_stand(self, colony, other, day)
  }

  colony
}

// The stand's colonies in the order in which they came. An empty stand has one that never began.
pub fn Season.colonies_on(self, stand: StandId) -> List<ColonyId> {
  var found: List<ColonyId> = [stand]
  while @cards[found[found.size - 1]].restocked is some(next) { found.push(next.colony) }
  found
}

pub fn Season.latest_on(self, stand: StandId) -> ColonyId {
  @colony_on(stand, @records.calendar.last)
}

// Whether the stand has ever had a colony.
pub fn Season.was_used(self, stand: StandId) -> Bool {
  @cards[@records.stand_of(stand)].start() is not none
}

// Whether one colony came to the stand and never ended. Later ones only come after an end, so the
// first tells.
pub fn Season.has_its_first_colony(self, stand: StandId) -> Bool { @cards[stand].is_living() }

// What a new colony would find on a stand, on a given day.
pub type Vacancy =
  | never_used
  | free        // Its last colony died by that day, or was merged away before it.
  | obstructed  // That one has gone, but an entry that can't move back is on that day or later.
  | taken       // It has bees that day, or its first are still to come.

pub fn Season.vacancy(self, stand: StandId, day: Day) -> Vacancy {
  claim (result == :never_used)
    == not any entry in @records.entries { starts(entry, @records.stand_of(stand)) }

  if not @was_used(stand) { return :never_used }
  card = @cards[@colony_on(stand, day)]
  has_gone = (card.end() is some(end) and end.day < day) or card.died_on() == day
  if not has_gone { return :taken }
  is_last = card.restocked is none
  if is_last and card.entries.all(entry => entry.day < day or card.makes_way(entry, day)) {
    :free
  } else {
    :obstructed
  }
}

// How many of a yard's colonies are alive as the records end.
pub fn Season.living_in(self, yard: YardId) -> Int {
  @cards.count(card => @records.yard_of(card.colony) == yard and card.is_living())
}

fn knows_every_place(records: Records) -> Bool {
  count = records.colonies.size
  records.pallets.all(pallet => pallet.yard < records.yards.size)
    and records.colonies.all(colony => colony.pallet < records.pallets.size)
    and records.entries.all(entry => max(entry.colony, entry.source() else 0) < count)
}

fn check_stands(colonies: [Colony]) {
  claim succeeds == fit_their_stands(colonies)
  claim succeeds or fails :unknown_place

  for id, colony in colonies {
    stand = colony.stand else continue
    if stand >= id or colonies[stand] != (Colony { ..colony, stand: none }) {
      fail Refusal.unknown_place
    }
  }
}

fn check_names(names: [Text]) {
  var seen = Set<Text>()
  for name in names {
    if name.is_blank() or not seen.add(name_key(name)) { fail Refusal.bad_name(name) }
  }
}

fn check_dates(records: Records, entry: Entry) {
  claim succeeds == has_sound_dates(records, entry)
  claim succeeds or fails :outside_calendar or fails :suspect_after_found

  if not records.calendar.has(entry.day) { fail Refusal.outside_calendar }
  :foulbrood(some(since)) = entry.event else return
  if not records.calendar.has(since) { fail Refusal.outside_calendar }
  if since > entry.day { fail Refusal.suspect_after_found }
}

// A colony and all of its entries come before the first day of the next on its stand.
fn check_turn(card: Card) {
  claim succeeds == ends_in_time(card)

  next = card.restocked else return
  if not (card.end() is some(end) and end.day < next.day) {
    fail Refusal.two_colonies(card.colony, max(card.start()?.day else next.day, next.day))
  }

  if card.entries.first_where(entry => entry.day >= next.day) is some(late) {
    fail Refusal.changes_hands(card.colony, late)
  }
}

fn check_repeats(dealt: [Card], entry: Entry) {
  claim succeeds == has_no_repeats(dealt, entry)
  claim if succeeds {
    has_no_rival(dealt, entry) and settles_within(dealt, entry.colony, dealt.size)
  }

  colony = entry.colony
  own = dealt[colony].entries
  if entry.event == :link(:daughter, colony) { fail Refusal.requeens_itself(colony) }
  if entry.source() == colony or holder(dealt, colony) is none {
    fail Refusal.links_to_itself(colony)
  }

  if own.count(other => other == entry) > 1 { fail Refusal.entered_twice(entry) }
  if own.count(other => starts(other, colony)) > 1 { fail Refusal.starts_twice(colony) }
  if own.count(other => other.day == entry.day and requeens(other, colony)) > 1 {
    fail Refusal.requeened_twice(colony, entry.day)
  }

  // A merge ends the colony that it takes from.
  ended = entry.source() else colony
  if dealt[ended].entries.count(other => ends(other, ended)) > 1 { fail Refusal.ends_twice(ended) }

  // Each of those counts leaves room for only one such entry.
  proof only_one(dealt[ended].entries, other => ends(other, ended))
  proof only_one(own, other => starts(other, colony))

  // For new queens, that's one in a day.
  proof only_one(own, other => other.day == entry.day and requeens(other, colony))
}

// A finding is already recorded on its day, whatever it blames. Only a change is checked for this,
// since an older season may have two.
fn check_new_finding(before: [Entry], after: [Entry], added: Entry) {
  claim succeeds == is_no_second_finding(before, after, added)

  if added.event is not :foulbrood(_) { return }
  found = after.filter(it => is_same_finding(it, added))
  if found.size > max(1, before.count(it => is_same_finding(it, added))) {
    fail Refusal.entered_twice(found[0])
  }
}

fn is_same_finding(entry: Entry, other: Entry) -> Bool {
  entry.event is :foulbrood(_) and entry.colony == other.colony and entry.day == other.day
}

fn check_lives(records: Records, dealt: [Card], entry: Entry) {
  claim succeeds == fits_the_lives(dealt, entry)
  claim if fails :not_alive(colony, day, _) {
    colony < dealt.size and not dealt[colony].is_alive(day)
  }

  claim never fails :own_ancestor

  if entry.source() is some(from) and not dealt[from].is_alive(entry.day) {
    fail absence(records, dealt, from, entry)
  }

  if not dealt[entry.colony].admits(entry.event, entry.day) {
    fail absence(records, dealt, entry.colony, entry)
  }
}

// An entry from before a restocking would belong to the colony that had the stand then.
fn absence(records: Records, dealt: [Card], colony: ColonyId, entry: Entry) -> Refusal {
  has_begun = dealt[colony].start() is some(start) and start.day <= entry.day
  if has_begun or records.is_stand(colony) {
    :not_alive(colony, entry.day, entry)
  } else {
    :changes_hands(colony, entry)
  }
}

fn check_destruction(card: Card, entry: Entry) {
  claim succeeds == fits_the_comb(card, entry)

  if entry.event != :comb_destroyed { return }
  if not (card.died_on() is some(died) and died <= entry.day) {
    fail Refusal.not_a_dead_out(entry.colony, entry.day)
  }

  if card.entries.first_where(other => other.day > entry.day) is some(later) {
    fail Refusal.comb_is_gone(entry.day, later)
  }
}
