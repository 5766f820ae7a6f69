// The README's rules, worked out slowly from the bare entries. The tests compare the real code with
// these, so they must call none of it.
import ./linking { Gesture }
import ./queens { Queen }
import ./records { Colony, ColonyId, Day, Entry, Pallet, PalletId, Records, StandId, YardId }
import ./temper { Kin }

pub fn first_days(entries: [Entry], colony: ColonyId) -> List<Day> {
  entries
    .filter(it => it.colony == colony and it.event is :stocked | :link(:split, _))
    .map(it => it.day)
}

pub fn last_days(entries: [Entry], colony: ColonyId) -> List<Day> {
  entries
    .filter(it => (it.colony == colony and it.event == :died) or it.event == :link(:merge, colony))
    .map(it => it.day)
}

pub fn is_alive(entries: [Entry], colony: ColonyId, day: Day) -> Bool {
  first_days(entries, colony).any(first => first <= day)
    and last_days(entries, colony).all(last => day <= last)
}

pub fn stand_of(records: Records, colony: ColonyId) -> StandId {
  records.colonies[colony].stand else colony
}

fn colonies_on(records: Records, stand: StandId) -> List<ColonyId> {
  List
    .filled_by(records.colonies.size, id => ColonyId(id))
    .filter(id => stand_of(records, id) == stand)
}

// The colony that's alive on the stand that day, or else the last one before it, or else its first.
pub fn owner(records: Records, stand: StandId, day: Day) -> ColonyId {
  own = colonies_on(records, stand)
  for earlier in reverse records.calendar.first..=day {
    if own.first_where(it => is_alive(records.entries, it, earlier)) is some(colony) {
      return colony
    }
  }

  stand
}

// The records after a change, whether or not a season could have them. `added` names stands, and
// each of those entries is given to its colonies. A start that's only moved keeps its colony.
pub fn changed(records: Records, removed: [Entry], added: [Entry]) -> Records {
  early = if removed.is_empty() { dead_on_arrival(records, added) } else { [] }
  var draft = Records {
    ..records,
    entries: records.entries.filter(it => not (removed + early).has(it)),
  }

  for it in early { draft.entries.push(Entry { ..it, day: it.day - 1 }) }
  for at, asked in added {
    var entry = copy asked
    if asked.event is :link(kind, from) {
      entry.event = :link(kind, owner(records, from, asked.day))
    }

    entry.colony = match (asked.event, removed.get(at)) {
      (:stocked | :link(:split, _), some(start)) => start.colony
      (:stocked | :link(:split, _), none) => new_colony(edit draft, asked.colony)
      else => owner(records, asked.colony, asked.day)
    }

    draft.entries.push(entry)
  }

  draft
}

// The lots of frames that came into a finding's colony on its "Suspect since" day.
pub fn blamed_lots(records: Records, finding: Entry) -> List<Entry> {
  comb_in(with_takeovers(records))
    .filter(it => it.colony == finding.colony and finding.event == :foulbrood(it.day))
}

// The records after a change, once each finding has followed the lots that it blamed. `after` is
// from `changed`, and so ends with the entries that were added.
pub fn reblamed(before: Records, after: Records, removed: [Entry], added_count: Int) -> Records {
  added = after.entries[after.entries.size - added_count..]
  var records = copy after, followers = List<Entry>()
  for finding in after.entries[..after.entries.size - added_count] {
    lots = blamed_lots(before, finding)
    now = lots.filter_map(lot => {
      if removed.find(lot) is some(at) { return added.get(at) }
      if before.entries.has(lot) { return lot }
      with_takeovers(after).first_where(it => it.event == lot.event)
    })

    if now == lots { continue }
    reaching = now.filter(lot => reaches(after, lot, finding))
    since = if reaching.all(it => it.colony == finding.colony) {
      reaching.map(it => it.day).min()
    } else {
      none
    }

    if finding.event == :foulbrood(since) { continue }
    records.entries.retain(it => it != finding)
    followers.push(Entry { ..finding, event: :foulbrood(since) })
  }

  for it in followers {
    if not records.entries.has(it) { records.entries.push(it) }
  }

  records
}

// Whether those frames could have been in the finding's colony by its day.
pub fn reaches(records: Records, lot: Entry, finding: Entry) -> Bool {
  play(with_takeovers(records), [Entry { ..finding, event: :foulbrood(none) }]).came_from.has(lot)
}

// Each death that's recorded on the very day that its stand is restocked, and any comb of that
// colony's that's recorded as destroyed on that day too.
fn dead_on_arrival(records: Records, added: [Entry]) -> List<Entry> {
  restockings =
    added.filter(it => it.event is :stocked | :link(:split, _)).map(it => (it.colony, it.day))
  deaths = records.entries.filter(
    it => it.event == :died and restockings.has((stand_of(records, it.colony), it.day))
  )

  records.entries.filter(it => {
    deaths.has(it) or (it.event == :comb_destroyed and deaths.has(Entry { ..it, event: :died }))
  })
}

// The hives whose deaths have new days, as in "100 to 5 Jan". Drawn days are all in January.
pub fn deaths_moved(before: Records, after: Records) -> List<Text> {
  after.entries
    .filter(it => it.event == :died and not before.entries.has(it))
    .map(it => "{after.tag(it.colony)} to {it.day + 1} Jan")
    .sorted()
}

// The same, as it's read from what the page says.
pub fn deaths_named(said: Str) -> List<Text> {
  (_, some(clause)) = said.cut_text(", moving ") else return []
  (hives, date) = clause.cut('.').0.cut_text(" to ")
  tags = hives.replace(",", "").replace("'s", "").words().list().filter_map(it => it.to_int())
  tags.map(tag => "{tag} to {date else ""}").sorted()
}

fn new_colony(edit records: Records, stand: StandId) -> ColonyId {
  unused = colonies_on(records, stand).first_where(it => first_days(records.entries, it).is_empty())
  if unused is some(colony) { return colony }
  records.colonies.push(Colony { ..records.colonies[stand], stand })
  records.colonies.size - 1
}

// The entry as a beekeeper would give it, by its stands.
pub fn by_stand(records: Records, entry: Entry) -> Entry {
  var asked = Entry { ..entry, colony: stand_of(records, entry.colony) }
  if entry.event is :link(kind, from) { asked.event = :link(kind, stand_of(records, from)) }
  asked
}

// Whether the entries keep the rules, no stand has two colonies on a day, and the dates give each
// entry to the colonies that it names.
pub fn is_a_season(records: Records) -> Bool {
  keeps_the_rules(records.entries) and records.entries.all(entry => {
    [entry.colony, entry.source() else entry.colony].all(colony => {
      stand = stand_of(records, colony)
      colonies_on(records, stand).count(it => is_alive(records.entries, it, entry.day)) <= 1
        and owner(records, stand, entry.day) == colony
    })
  })
}

// Whether a change may turn one season's records into the others.
pub fn is_allowed(before: Records, after: Records) -> Bool {
  is_a_season(after) and not adds_a_second_finding(before.entries, after.entries)
}

pub fn adds_a_second_finding(before: [Entry], after: [Entry]) -> Bool {
  (earlier, later) = (days_found(before), days_found(after))
  later.any(found => later.count(it => it == found) > max(1, earlier.count(it => it == found)))
}

fn days_found(entries: [Entry]) -> List<(ColonyId, Day)> {
  entries.filter(it => it.event is :foulbrood(_)).map(it => (it.colony, it.day))
}

// The entries, and a merge for each colony that began on comb that a dead-out had left.
pub fn with_takeovers(records: Records) -> List<Entry> {
  var merges = List<Entry>()
  for start in records.entries.filter(it => it.event is :stocked | :link(:split, _)) {
    last = owner(records, stand_of(records, start.colony), start.day - 1)
    fate =
      records.entries.filter(it => it.colony == last and it.day < start.day).map(it => it.event)
    if fate.has(:died) and not fate.has(:comb_destroyed) {
      merges.push(Entry { ..start, event: :link(:merge, last) })
    }
  }

  records.entries + merges.sorted_by(giver)
}

// The merges that took a colony's comb to where it stands now, or none if they go in a circle.
pub fn merges_from(entries: [Entry], colony: ColonyId) -> List<Entry>? {
  var merges = List<Entry>(), at = colony
  loop {
    merge = entries.first_where(it => it.event == :link(:merge, at)) else return merges
    if merges.has(merge) { return none }
    merges.push(merge)
    at = merge.colony
  }
}

fn gives_a_queen(entry: Entry) -> Bool {
  entry.event is :bought_queen | :superseded | :link(:daughter, _)
}

// Every queen and her mother, found by playing the season a day at a time. The first builds gave a
// daughter to her breeder's queen of that evening.
pub fn mothers(entries: [Entry], as_first_built: Bool = false) -> Map<Queen, Queen?> {
  var known = Map<Queen, Queen?>(), heading = Map<ColonyId, Queen>()
  for day in Set.of(entries.map(it => it.day)).keys().sorted() {
    today = entries.filter(it => it.day == day)

    // A queen that's given comes last, and takes the place of one that a split would raise.
    arrivals =
      today.filter(it => it.event is :stocked | :link(:split, _)) + today.filter(gives_a_queen)
    that_morning = copy heading
    for it in arrivals { heading[it.colony] = Queen { colony: it.colony, since: day } }
    for it in arrivals {
      known[Queen { colony: it.colony, since: day }] = match it.event {
        :link(:daughter, from) if as_first_built => heading.get(from)
        :link(:daughter | :split, from) => that_morning.get(from) else heading.get(from)
        :superseded => that_morning.get(it.colony) else heading.get(it.colony)
        else => none
      }
    }
  }

  known
}

// Her mother, her grandmother and so on, until the line ends or comes round again.
pub fn elders(mother_of: Map<Queen, Queen?>, queen: Queen) -> List<Queen> {
  var found = List<Queen>(), at = queen
  while mother_of.get(at) is some(some(elder)) and not found.has(elder) {
    found.push(elder)
    at = elder
  }

  found
}

// Each queen's closest tie to one of those that are marked as bad-tempered.
pub fn family(entries: [Entry], marks: [Entry]) -> Map<Queen, Kin> {
  mother_of = mothers(entries)
  hot = marks.filter(mark => mark.event == :bad_temper).map(mark => {
    own = mother_of.keys().filter(queen => queen.colony == mark.colony)
    own.last_where(queen => queen.since < mark.day) else own[0]
  })

  breeders = hot.filter_map(queen => elders(mother_of, queen).first())
  var found = Map<Queen, Kin>()
  for queen, _ in mother_of {
    line = elders(mother_of, queen)
    if breeders.has(queen) { found[queen] = :mother }
    if line.any(elder => hot.has(elder)) { found[queen] = :descendant }
    if line.first() is some(elder) and breeders.has(elder) { found[queen] = :sister }
    if line.first() is some(elder) and hot.has(elder) { found[queen] = :daughter }
    if hot.has(queen) { found[queen] = :marked }
  }

  found
}

// The links by which one queen of that family came from another.
pub fn links_between_kin(entries: [Entry], marks: [Entry]) -> List<Entry> {
  (kin, mother_of) = (family(entries, marks), mothers(entries))
  entries.filter(link => {
    queen = Queen { colony: link.colony, since: link.day }
    is_given =
      entries.any(it => it.colony == link.colony and it.day == link.day and gives_a_queen(it))
    (link.event is :link(:daughter, _) or (link.event is :link(:split, _) and not is_given))
      and kin.has(queen)
      and elders(mother_of, queen).first() is some(elder)
      and kin.has(elder)
  })
}

pub fn end_of_reign(entries: [Entry], queen: Queen) -> Day? {
  later =
    entries.filter(it => it.colony == queen.colony and gives_a_queen(it) and it.day > queen.since)
  (later.map(it => it.day) + last_days(entries, queen.colony)).min()
}

// Whether a season could have these entries, given that their days and hives are its own.
pub fn keeps_the_rules(entries: [Entry], as_first_built: Bool = false) -> Bool {
  mother_of = mothers(entries, as_first_built)
  entries.all(it => is_sound(entries, it))
    and mother_of.all((queen, _) => not elders(mother_of, queen).has(queen))
}

pub fn is_sound(entries: [Entry], entry: Entry) -> Bool {
  (colony, day) = (entry.colony, entry.day)
  that_day = entries.filter(it => it.colony == colony and it.day == day)
  if that_day.count(it => it == entry) > 1 or that_day.count(gives_a_queen) > 1 { return false }
  if first_days(entries, colony).size > 1 or last_days(entries, colony).size > 1 { return false }
  if merges_from(entries, colony) is none { return false }

  own = entries.filter(it => it.colony == colony)
  if own.any(it => it.event == :comb_destroyed and it.day < day) { return false }

  has_bees = is_alive(entries, colony, day)
  has_comb = has_bees or own.any(it => it.event == :died and it.day < day)
  match entry.event {
    :link(_, from) => has_bees and from != colony and is_alive(entries, from, day)
    :foulbrood(since) => has_comb and (since else day) <= day
    :found_clean => has_comb
    :comb_destroyed => has_comb and own.any(it => it.event == :died and it.day <= day)
    else => has_bees
  }
}

pub data Trace {
  went_to: Set<Entry> = Set(),
  came_from: Set<Entry> = Set(),
  cleared: List<Entry> = [],
  suspect_from: Map<ColonyId, Day> = Map(),
  counts_from: Map<ColonyId, Int> = Map(),  // Each listed hive's first day for an inspection.
}

pub fn foulbrood(entries: [Entry], marks: [Entry]) -> Trace {
  var traced = play(entries, marks)
  all_on = play(entries, entries)
  sources = all_on.came_from.keys().map(giver)
  holders = sources.flat_map(it => merges_from(entries, it) else []).map(merge => merge.colony)
  traced.cleared = comb_in(entries).filter(it => {
    traced.suspect_from.get(giver(it)) is some(day)
      and it.day < day
      and not traced.came_from.has(it)
      and it.day < all_on.suspect_from[giver(it)]
      and not (sources + holders).has(giver(it))
  })

  traced
}

fn comb_in(entries: [Entry]) -> List<Entry> {
  entries.filter(it => it.event is :link(:split | :merge | :brood, _))
}

// Plays the season forward and then backward for each of the marks that's foulbrood.
fn play(entries: [Entry], marks: [Entry]) -> Trace {
  comb = comb_in(entries)
  var traced = Trace {}
  for mark in marks {
    :foulbrood(since) = mark.event else continue
    first = since else first_days(entries, mark.colony)[0]
    traced.list(mark.colony, mark.day)
    traced.suspect(mark.colony, first)
    traced.play_forward(comb, mark, first)
    traced.play_backward(comb, mark, first)
  }

  traced
}

fn giver(link: Entry) -> ColonyId {
  :link(_, from) = link.event else panic("it's a link")
  from
}

// The links by date. Each day's come round again and again, since they may have been in any order.
fn in_every_order(links: [Entry]) -> List<Entry> {
  links.flat_map(link => links.filter(it => it.day == link.day)).sorted_by(it => it.day)
}

fn Trace.play_forward(edit self, comb: [Entry], mark: Entry, first: Day) {
  var holding = Set.of([mark.colony])
  for link in in_every_order(comb) {
    if link.day < first or not holding.has(giver(link)) { continue }
    holding.add(link.colony)
    @went_to.add(link)
    @suspect(link.colony, link.day)
    @list(link.colony, max(mark.day, link.day + 1))
  }
}

fn Trace.play_backward(edit self, comb: [Entry], mark: Entry, first: Day) {
  var sources = Set<ColonyId>()
  for link in in_every_order(comb).reversed() {
    is_direct = link.colony == mark.colony and first <= link.day <= mark.day
    if not is_direct and not sources.has(link.colony) { continue }
    sources.add(giver(link))
    @came_from.add(link)
    @list(giver(link), mark.day)
    if merges_from(comb, giver(link))?.last() is some(last) {
      @list(last.colony, max(mark.day, last.day + 1))
    }
  }
}

fn Trace.list(edit self, colony: ColonyId, day: Int) {
  @counts_from[colony] = max(day, @counts_from.get(colony) else day)
}

fn Trace.suspect(edit self, colony: ColonyId, day: Day) {
  @suspect_from[colony] = min(day, @suspect_from.get(colony) else day)
}

// Whether the hive is ticked off. It's none if there's nothing to tick: it isn't listed, it's known
// to be infected, or its comb has gone.
pub fn Trace.is_ticked(self, entries: [Entry], colony: ColonyId) -> Bool? {
  first = try @counts_from.get(colony)
  own = entries.filter(it => it.colony == colony)
  if own.any(it => it.event is :foulbrood(_) | :comb_destroyed) { return none }
  if entries.any(it => it.event == :link(:merge, colony)) { return none }
  own.any(it => it.event == :found_clean and it.day >= first)
}

// The links between stands that a gesture asks for, whether or not a season could have them.
pub fn links_meant(records: Records, gesture: Gesture) -> List<Entry> {
  Gesture { kind, from, day, .. } = gesture
  givers = living_with(records, from, gesture)
  takers = match gesture.to {
    _ if kind == :split => stands_for(records, gesture, givers)
    :stand(to) => living_with(records, to, gesture)
    :yard(_) => []
  }

  var links = List<Entry>()
  for at, taker in takers {
    if kind == :daughter and taker == from and takers.size > 1 { continue }
    source = if kind == :daughter { from } else { givers.get(at) else break }
    links.push(Entry { colony: taker, day, event: :link(kind, source) })
  }

  links
}

// The records with the new pallet that some splits need, if they do. Its tags are left blank.
pub fn with_room(take records: Records, gesture: Gesture, links: [Entry]) -> Records {
  if links.all(it => it.colony < records.colonies.size) { return records }
  for _ in stands(records, records.colonies[gesture.from].pallet) {
    records.colonies.push(Colony { tag: "", pallet: records.pallets.size })
  }

  records.pallets.push(Pallet { yard: yard_meant(records, gesture) })
  records
}

fn stands(records: Records, pallet: PalletId) -> List<StandId> {
  var found = List<StandId>()
  for id, colony in records.colonies {
    if colony.pallet == pallet and colony.stand is none { found.push(id) }
  }

  found
}

fn living_with(records: Records, stand: StandId, gesture: Gesture) -> List<StandId> {
  stands(records, records.colonies[stand].pallet)
    .filter(it => (gesture.by_pallet or it == stand) and has_bees_on(records, it, gesture.day))
}

pub fn has_bees_on(records: Records, stand: StandId, day: Day) -> Bool {
  colonies_on(records, stand).any(it => is_alive(records.entries, it, day))
}

fn can_be_stocked(records: Records, stand: StandId, day: Day) -> Bool {
  is_a_season(changed(records, [], [Entry { colony: stand, day, event: :stocked }]))
}

pub fn yard_meant(records: Records, gesture: Gesture) -> YardId {
  match gesture.to {
    :stand(to) => records.pallets[records.colonies[to].pallet].yard
    :yard(to) => to
  }
}

// The pallet that it's dropped on is tried first, then the yard's others, and then a new one.
fn stands_for(records: Records, gesture: Gesture, givers: [StandId]) -> List<StandId> {
  (count, day) = (givers.size, gesture.day)
  if gesture.to is :stand(to) and not gesture.by_pallet and not givers.has(to) {
    has_ended = last_days(records.entries, to).any(last => last < day)
    if has_ended and not has_bees_on(records, to, day) { return [to] }
    if records.entries.has(Entry { colony: owner(records, to, day), day, event: :died }) {
      return [to]
    }
  }

  var pallets = List<List<StandId>>()
  for id, pallet in records.pallets {
    if pallet.yard != yard_meant(records, gesture) { continue }
    pallets.push(stands(records, id).sorted_by(it => gesture.to != :stand(it)))
  }

  for pallet in pallets.sorted_by(it => gesture.to != :stand(it[0])) {
    may_restock = gesture.by_pallet and gesture.to == :stand(pallet[0])
    empty = pallet.filter(
      it => first_days(records.entries, it).is_empty()
        or (may_restock and not givers.has(it) and can_be_stocked(records, it, day))
    )
    if empty.size >= count { return empty[..count].sorted() }
  }

  List.filled_by(count, at => records.colonies.size + at)
}
