// The README's rules, worked out slowly from the bare entries. The tests compare the real code with
// these, so they must call none of it.
import ./queens { Queen }
import ./records { ColonyId, Day, Entry }

pub fn first_days(entries: [Entry], colony: ColonyId) -> List<Day> {
  entries.filter(it => it.colony == colony and it.event is :stocked | :link(:split, _))
    .map(it => it.day)
}

pub fn last_days(entries: [Entry], colony: ColonyId) -> List<Day> {
  entries
    .filter(it => (it.colony == colony and it.event == :died) or it.event == :link(:merge, colony))
    .map(it => it.day)
}

pub fn is_alive(entries: [Entry], colony: ColonyId, day: Day) -> Bool {
  first_days(entries, colony).any(first => first <= day)
    and last_days(entries, colony).all(last => day <= last)
}

// The merges that took a colony's comb to where it stands now, or none if they go in a circle.
pub fn merges_from(entries: [Entry], colony: ColonyId) -> List<Entry>? {
  var merges = List<Entry>(), at = colony
  loop {
    merge = entries.first_where(it => it.event == :link(:merge, at)) else return merges
    if merges.has(merge) { return none }
    merges.push(merge)
    at = merge.colony
  }
}

fn gives_a_queen(entry: Entry) -> Bool {
  entry.event is :bought_queen | :superseded | :link(:daughter, _)
}

// Every queen and her mother, found by playing the season a day at a time.
pub fn mothers(entries: [Entry]) -> Map<Queen, Queen?> {
  var known = Map<Queen, Queen?>(), heading = Map<ColonyId, Queen>()
  for day in Set.of(entries.map(it => it.day)).keys().sorted() {
    today = entries.filter(it => it.day == day)

    // A queen that's given comes last, and takes the place of one that a split would raise.
    arrivals =
      today.filter(it => it.event is :stocked | :link(:split, _)) + today.filter(gives_a_queen)
    that_morning = copy heading
    for it in arrivals { heading[it.colony] = Queen { colony: it.colony, since: day } }
    for it in arrivals {
      known[Queen { colony: it.colony, since: day }] = match it.event {
        :link(:daughter, from) => heading.get(from)
        :link(:split, from) => that_morning.get(from) else heading.get(from)
        :superseded => that_morning.get(it.colony) else heading.get(it.colony)
        else => none
      }
    }
  }

  known
}

// Her mother, her grandmother and so on, until the line ends or comes round again.
pub fn elders(mother_of: Map<Queen, Queen?>, queen: Queen) -> List<Queen> {
  var found = List<Queen>(), at = queen
  while mother_of.get(at) is some(some(elder)) and not found.has(elder) {
    found.push(elder)
    at = elder
  }

  found
}

// Whether a season could have these entries, given that their days and hives are its own.
pub fn keeps_the_rules(entries: [Entry]) -> Bool {
  mother_of = mothers(entries)
  entries.all(it => is_sound(entries, it))
    and mother_of.all((queen, _) => not elders(mother_of, queen).has(queen))
}

fn is_sound(entries: [Entry], entry: Entry) -> Bool {
  (colony, day) = (entry.colony, entry.day)
  that_day = entries.filter(it => it.colony == colony and it.day == day)
  if that_day.count(it => it == entry) > 1 or that_day.count(gives_a_queen) > 1 { return false }
  if first_days(entries, colony).size > 1 or last_days(entries, colony).size > 1 { return false }
  if merges_from(entries, colony) is none { return false }

  has_bees = is_alive(entries, colony, day)
  has_comb =
    has_bees or entries.any(it => it.colony == colony and it.event == :died and it.day < day)
  match entry.event {
    :link(_, from) => has_bees and from != colony and is_alive(entries, from, day)
    :foulbrood(since) => has_comb and (since else day) <= day
    :found_clean => has_comb
    else => has_bees
  }
}
