// The comb's ancestry: where a foulbrood colony's comb came from, and where it went.
//
// The records don't say in what order one day's work was done, so comb that left on the very day
// that suspect frames arrived is traced too.
import ./records { ColonyId, Day, Entry }

pub data Finding { colony: ColonyId, day: Day, since: Day? = none }

pub fn finding_of(entry: Entry) -> Finding? {
  :foulbrood(since) = entry.event else return none
  Finding { colony: entry.colony, day: entry.day, since }
}

pub type Direction = onward | back

pub fn moves_comb(entry: Entry) -> Bool {
  claim result == (entry.event is :link(:split | :merge | :brood, _))

  entry.event is :link(kind, _) and kind.moves_comb
}

// Whether a trace begins with this link, at the colony where the foulbrood was found.
fn begins(finding: Finding, direction: Direction, link: Entry) -> Bool {
  if finding.since is some(since) and link.day < since { return false }
  match direction {
    :onward => link.source() == finding.colony
    :back => link.colony == finding.colony and link.day <= finding.day
  }
}

// Whether the same frames could have gone along both links.
fn leads_to(link: Entry, direction: Direction, next: Entry) -> Bool {
  match direction {
    :onward => next.source() == link.colony and link.day <= next.day
    :back => link.source() == next.colony and next.day <= link.day
  }
}

// Each link either begins the trace or leads on from an earlier one, so none is there without
// cause.
spec fn is_unbroken(links: [Entry], finding: Finding, direction: Direction) -> Bool {
  every at in 0..links.size {
    begins(finding, direction, links[at])
      or any earlier in 0..at { leads_to(links[earlier], direction, links[at]) }
  }
}

spec fn is_in_time(finding: Finding, direction: Direction, link: Entry) -> Bool {
  match direction {
    :onward => (finding.since else link.day) <= link.day
    :back => link.day <= finding.day
  }
}

// Returns every link that the suspect comb could have taken, and no other.
pub fn trace_comb(entries: [Entry], finding: Finding, direction: Direction) -> List<Entry> {
  claim every link in result { entries.has(link) and moves_comb(link) }
  claim is_unbroken(result, finding, direction)
  claim every link in result { is_in_time(finding, direction, link) }
  claim every next in entries {
    is_reached = begins(finding, direction, next)
      or any link in result { leads_to(link, direction, next) }
    if moves_comb(next) and is_reached { result.has(next) }
  }

  links = entries.filter(moves_comb)
  var found = links.filter(link => begins(finding, direction, link))
  var done = 0
  while done < found.size {
    // All that has been found has a cause, and the links before `done` lead nowhere new.
    invariant is_unbroken(found, finding, direction)

    // The links that begin the trace are never lost.
    invariant every next in links {
      if begins(finding, direction, next) { found.has(next) }
    }

    invariant every at in 0..done {
      every next in links {
        if leads_to(found[at], direction, next) { found.has(next) }
      }
    }

    reached = links.filter(next => leads_to(found[done], direction, next) and not found.has(next))
    found.append(reached)
    done += 1
  }

  found
}

// The next three are about one finding's trace along any entries, which is how Ancestry and `blame`
// use it. `exposure_respects_dates` and `sources_respect_dates` are only about an Outbreak, which
// has all its findings' traces together, and the claims above share their helpers with the code.

// Comb that left a colony before any suspect frames arrived there is never implicated.
pub proof fn earlier_comb_is_clear(entries: [Entry], finding: Finding, left: Entry) {
  spec onward = trace_comb(entries, finding, :onward)
  claim if left.source() != finding.colony
      and (every arrived in onward {
        if left.source() == arrived.colony { left.day < arrived.day }
      }) {
    not onward.has(left)
  }

  claim if finding.since is some(since) and left.day < since { not onward.has(left) }
}

// Frames that reached a colony after it had given its comb away are never a source of that comb.
pub proof fn later_comb_is_no_source(entries: [Entry], finding: Finding, arrived: Entry) {
  spec back = trace_comb(entries, finding, :back)
  claim if arrived.colony != finding.colony
      and (every left in back {
        if left.source() == arrived.colony { left.day < arrived.day }
      }) {
    not back.has(arrived)
  }

  claim if arrived.day > finding.day { not back.has(arrived) }
}

// No comb that left the marked colony, or left another after suspect frames came, is ever missed.
pub proof fn suspect_comb_is_traced(entries: [Entry], finding: Finding, left: Entry) {
  require entries.has(left) and left.event is :link(:split | :merge | :brood, _)

  spec onward = trace_comb(entries, finding, :onward)
  claim if left.source() == finding.colony and (finding.since else left.day) <= left.day {
    onward.has(left)
  }

  claim every arrived in onward {
    if left.source() == arrived.colony and arrived.day <= left.day { onward.has(left) }
  }
}

// A trace goes by the links alone, so it's the same after a change to any other entries.
pub proof fn trace_is_kept(entries: [Entry], others: [Entry], finding: Finding, at: Int) {
  require every it in entries {
    if moves_comb(it) { others.has(it) }
  }

  spec back = trace_comb(entries, finding, :back)
  claim every earlier in 0..min(at, back.size) {
    trace_comb(others, finding, :back).has(back[earlier])
  }

  if at > 0 { trace_is_kept(entries, others, finding, at - 1) }
}
