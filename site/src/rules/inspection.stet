// Turns the traces from some foulbrood findings into the colonies that go on the inspection list.
// `status` says which of them are still due, and `clearing` which of their comb left in time.
import ./cards { Card, after_merges, heir_of, holder, starts }
import ./comb { Finding, trace_comb }
import ./records { ColonyId, Day, Entry }
import ./season {
  Season, handover_is_the_last_merge, history_has_just_the_takeovers, takeover_parts_the_history,
  takes_over,
}

part proofs/inspection

pub type Reason =
  | found(Finding)
  | received(Entry)
  | gave(Entry)
  | took_in(source: ColonyId, day: Day)  // A source of the comb was later merged into this colony.

// `reasons` has the gravest first. An inspection only counts from `due`, by when the foulbrood had
// been found and the last of the suspect frames had been in overnight. On the day that they came,
// the hive may have been opened first. So `due` can be a day past the end of the calendar.
pub data Visit { colony: ColonyId, reasons: List<Reason>, due: Int }

pub data Outbreak {
  went_to: Set<Entry> = Set(),
  came_from: Set<Entry> = Set(),
  visits: Map<ColonyId, Visit> = Map(),
}

// Whether the finding is one of those that were traced.
pub fn Outbreak.is_switched_on(self, finding: Finding) -> Bool {
  @visits.get(finding.colony) is some(visit) and visit.reasons.has(:found(finding))
}

// One reason to open a colony, and the day from which an inspection answers it.
data Call { colony: ColonyId, reason: Reason, due: Int }

// Whether this finding is cause for the call.
spec fn is_cause(season: Season, finding: Finding, call: Call) -> Bool {
  onward = trace_comb(season.history, finding, :onward)
  back = trace_comb(season.history, finding, :back)
  match call.reason {
    :found(it) => it == finding and call.colony == finding.colony and call.due == finding.day
    :received(link) =>
      onward.has(link) and call.colony == link.colony and call.due == max(finding.day, link.day + 1)
    :gave(link) => back.has(link) and link.source() == call.colony and call.due == finding.day
    :took_in(source, day) => back.any(link => link.source() == source)
      and holder(season.cards, source) == call.colony
      and call.colony != source
      and day == last_merge_day(season, source)
      and call.due == max(finding.day, day + 1)
  }
}

spec fn is_called_for(season: Season, findings: [Finding], call: Call) -> Bool {
  any finding in findings { is_cause(season, finding, call) }
}

spec fn Outbreak.answers(self, call: Call) -> Bool {
  @visits.get(call.colony) is some(visit)
    and visit.reasons.has(call.reason)
    and call.due <= visit.due
}

// Whether it has the links of these findings' traces, and no others.
spec fn Outbreak.has_the_traces(self, season: Season, findings: [Finding]) -> Bool {
  entries = season.history
  every link: Entry {
    @went_to.has(link)
        == (any finding in findings { trace_comb(entries, finding, :onward).has(link) })
      and @came_from.has(link)
        == any finding in findings { trace_comb(entries, finding, :back).has(link) }
  }
}

spec fn Outbreak.leaves_nobody_off(self, season: Season, findings: [Finding]) -> Bool {
  every call: Call {
    if is_called_for(season, findings, call) { @answers(call) }
  }
}

// Whether each visit, each of its reasons and the day from which it's due all have a cause.
spec fn Outbreak.adds_nothing(self, season: Season, findings: [Finding]) -> Bool {
  every colony, visit in @visits {
    visit.colony == colony
      and (any reason in visit.reasons {
        is_called_for(season, findings, Call { colony, reason, due: visit.due })
      })
      and every reason in visit.reasons {
        any due: Int {
          is_called_for(season, findings, Call { colony, reason, due })
        }
      }
  }
}

pub spec fn Outbreak.is_traced_from(self, season: Season, findings: [Finding]) -> Bool {
  (every finding in findings { can_be_traced(season, finding) })
    and @has_the_traces(season, findings)
    and @leaves_nobody_off(season, findings)
    and @adds_nothing(season, findings)
}

pub fn outbreak(season: Season, findings: [Finding]) -> Outbreak {
  claim result.is_traced_from(season, findings)

  calls = calls_for(season, findings)
  traced = gather(calls)
  prove traced.has_the_traces(season, findings) by { calls_name_the_links(season, findings, calls) }
  prove traced.leaves_nobody_off(season, findings)
  prove traced.adds_nothing(season, findings)
  traced
}

// The gravest reasons come first.
fn calls_for(season: Season, findings: [Finding]) -> List<Call> {
  claim every finding in findings { can_be_traced(season, finding) }
  claim every call: Call { result.has(call) == is_called_for(season, findings, call) }

  marked = findings.map(it => Call { colony: it.colony, reason: :found(it), due: it.day })
  exposed = findings.flat_map(finding => receivers(season, finding))
  traced_back = findings.flat_map(finding => sources(season, finding))

  // Each of the three lists has only calls with a cause, and together they have them all.
  prove every call in marked { is_called_for(season, findings, call) }
  prove every call in exposed { is_called_for(season, findings, call) }
  prove every call in traced_back { is_called_for(season, findings, call) }
  prove every finding in findings {
    every call: Call {
      if is_cause(season, finding, call) {
        match call.reason {
          :found(_) => marked.has(call)
          :received(_) => receivers(season, finding).has(call) and exposed.has(call)
          else => sources(season, finding).has(call) and traced_back.has(call)
        }
      }
    }
  }

  marked + exposed + traced_back
}

fn receivers(season: Season, finding: Finding) -> List<Call> {
  claim every call: Call {
    result.has(call) == (call.reason is :received(_) and is_cause(season, finding, call))
  }

  trace_comb(season.history, finding, :onward).map(link => Call {
    colony: link.colony,
    reason: :received(link),
    due: max(finding.day, link.day + 1),
  })
}

fn sources(season: Season, finding: Finding) -> List<Call> {
  claim can_find_sources(season, finding)
  claim every call: Call {
    result.has(call)
      == (call.reason is :gave(_) | :took_in(_, _) and is_cause(season, finding, call))
  }

  back = trace_comb(season.history, finding, :back)
  calls = back.flat_map(link => source_and_heir(season, finding.day, link))
  prove every link in back {
    own = source_and_heir(season, finding.day, link)
    calls.has(own[0]) and calls.has(own[own.size - 1])
  }

  calls
}

fn source_and_heir(season: Season, found_on: Day, link: Entry) -> List<Call> {
  source = link.source() else return []
  gave = Call { colony: source, reason: :gave(link), due: found_on }
  heir = holder(season.cards, source) else source
  if heir == source { return [gave] }
  merged = last_merge_day(season, source)
  [gave, Call { colony: heir, reason: :took_in(source, merged), due: max(found_on, merged + 1) }]
}

// A dead-out whose comb was taken over counts too.
pub spec fn was_merged_away(season: Season, colony: ColonyId) -> Bool {
  any entry in season.history { entry.event == :link(:merge, colony) }
}

spec fn is_merged_by(season: Season, colony: ColonyId, day: Day) -> Bool {
  every entry in season.history {
    if entry.event == :link(:merge, colony) { entry.day <= day }
  }
}

// The day on which the comb of a colony that was merged away reached the colony that holds it now.
fn last_merge_day(season: Season, colony: ColonyId) -> Day {
  // No merge along the way came later.
  claim every merges: Int {
    is_merged_by(season, after_merges(season.cards, colony, merges), result)
  }

  merge = season.cards[colony].handover() else panic("the colony was merged away")
  proof merges_go_on(season, colony, merge)
  if season.cards[merge.colony].handover() is none { return merge.day }
  last_merge_day(season, merge.colony)
}

spec fn Outbreak.has_only(self, calls: [Call]) -> Bool {
  every colony, visit in @visits {
    visit.colony == colony
      and (any call in calls { call.colony == colony and call.due == visit.due })
      and every reason in visit.reasons {
        any call in calls { call.colony == colony and call.reason == reason }
      }
  }
}

// Makes one visit of all the calls on each colony.
fn gather(calls: [Call]) -> Outbreak {
  claim every link: Entry {
    result.went_to.has(link) == calls.any(call => call.reason == :received(link))
  }

  claim every link: Entry {
    result.came_from.has(link) == calls.any(call => call.reason == :gave(link))
  }

  claim every call in calls { result.answers(call) }
  claim result.has_only(calls)

  var traced = Outbreak {}
  for call in calls {
    Call { colony, reason, due } = call
    if reason is :received(link) { traced.went_to.add(link) }
    if reason is :gave(link) { traced.came_from.add(link) }
    edit visit = traced.visits.get_or_insert(colony, Visit { colony, reasons: [], due })
    if not visit.reasons.has(reason) { visit.reasons.push(reason) }
    visit.due = max(visit.due, due)
  }

  traced
}

// Whether the finding makes its own colony's comb suspect by that day.
pub spec fn reaches_back_to(season: Season, finding: Finding, day: Int) -> Bool {
  if finding.since is some(since) { return since <= day }
  any entry in season.records.entries { starts(entry, finding.colony) and entry.day <= day }
}

// Whether the colony held suspect comb on that day, or had before.
pub spec fn Visit.is_suspect_by(self, season: Season, day: Int) -> Bool {
  any reason in @reasons {
    match reason {
      :found(finding) => reaches_back_to(season, Finding { ..finding, colony: @colony }, day)
      :received(link) => link.day <= day
      :gave(_) | :took_in(_, _) => false
    }
  }
}

// The first day on which the colony held suspect comb. It's none if it's only a possible source.
pub fn Visit.suspect_from(self, season: Season) -> Day? {
  claim every day: Day {
    @is_suspect_by(season, day) == (result is some(first) and first <= day)
  }

  days = @reasons.filter_map(reason => match reason {
    :found(finding) => finding.since else season.cards[@colony].start()?.day
    :received(link) => some(link.day)
    :gave(_) | :took_in(_, _) => none
  })

  days.min()
}

// The last day on which it gave comb that reached a marked colony.
pub fn Visit.source_until(self) -> Day? {
  @reasons.filter_map(reason => if reason is :gave(link) { some(link.day) } else { none }).max()
}
