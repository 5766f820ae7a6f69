// What a beekeeper relies on in an outbreak, and then the lemmas behind it.
part of inspection

// Comb is lit as exposed just if it left a marked colony that was suspect by then, or one that
// suspect frames had already reached.
pub proof fn exposure_respects_dates(
  traced: Outbreak,
  season: Season,
  findings: [Finding],
  left: Entry,
) {
  require traced.is_traced_from(season, findings)

  spec is_comb = season.history.has(left) and left.event is :link(:split | :merge | :brood, _)
  spec left_a_mark = any finding in findings {
    left.source() == finding.colony and (finding.since else left.day) <= left.day
  }

  spec went_after_frames = any arrived in traced.went_to {
    left.source() == arrived.colony and arrived.day <= left.day
  }

  claim traced.went_to.has(left) == (is_comb and (left_a_mark or went_after_frames))
}

// Comb is lit as a source just if it reached a marked colony by the day of the finding, or reached
// a source before that gave its own comb away.
pub proof fn sources_respect_dates(
  traced: Outbreak,
  season: Season,
  findings: [Finding],
  arrived: Entry,
) {
  require traced.is_traced_from(season, findings)

  spec is_comb = season.history.has(arrived) and arrived.event is :link(:split | :merge | :brood, _)
  spec reached_a_mark = any finding in findings {
    arrived.colony == finding.colony
      and (finding.since else arrived.day) <= arrived.day <= finding.day
  }

  spec was_passed_on = any left in traced.came_from {
    left.source() == arrived.colony and arrived.day <= left.day
  }

  claim traced.came_from.has(arrived) == (is_comb and (reached_a_mark or was_passed_on))
}

// Either trace goes only along recorded links and comb that was taken over.
pub proof fn traces_take_only_links_and_takeovers(
  traced: Outbreak,
  season: Season,
  findings: [Finding],
  step: Entry,
) {
  require traced.is_traced_from(season, findings)
  require traced.went_to.has(step) or traced.came_from.has(step)
  claim step.source() is some(from)
    and (season.records.entries.has(step)
      or takes_over(season.records, from, step.colony, step.day))

  history_has_just_the_takeovers(season, step)
}

// Neither trace misses comb that was taken over. It exposes the new colony if the dead-out was
// marked or exposed, and is a source if the new colony's comb is in doubt from its first day.
pub proof fn taken_over_comb_is_never_missed(
  traced: Outbreak,
  season: Season,
  findings: [Finding],
  dead_out: ColonyId,
  heir: ColonyId,
  day: Day,
) {
  require traced.is_traced_from(season, findings) and are_recorded(season, findings)
  require takes_over(season.records, dead_out, heir, day)

  spec merge = Entry { colony: heir, day, event: :link(:merge, dead_out) }
  spec is_in_doubt = (any it in findings { it.colony == heir and (it.since else day) <= day })
    or any gift in traced.came_from { gift.source() == heir }
  claim if traced.has_suspect_comb(findings, dead_out) { traced.went_to.has(merge) }
  claim if is_in_doubt { traced.came_from.has(merge) }

  history_has_just_the_takeovers(season, merge)
  takeover_parts_the_history(season, dead_out, heir, day)
  prove every link in traced.went_to { season.history.has(link) }
  prove every link in traced.came_from { season.history.has(link) }
  exposure_respects_dates(traced, season, findings, merge)
  sources_respect_dates(traced, season, findings, merge)
}

// A hive is listed just if it's marked, got exposed comb, is a source or holds a source's comb.
pub proof fn list_matches_the_links(
  traced: Outbreak,
  season: Season,
  findings: [Finding],
  colony: ColonyId,
) {
  require traced.is_traced_from(season, findings)

  spec is_marked = any finding in findings { finding.colony == colony }
  spec is_exposed = any link in traced.went_to { link.colony == colony }
  spec is_source = any link in traced.came_from {
    link.source() is some(source) and (source == colony or holder(season.cards, source) == colony)
  }

  claim if is_marked or is_exposed or is_source { traced.visits.has(colony) } by {
    nobody_is_left_off(traced, season, findings)
  }

  claim if traced.visits.has(colony) { is_marked or is_exposed or is_source } by {
    prove every finding in findings {
      every call: Call {
        if call.colony == colony and is_cause(season, finding, call) {
          is_marked or is_exposed or is_source
        }
      }
    } by {
      cases call.reason
    }
  }
}

// Whether the colony is listed, and no inspection before that day will count.
pub spec fn Outbreak.is_due_from(self, colony: ColonyId, day: Int) -> Bool {
  @visits.get(colony) is some(visit) and day <= visit.due
}

// Everyone on a trace is listed, and isn't due before the finding, or until its comb has come.
pub proof fn nobody_is_left_off(traced: Outbreak, season: Season, findings: [Finding]) {
  require traced.is_traced_from(season, findings)

  claim every finding in findings { traced.is_due_from(finding.colony, finding.day) } by {
    prove is_called_for(season, findings, Call {
      colony: finding.colony,
      reason: :found(finding),
      due: finding.day,
    })
  }

  claim every finding in findings {
    every link in trace_comb(season.history, finding, :onward) {
      traced.is_due_from(link.colony, max(finding.day, link.day + 1))
    }
  }

  claim every finding in findings {
    every link in trace_comb(season.history, finding, :back) {
      link.source() is some(source) and traced.is_due_from(source, finding.day)
    }
  }

  claim every finding in findings {
    every link in trace_comb(season.history, finding, :back) {
      if link.source() is some(source)
          and holder(season.cards, source) is some(heir)
          and heir != source {
        traced.is_due_from(heir, max(finding.day, last_merge_day(season, source) + 1))
      }
    }
  } by {
    if link.source() is some(source)
        and holder(season.cards, source) is some(heir)
        and heir != source {
      spec day = last_merge_day(season, source)
      spec call = Call {
        colony: heir,
        reason: :took_in(source, day),
        due: max(finding.day, day + 1),
      }

      prove is_cause(season, finding, call)
    }
  }

  links_are_called_for(season, findings)
}

// A listed hive that was merged away needn't be opened, since the one that has its comb is listed.
pub proof fn merged_comb_is_still_listed(
  traced: Outbreak,
  season: Season,
  findings: [Finding],
  colony: ColonyId,
  last: ColonyId,
) {
  require traced.is_traced_from(season, findings)
  require are_recorded(season, findings)
  require traced.visits.has(colony) and holder(season.cards, colony) == last
  claim traced.visits.has(last)

  list_matches_the_links(traced, season, findings, colony)
  list_matches_the_links(traced, season, findings, last)
  if traced.has_suspect_comb(findings, colony) {
    prove every merges: Int {
      traced.has_suspect_comb(findings, after_merges(season.cards, colony, merges))
    } by {
      suspicion_outlasts_merges(traced, season, findings, colony, merges)
    }
  }
}

spec fn Outbreak.has_suspect_comb(self, findings: [Finding], colony: ColonyId) -> Bool {
  (any finding in findings { finding.colony == colony })
    or any link in @went_to { link.colony == colony }
}

proof fn suspicion_outlasts_merges(
  traced: Outbreak,
  season: Season,
  findings: [Finding],
  colony: ColonyId,
  merges: Int,
) {
  require traced.is_traced_from(season, findings) and are_recorded(season, findings)
  require traced.has_suspect_comb(findings, colony)
  claim traced.has_suspect_comb(findings, after_merges(season.cards, colony, merges))

  if merges > 0 {
    suspicion_outlasts_merges(traced, season, findings, colony, merges - 1)
    spec gone = after_merges(season.cards, colony, merges - 1)
    if season.cards.get(gone)?.handover() is some(end) {
      exposure_respects_dates(traced, season, findings, end)

      prove every link in traced.went_to {
        if link.colony == gone { link.day <= end.day }
      } by {
        handover_is_the_last_merge(season, gone, link)
      }

      prove every mark in season.records.entries {
        if mark.colony == gone { mark.day <= end.day }
      } by {
        handover_is_the_last_merge(season, gone, mark)
      }
    }
  }
}

pub spec fn are_recorded(season: Season, findings: [Finding]) -> Bool {
  every it in findings {
    season.records.entries.has(Entry {
      colony: it.colony,
      day: it.day,
      event: :foulbrood(it.since),
    })
  }
}

pub proof fn suspicion_has_a_cause(
  traced: Outbreak,
  season: Season,
  findings: [Finding],
  colony: ColonyId,
  day: Int,
) {
  require traced.is_traced_from(season, findings)

  spec is_marked = any finding in findings {
    finding.colony == colony and reaches_back_to(season, finding, day)
  }

  spec is_exposed = any arrived in traced.went_to {
    arrived.colony == colony and arrived.day <= day
  }

  spec is_suspect = traced.visits.get(colony) is some(visit) and visit.is_suspect_by(season, day)
  claim if is_suspect { is_marked or is_exposed }
  claim if is_marked { is_suspect }
  claim if is_exposed { is_suspect }

  links_are_called_for(season, findings)
  prove every finding in findings {
    is_called_for(season, findings, Call {
      colony: finding.colony,
      reason: :found(finding),
      due: finding.day,
    })
  }
}

// A lemma knows nothing of a call unless it's told that the call returns.
spec fn can_be_traced(season: Season, finding: Finding) -> Bool {
  trace_comb(season.history, finding, :onward) returns _ and can_find_sources(season, finding)
}

spec fn can_find_sources(season: Season, finding: Finding) -> Bool {
  trace_comb(season.history, finding, :back) returns _
    and every link in trace_comb(season.history, finding, :back) {
      if link.source() is some(source)
          and holder(season.cards, source) is some(heir)
          and heir != source {
        last_merge_day(season, source) returns _
      }
    }
}

proof fn links_are_called_for(season: Season, findings: [Finding]) {
  claim every finding in findings {
    every link in trace_comb(season.history, finding, :onward) {
      is_called_for(season, findings, Call {
        colony: link.colony,
        reason: :received(link),
        due: max(finding.day, link.day + 1),
      })
    }
  }

  claim every finding in findings {
    every link in trace_comb(season.history, finding, :back) {
      link.source() is some(colony)
        and is_called_for(season, findings, Call { colony, reason: :gave(link), due: finding.day })
    }
  }
}

proof fn calls_name_the_links(season: Season, findings: [Finding], calls: [Call]) {
  require every call: Call { calls.has(call) == is_called_for(season, findings, call) }

  spec entries = season.history
  claim every link: Entry {
    calls.any(call => call.reason == :received(link))
      == any finding in findings { trace_comb(entries, finding, :onward).has(link) }
  }

  claim every link: Entry {
    calls.any(call => call.reason == :gave(link))
      == any finding in findings { trace_comb(entries, finding, :back).has(link) }
  }

  links_are_called_for(season, findings)
}

proof fn merges_go_on(season: Season, colony: ColonyId, merge: Entry) {
  require season.cards.get(colony)?.handover() == merge

  spec heir = merge.colony
  claim is_merged_by(season, colony, merge.day) and after_merges(season.cards, heir, 0) == heir
  claim every next in season.history {
    if next.event == :link(:merge, heir) { merge.day <= next.day }
  }

  claim every merges: Int {
    if merges > 0 {
      after_merges(season.cards, colony, merges) == after_merges(season.cards, heir, merges - 1)
    }
  } by {
    merges_start_with_the_heir(season.cards, colony, merges)
  }

  claim every merges: Int {
    if not was_merged_away(season, heir) { after_merges(season.cards, heir, merges) == heir }
  } by {
    merges_stop(season.cards, heir, merges)
  }

  claim (season.cards.get(heir)?.handover() is none) == not was_merged_away(season, heir)

  handover_is_the_last_merge(season, heir, merge)
  prove every it in season.history {
    if it.event is :link(:merge, from) { season.cards.get(from)?.handover() == it }
  } by {
    if it.source() is some(giver) { handover_is_the_last_merge(season, giver, it) }
  }
}

proof fn merges_stop(hive_cards: [Card], colony: ColonyId, merges: Int) {
  require heir_of(hive_cards, colony) == colony
  claim after_merges(hive_cards, colony, merges) == colony
}

proof fn merges_start_with_the_heir(hive_cards: [Card], colony: ColonyId, merges: Int) {
  require merges > 0
  claim after_merges(hive_cards, colony, merges)
    == after_merges(hive_cards, heir_of(hive_cards, colony), merges - 1)
}
