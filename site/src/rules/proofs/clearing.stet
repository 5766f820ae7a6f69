// What a beekeeper relies on when comb is said to have left in time.
part of clearing

// Comb left early just if its colony became suspect, and it left before every cause of that. Comb
// that may have brought the disease, or carried it on, never did.
pub proof fn early_comb_left_before_suspicion(
  traced: Outbreak,
  season: Season,
  findings: [Finding],
  left: Entry,
) {
  require traced.is_traced_from(season, findings)

  spec is_comb = season.history.has(left) and left.event is :link(:split | :merge | :brood, _)
  spec became_suspect = (any finding in findings { left.source() == finding.colony })
    or any arrived in traced.went_to { left.source() == arrived.colony }
  spec is_before_marks = every finding in findings {
    if left.source() == finding.colony { finding.since is some(since) and left.day < since }
  }

  spec is_before_frames = every arrived in traced.went_to {
    if left.source() == arrived.colony { left.day < arrived.day }
  }

  claim is_early(season, traced, left)
    == (is_comb
      and became_suspect
      and is_before_marks
      and is_before_frames
      and not traced.came_from.has(left))
  claim if is_early(season, traced, left) { not traced.went_to.has(left) }

  exposure_respects_dates(traced, season, findings, left)
  if left.source() is some(from) {
    if season.history.has(left) { start_precedes_history(season, left, from) }
    suspicion_has_a_cause(traced, season, findings, from, left.day)
    suspicion_has_a_cause(traced, season, findings, from, Int.max_value())
  }
}

// Comb is said to have left in time just if it left early, its hive never has a source's comb, and
// no finding in the records casts doubt on it, whether that's switched on or off.
pub proof fn cleared_comb_left_in_time(
  traced: Outbreak,
  season: Season,
  findings: [Finding],
  left: Entry,
) {
  require traced.is_traced_from(season, findings)

  claim is_cleared(season, traced, left)
    == (is_early(season, traced, left)
      and not (any gift in traced.came_from { shares_comb(season, gift, left) })
      and is_undoubted(season, left))
  claim if is_cleared(season, traced, left) { not traced.went_to.has(left) }

  prove if is_early(season, traced, left) { not traced.went_to.has(left) } by {
    early_comb_left_before_suspicion(traced, season, findings, left)
  }

  prove every finding: Finding {
    if is_cleared(season, traced, left) and traced.is_switched_on(finding) {
      not casts_doubt(season, finding, left)
    }
  } by {
    switched_on_finding_adds_no_doubt(traced, season, findings, finding, left)
  }
}

spec fn is_undoubted(season: Season, left: Entry) -> Bool {
  every mark in season.records.entries {
    if finding_of(mark) is some(finding) { not casts_doubt(season, finding, left) }
  }
}

// Whichever findings are switched on, comb is never said to have left in time if one in the records
// exposes it, or makes its hive a source or the holder of a source's comb.
pub proof fn doubtful_comb_is_never_cleared(
  traced: Outbreak,
  season: Season,
  switched_on: [Finding],
  finding: Finding,
  left: Entry,
) {
  require traced.is_traced_from(season, switched_on)
  require are_recorded(season, [finding]) and is_cleared(season, traced, left)

  claim not trace_comb(season.history, finding, :onward).has(left)
  claim every gift in trace_comb(season.history, finding, :back) {
    if gift.source() is some(source) {
      left.source() != source
        and if holder(season.cards, source) returns heir { left.source() != heir }
    }
  } by {
    if gift.source() is some(source) { prove after_merges(season.cards, source, 0) == source }
  }

  prove not casts_doubt(season, finding, left) by {
    cleared_comb_left_in_time(traced, season, switched_on, left)
  }
}

proof fn switched_on_finding_adds_no_doubt(
  traced: Outbreak,
  season: Season,
  findings: [Finding],
  finding: Finding,
  left: Entry,
) {
  require traced.is_traced_from(season, findings) and traced.is_switched_on(finding)
  require not traced.went_to.has(left)
  require not any gift in traced.came_from { shares_comb(season, gift, left) }
  claim not casts_doubt(season, finding, left)

  prove findings.has(finding)
}
