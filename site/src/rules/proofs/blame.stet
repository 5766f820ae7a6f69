// What a beekeeper relies on when he corrects the frames that he has blamed.
part of blame

spec fn blames(found: Entry, lot: Entry) -> Bool {
  lot.event is :link(:split | :merge | :brood, _)
    and found.colony == lot.colony
    and found.event == :foulbrood(lot.day)
}

// Whether they're the same entry, but for what a finding blames.
spec fn is_alike(entry: Entry, other: Entry) -> Bool {
  entry == other
    or (entry.event is :foulbrood(_)
      and other.event is :foulbrood(_)
      and entry.colony == other.colony
      and entry.day == other.day)
}

spec fn differ_only_in_blame(entries: [Entry], others: [Entry]) -> Bool {
  (every entry in entries {
    any other in others { is_alike(entry, other) }
  })
    and every other in others {
      any entry in entries { is_alike(entry, other) }
    }
}

// The finding with all of its comb suspect, which is traced back to every lot that could reach it.
spec fn unblamed(found: Entry) -> Finding { Finding { colony: found.colony, day: found.day } }

// Whether the finding suspects all its comb, or else was suspect as the lot came into its colony.
spec fn takes_in(found: Entry, lot: Entry) -> Bool {
  found.event is :foulbrood(since)
    and if since is some(first) { lot.colony == found.colony and first <= lot.day }
}

// A finding is traced back to each lot that it takes in and that could reach it, whatever has
// become of the season's findings since that was worked out.
pub proof fn frames_stay_traced(season: Season, other: Season, found: Entry, lot: Entry) {
  require differ_only_in_blame(season.records.entries, other.records.entries)
  require season.records.colonies == other.records.colonies and takes_in(found, lot)
  claim if trace_comb(season.history, unblamed(found), :back).has(lot) {
    finding_of(found) is some(finding) and trace_comb(other.history, finding, :back).has(lot)
  }

  prove every it in season.history {
    if moves_comb(it) { other.history.has(it) }
  } by {
    if moves_comb(it) { link_is_kept(season, other, it) }
  }

  spec links = trace_comb(season.history, unblamed(found), :back)
  comb.trace_is_kept(season.history, other.history, unblamed(found), links.size)
}

proof fn link_is_kept(season: Season, other: Season, link: Entry) {
  require differ_only_in_blame(season.records.entries, other.records.entries)
  require season.records.colonies == other.records.colonies
  require season.history.has(link) and moves_comb(link)
  claim other.history.has(link)

  prove every it: Entry {
    if it.event is not :foulbrood(_) {
      season.records.entries.has(it) == other.records.entries.has(it)
    }
  }

  history_has_just_the_takeovers(season, link)
  history_has_just_the_takeovers(other, link)
}
