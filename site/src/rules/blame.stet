// A finding blames every lot of frames that came into its colony on its "Suspect since" day. Only
// that day is saved, so it has to follow those frames when they're corrected.
import ./comb { Finding, finding_of, moves_comb, trace_comb }
import ./records { Day, Entry }
import ./season { Season, history_has_just_the_takeovers }

part proofs/blame

// Each of `removed` became the entry at its position in `added`, or else was deleted.
pub data Change { before: Season, after: Season, removed: [Entry] = [], added: [Entry] = [] }

// `findings` has those that changed, as they now are.
pub data Followed { season: Season, findings: List<Entry> }

// The season after the change, once its findings have followed the frames that they blame.
pub fn follow_frames(change: Change) -> Followed {
  // Only what a finding blames can change. No entry is lost, added or given another day.
  claim differ_only_in_blame(change.after.records.entries, result.season.records.entries)
  claim result.season.records.colonies == change.after.records.colonies

  // A finding still takes in each lot that it blamed, if that reaches its colony in time, even
  // through other colonies. By `frames_stay_traced`, the lot is then in its trace.
  claim every found in change.after.records.entries {
    every lot in change.before.history {
      if blames(found, lot)
          and change.became(lot) is some(now)
          and trace_comb(change.after.history, unblamed(found), :back).has(now) {
        any kept in result.season.records.entries { is_alike(found, kept) and takes_in(kept, now) }
      }
    }
  }

  entries = change.after.records.entries
  pairs = entries.map(entry => (entry, change.reblamed(entry)))
  changed = pairs.filter(((was, now)) => was != now)
  (stale, findings) = (changed.map(it => it.0), Set.of(changed.map(it => it.1)).keys())
  var season = copy change.after
  if not stale.is_empty() {
    // An older season may have two findings on one day. If they now say the same, one is enough.
    fresh = findings.filter(it => stale.has(it) or not entries.has(it))
    season.revise(stale, fresh) catch _ {
      panic("a finding keeps the rules whichever of its frames it blames")
    }
  }

  // Each entry is in the season as it now should be, whether it was put in or was never taken out.
  prove every pair in pairs {
    if pair.0 != pair.1 { findings.has(pair.1) }
  }

  prove every pair in pairs {
    if pair.0 == pair.1 { not stale.has(pair.1) }
  }

  prove every pair in pairs { season.records.entries.has(pair.1) }

  Followed { season, findings }
}

fn Change.reblamed(self, entry: Entry) -> Entry {
  claim is_alike(entry, result)
  claim every lot in @before.history {
    if blames(entry, lot)
        and @became(lot) is some(now)
        and trace_comb(@after.history, unblamed(entry), :back).has(now) {
      takes_in(result, now)
    }
  }

  finding = finding_of(entry) else return entry
  Entry { ..entry, event: :foulbrood(@suspect_since(finding)) }
}

fn Change.suspect_since(self, finding: Finding) -> Day? {
  since = try finding.since
  blamed =
    @before.history.filter(it => moves_comb(it) and it.colony == finding.colony and it.day == since)
  if blamed.is_empty() { return since }
  lots = blamed.filter_map(lot => @became(lot))

  // A new date can put frames in an earlier colony on the stand, whose comb then came here.
  if lots.any(lot => lot.colony != finding.colony and @can_reach(lot, finding)) { return none }
  lots
    .filter(lot => lot.colony == finding.colony and lot.day <= finding.day)
    .map(it => it.day)
    .min()
}

// A takeover isn't an entry. It moves with its restocking, and goes if the comb is destroyed.
fn Change.became(self, lot: Entry) -> Entry? {
  if @removed.find(lot) is some(at) { return @added.get(at) }
  if @before.records.entries.has(lot) { return lot }
  @after.cards.get(try lot.source())?.takeover()
}

fn Change.can_reach(self, lot: Entry, finding: Finding) -> Bool {
  trace_comb(@after.history, Finding { ..finding, since: none }, :back).has(lot)
}
