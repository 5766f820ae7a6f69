// A finding blames every lot of frames that came into its colony on its "Suspect since" day. Only
// that day is saved, so it has to follow those frames when they're corrected.
import ./comb { Finding, finding_of, moves_comb }
import ./records { Day, Entry }
import ./season { Season }

// Each of `removed` became the entry at its position in `added`, or else was deleted.
pub data Change { before: Season, after: Season, removed: [Entry] = [], added: [Entry] = [] }

// `findings` has those that changed, as they now are.
pub data Followed { season: Season, findings: List<Entry> }

// The season after the change, once its findings have followed the frames that they blame.
pub fn follow(change: Change) -> Followed {
  stale = change.after.records.entries.filter(entry => change.reblamed(entry) != entry)
  findings = Set.of(stale.map(entry => change.reblamed(entry))).keys()
  var season = copy change.after
  if not stale.is_empty() {
    // An older season may have two findings on one day. If they now say the same, one is enough.
    fresh = findings.filter(it => stale.has(it) or not season.records.entries.has(it))
    season.revise(stale, fresh) catch _ {
      panic("a finding keeps the rules whichever of its frames it blames")
    }
  }

  Followed { season, findings }
}

fn Change.reblamed(self, entry: Entry) -> Entry {
  finding = finding_of(entry) else return entry
  Entry { ..entry, event: :foulbrood(@suspect_since(finding)) }
}

fn Change.suspect_since(self, finding: Finding) -> Day? {
  since = try finding.since
  blamed =
    @before.history.filter(it => moves_comb(it) and it.colony == finding.colony and it.day == since)
  if blamed.is_empty() { return since }
  lots = blamed.filter_map(lot => @became(lot))

  // A new date can put frames in an earlier colony on the stand, whose comb still comes to this
  // one.
  if lots.any(lot => lot.colony != finding.colony and @can_reach(lot, finding)) { return none }
  lots
    .filter(lot => lot.colony == finding.colony and lot.day <= finding.day)
    .map(it => it.day)
    .min()
}

// A takeover isn't an entry. It moves with its restocking, and goes if the comb is destroyed.
fn Change.became(self, lot: Entry) -> Entry? {
  if @removed.find(lot) is some(at) { return @added.get(at) }
  if @before.records.entries.has(lot) { return lot }
  @after.cards[try lot.source()].takeover()
}

fn Change.can_reach(self, lot: Entry, finding: Finding) -> Bool {
  comb.follow(@after.history, Finding { ..finding, since: none }, :back).has(lot)
}
