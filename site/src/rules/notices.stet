// What the page says of an edit, both before and after it's made.
import ./drafts { Draft }
import ./linking { Gesture }
import ./records { ColonyId, Entry, Records }
import ./refusals
import ./season { Season }
import ./words

// `headline` names the edit and any deaths that it moved, and is what Undo and Redo call it. Each
// remark is a whole sentence. It's a warning if it has anything to say but what was asked for.
pub data Notice { headline: Text, remarks: List<Text>, is_warning: Bool }

pub fn Notice.text(self) -> Text {
  if @remarks.is_empty() { @headline } else { "{@headline}. {@remarks.join(" ")}" }
}

// `reblamed` has the findings that changed along with the frames that they blame.
pub fn of(before: Season, draft: Draft, reblamed: [Entry] = []) -> Notice {
  moved = deaths_moved(before, draft)
  remarks = left_out(before.records, draft.left_out)
    + taken_over(before, draft.season)
    + reblamed.map(finding => new_blame(draft.season, finding))
  Notice {
    headline: if moved is some(deaths) {
      "{draft.summary}, moving {deaths}"
    } else {
      draft.summary
    },
    is_warning: moved is not none or not remarks.is_empty(),
    remarks,
  }
}

// The links that a gesture would make, or else none and the reason. Each goes to its stand, since
// the season may not have its colony yet.
pub data Preview { links: List<Entry>, caption: Text }

pub fn Preview.is_refused(self) -> Bool { @links.is_empty() }

pub fn preview(season: Season, gesture: Gesture) -> Preview {
  var draft = drafts.of_gesture(season, gesture) catch refusal {
    return Preview { links: [], caption: refusals.explain(season, refusal) }
  }

  if draft.season.records.pallets.size > season.records.pallets.size {
    draft.summary.add(", on a new pallet")
  }

  Preview {
    links: draft.added.map(link => Entry {
      ..link,
      colony: draft.season.records.stand_of(link.colony),
    }),
    caption: of(season, draft).text(),
  }
}

// The deaths that have a new day though that wasn't asked for, as in "100's death to 30 Jan". They
// all move to one day.
fn deaths_moved(before: Season, draft: Draft) -> Text? {
  after = draft.season
  moved = after.cards.filter(card => {
    before.cards.get(card.colony)?.end() is some(end)
      and end.event == :died
      and card.died_on() != end.day
      and not draft.removed.has(end)
  })

  day = try moved.first()?.died_on()
  tags = in_a_row(moved.map(card => "{after.records.tag(card.colony)}"))
  deaths = if moved.size == 1 { "{tags}'s death" } else { "the deaths of {tags}" }
  "{deaths} to {words.date(after.records, day)}"
}

fn left_out(records: Records, colonies: [ColonyId]) -> List<Text> {
  if colonies.is_empty() { return [] }
  tags = in_a_row(colonies.map(colony => "{records.tag(colony)}"))
  [if colonies.size == 1 { "{tags} is left out." } else { "{tags} are left out." }]
}

fn taken_over(before: Season, after: Season) -> List<Text> {
  dead_outs = after.cards.filter(card => {
    card.takeover() is not none and before.cards.get(card.colony)?.takeover() is none
  })

  if dead_outs.is_empty() { return [] }
  names = in_a_row(dead_outs.map(card => words.name(after, card.colony)))
  infected = dead_outs
    .filter(card => card.entries.any(it => it.event is :foulbrood(_)))
    .map(card => "{after.records.tag(card.colony)}")
  (taken, comb) = if dead_outs.size == 1 {
    ("It takes over the comb of the dead-out {names}.", Text("that comb"))
  } else {
    ("They take over the comb of the dead-outs {names}.", "the comb of {in_a_row(infected)}")
  }

  if infected.is_empty() { [taken] } else { [taken, "Foulbrood was found in {comb}."] }
}

fn new_blame(season: Season, finding: Entry) -> Text {
  hive = words.name(season, finding.colony)
  outcome = if finding.event is :foulbrood(some(since)) {
    "{hive} is now suspect since {words.date(season.records, since)}"
  } else {
    "all of {hive}'s comb is suspect again"
  }

  "For the finding of {words.date(season.records, finding.day)}, {outcome}."
}

// A notice names every hive, however many there are.
fn in_a_row(take names: List<Text>) -> Text {
  last = names.pop() else return ""
  if names.is_empty() { last } else { "{names.join(", ")} and {last}" }
}
