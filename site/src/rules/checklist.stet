// The inspection list, in words and in the order in which it's walked.
import csv
import fields
import ./comb { Finding, trace_comb }
import ./inspection { Outbreak, Reason }
import ./records { ColonyId, Entry }
import ./season { Season }
import ./status { Status, is_worth_opening, was_clean_since }
import ./words

pub data Stop {
  colony: ColonyId,
  yard: Text,
  pallet: Text,
  hive: Text,
  name: Text,  // The tag, with the day that the colony ended if its stand has been restocked.
  why: Text,
  state: Text,
  is_due: Bool,
  is_clean: Bool,
}

pub Stop is fields.Fields

// Whether it names the right hive in the right yard, and is due until a clean inspection counts.
spec fn Stop.is_true_to(self, season: Season, outbreak: Outbreak) -> Bool {
  visit = outbreak.visits.get(@colony) else return false
  hive = season.records.colonies.get(@colony) else return false
  pallet = season.records.pallets.get(hive.pallet) else return false
  was_clean = was_clean_since(season, @colony, visit.due)
  @hive == hive.tag
    and @name.starts_with(hive.tag)
    and season.records.yards.get(pallet.yard)?.name == @yard
    and @is_due == (is_worth_opening(season, @colony) and not was_clean)
    and @is_clean == (is_worth_opening(season, @colony) and was_clean)
}

pub fn stops(season: Season, outbreak: Outbreak) -> List<Stop> {
  claim is_permutation(result.map(stop => stop.colony), outbreak.visits.keys())
  claim if every colony, visit in outbreak.visits { visit.colony == colony } {
    every stop in result { stop.is_true_to(season, outbreak) }
  }

  records = season.records
  var listed = outbreak.visits.map((colony, visit) => Stop {
    colony,
    yard: records.yards[records.yard_of(colony)].name,
    pallet: words.pallet(records.colonies[colony].pallet),
    hive: records.tag(colony),
    name: words.name(season, colony),
    why: visit.reasons.map(reason => explain(season, reason)).join(" "),
    state: describe(season, colony, status.of(season, visit)),
    is_due: status.of(season, visit) == :to_inspect,
    is_clean: status.of(season, visit) is :clean(_),
  })

  listed.sort_by(stop => records.walking_order(stop.colony))
  listed
}

// From the findings to the list: a hive that the comb went to or came from has to be opened, unless
// it's been seen clean since the finding, and on a later day than it got that comb.
pub proof fn no_suspect_hive_goes_unopened(
  season: Season,
  findings: [Finding],
  finding: Finding,
  link: Entry,
  colony: ColonyId,
  traced: Outbreak,
) {
  require traced.is_traced_from(season, findings) and findings.has(finding)
  require (trace_comb(season.history, finding, :onward).has(link) and link.colony == colony)
    or (trace_comb(season.history, finding, :back).has(link) and link.source() == colony)
  require is_worth_opening(season, colony)

  spec first = if link.colony == colony { max(finding.day, link.day + 1) } else { finding.day }
  claim if not was_clean_since(season, colony, first) and stops(season, traced) returns listed {
    listed.map(stop => stop.colony).has(colony) and every stop in listed {
      if stop.colony == colony { stop.is_due }
    }
  }

  inspection.nobody_is_left_off(traced, season, findings)
  prove traced.is_due_from(colony, first)
}

pub fn spreadsheet(listed: [Stop]) -> Text {
  var sheet = csv.Writer.for_people(',')
  sheet.write_row(["Yard", "Pallet", "Hive", "Why", "To inspect", "Note"])
  for stop in listed {
    due = if stop.is_due { "yes" } else { "no" }
    sheet.write_row([stop.yard, stop.pallet, stop.name, stop.why, due, stop.state])
  }

  // Excel needs the byte-order mark to read the file as UTF-8.
  "\u{feff}{sheet.take_text()}"
}

fn explain(season: Season, reason: Reason) -> Text {
  records = season.records
  match reason {
    :found(finding) => "Found {words.date(records, finding.day)}."
    :received(link) => {
      giver = link.source() else panic("comb only moves along links")
      "Got {comb_in(link)} from {words.name(season, giver)}, {words.date(records, link.day)}."
    }
    :gave(link) =>
      "Gave {comb_in(link)} to {words.name(season, link.colony)}, {words.date(records, link.day)}."
    :took_in(source, day) =>
      "Has held the comb of {words.name(season, source)} since {words.date(records, day)}."
  }
}

fn comb_in(link: Entry) -> Text {
  match link.event {
    :link(:split, _) => "a split"
    :link(:merge, _) => "all comb"
    else => "brood"
  }
}

fn describe(season: Season, colony: ColonyId, status: Status) -> Text {
  match status {
    :infected => "Has foulbrood"
    :clean(entry) => "Clean, {words.date(season.records, entry.day)}"
    :merged_into(heir) => "Now part of {words.name(season, heir)}"
    :restocked(day) => "Restocked, {words.date(season.records, day)}"
    :destroyed(day) => "Comb destroyed, {words.date(season.records, day)}"
    :to_inspect => if season.cards[colony].is_living() { "" } else { "Dead-out: check the comb" }
  }
}
