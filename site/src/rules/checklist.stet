// The inspection list, in words and in the order in which it's walked.
import csv
import fields
import ./inspection { Outbreak, Reason, Status }
import ./records { ColonyId, Entry, Records }
import ./season { Season }
import ./words

pub data Stop {
  colony: ColonyId,
  yard: Text,
  pallet: Text,
  hive: Text,
  why: Text,
  state: Text,
  is_due: Bool,
  is_clean: Bool,
}

pub Stop is fields.Fields

pub fn stops(season: Season, outbreak: Outbreak) -> List<Stop> {
  claim is_permutation(result.map(stop => stop.colony), outbreak.visits.keys())

  book = season.records
  var listed = outbreak.visits.map((colony, visit) => Stop {
    colony,
    yard: book.yards[book.yard_of(colony)].name,
    pallet: words.pallet(book.colonies[colony].pallet),
    hive: book.tag(colony),
    why: visit.reasons.map(reason => explain(book, reason)).join(" "),
    state: describe(season, colony, visit.status(season)),
    is_due: visit.status(season) == :to_inspect,
    is_clean: visit.status(season) is :clean(_),
  })

  listed.sort_by(stop => book.walking_order(stop.colony))
  listed
}

pub fn spreadsheet(listed: [Stop]) -> Text {
  var sheet = csv.Writer.for_people(',')
  sheet.write_row(["Yard", "Pallet", "Hive", "Why", "To inspect", "Note"])
  for stop in listed {
    due = if stop.is_due { "yes" } else { "no" }
    sheet.write_row([stop.yard, stop.pallet, stop.hive, stop.why, due, stop.state])
  }

  // Excel needs the byte-order mark to read the file as UTF-8.
  "\u{feff}{sheet.take_text()}"
}

fn explain(book: Records, reason: Reason) -> Text {
  match reason {
    :found(finding) => "Found {words.date(finding.day)}."
    :received(link) =>
      "Got {comb_in(link)} from {book.tag(link.source() else link.colony)}, {words.date(link.day)}."
    :gave(link) => "Gave {comb_in(link)} to {book.tag(link.colony)}, {words.date(link.day)}."
    :took_in(source, day) => "Has held the comb of {book.tag(source)} since {words.date(day)}."
  }
}

fn comb_in(link: Entry) -> Text {
  match link.event {
    :link(:split, _) => "a split"
    :link(:merge, _) => "all comb"
    else => "brood"
  }
}

fn describe(season: Season, colony: ColonyId, status: Status) -> Text {
  match status {
    :infected => "Has foulbrood"
    :clean(entry) => "Clean, {words.date(entry.day)}"
    :merged_into(heir) => "Now part of {season.records.tag(heir)}"
    :to_inspect => if season.cards[colony].is_living() { "" } else { "Dead-out: check the comb" }
  }
}
