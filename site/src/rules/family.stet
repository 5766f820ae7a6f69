// The queens who are related to a bad-tempered one, in words and in walking order.
import fields
import ./records { ColonyId }
import ./season { Season }
import ./temper { Relative, last_day }
import ./words

pub data Member {
  id: Text,
  colony: ColonyId,
  yard: Text,
  pallet: Text,
  hive: Text,
  tie: Text,
  reign: Text,
  is_laying: Bool,
}

pub Member is fields.Fields

pub fn members(season: Season, relatives: [Relative]) -> List<Member> {
  records = season.records
  relatives.sorted_by(it => records.walking_order(it.queen.colony)).map(relative => {
    (colony, since) = (relative.queen.colony, words.date(records, relative.queen.since))
    gone = last_day(season, relative.queen)
    Member {
      id: "{colony} {relative.queen.since}",
      colony,
      yard: records.yards[records.yard_of(colony)].name,
      pallet: words.pallet(records.colonies[colony].pallet),
      hive: records.tag(colony),
      tie: relative.kin.label
        + if relative.kin == :marked { "" } else { " of {words.name(season, relative.of.colony)}" },
      reign: if gone is some(day) {
        "{since} to {words.date(records, day)}"
      } else {
        "since {since}"
      },
      is_laying: gone is none,
    }
  })
}
