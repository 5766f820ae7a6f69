import ./records {
  Calendar, Colony, ColonyId, Day, Entry, Event, LinkKind, Pallet, Records, StandId, Yard,
}
import ./season { Season }

pub fn entry(colony: ColonyId, day: Day, event: Event) -> Entry { Entry { colony, day, event } }

pub fn link(kind: LinkKind, from: ColonyId, to: ColonyId, day: Day) -> Entry {
  entry(to, day, :link(kind, from))
}

// Days 0 to 99. Home has stands 0 to 3, and Ridge has 4 to 7 and a pallet of empty stands, 8 to
// 11. Each stand's tag is its id plus 100. Colonies 12 and up are on the stands in `restocked`.
pub fn outfit(entries: [Entry] = [], restocked: [StandId] = []) -> Season {
  stands = List.filled_by(12, id => Colony { tag: "{100 + id}", pallet: id / 4 })
  var all = List.filled_by(8, colony => entry(colony, 0, :stocked))
  all.extend(entries)
  Season(Records {
    calendar: Calendar { first: 0, last: 99 },
    yards: [Yard { name: "Home" }, Yard { name: "Ridge" }],
    pallets: [Pallet { yard: 0 }, Pallet { yard: 1 }, Pallet { yard: 1 }],
    colonies: stands + restocked.map(stand => Colony { ..stands[stand], stand }),
    entries: all,
  })
}
