// Changes to the yards, the pallets and their names. Each returns a new Season, or is refused.
import ./records { Day, Entry, PalletId, Records, StandId, Yard, YardId }
import ./season { Season }

// A yard that isn't known yet is added. Without `stocked_on`, the stands are left empty.
pub fn add_pallets(
  take records: Records,
  yard_name: Str,
  pallets: Size,
  stands: Size,
  stocked_on: Day?,
) -> Season {
  yard = records.yard_named(yard_name) else records.yards.size
  if yard == records.yards.size { records.yards.push(Yard { name: yard_name }) }
  for _ in 0..pallets {
    for stand in records.add_pallet(yard, stands) {
      if stocked_on is some(day) {
        records.entries.push(Entry { colony: stand, day, event: :stocked })
      }
    }
  }

  Season(records)
}

pub fn move_pallet(take records: Records, pallet: PalletId, yard: YardId) -> Season {
  records.pallets[pallet].yard = yard
  Season(records)
}

pub fn rename(take records: Records, stand: StandId, tag: Str, yard_name: Str) -> Season {
  yard = records.yard_of(stand)
  for colony in records.colony_ids() {
    if records.stand_of(colony) == records.stand_of(stand) { records.colonies[colony].tag = tag }
  }

  records.yards[yard].name = yard_name
  Season(records)
}
