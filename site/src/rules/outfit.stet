// Changes to the yards, the pallets and their names. Each returns a new Season, or is refused.
import ./records { ColonyId, Day, Entry, PalletId, Records, Yard, YardId }
import ./season { Season }

// A yard that isn't known yet is added. Without `stocked_on`, the stands are left empty.
pub fn add_pallets(
  take book: Records,
  yard_name: Str,
  pallets: Size,
  stands: Size,
  stocked_on: Day?,
) -> Season {
  yard = book.yard_named(yard_name) else book.yards.size
  if yard == book.yards.size { book.yards.push(Yard { name: yard_name }) }
  for _ in 0..pallets {
    for colony in book.add_pallet(yard, stands) {
      if stocked_on is some(day) { book.entries.push(Entry { colony, day, event: :stocked }) }
    }
  }

  Season(book)
}

pub fn move_pallet(take book: Records, pallet: PalletId, yard: YardId) -> Season {
  book.pallets[pallet].yard = yard
  Season(book)
}

pub fn rename(take book: Records, colony: ColonyId, tag: Str, yard_name: Str) -> Season {
  yard = book.yard_of(colony)
  for id in book.colony_ids() {
    if book.stand_of(id) == book.stand_of(colony) { book.colonies[id].tag = tag }
  }

  book.yards[yard].name = yard_name
  Season(book)
}
