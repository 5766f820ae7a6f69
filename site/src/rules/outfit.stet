// Changes to the yards, the pallets and their names. Each returns a new Season, or is refused.
import ./records { Day, Entry, PalletId, Records, StandId, Yard, YardId }
import ./season { Season }

// A yard that isn't known yet is added. Without `stocked_on`, the stands are left empty.
pub fn add_pallets(
  take book: Records,
  yard_name: Str,
  pallets: Size,
  stands: Size,
  stocked_on: Day?,
) -> Season {
  yard = book.yard_named(yard_name) else book.yards.size
  if yard == book.yards.size { book.yards.push(Yard { name: yard_name }) }
  for _ in 0..pallets {
    for stand in book.add_pallet(yard, stands) {
      if stocked_on is some(day) {
        book.entries.push(Entry { colony: stand, day, event: :stocked })
      }
    }
  }

  Season(book)
}

pub fn move_pallet(take book: Records, pallet: PalletId, yard: YardId) -> Season {
  book.pallets[pallet].yard = yard
  Season(book)
}

pub fn rename(take book: Records, stand: StandId, tag: Str, yard_name: Str) -> Season {
  yard = book.yard_of(stand)
  for colony in book.colony_ids() {
    if book.stand_of(colony) == book.stand_of(stand) { book.colonies[colony].tag = tag }
  }

  book.yards[yard].name = yard_name
  Season(book)
}
