// An invented season for eight yards. Its routine work is drawn from a fixed seed, and the story of
// its foulbrood and its hot queen is written out by hand.
import random
import time
import ./records { Calendar, Colony, ColonyId, Day, Entry, Event, Pallet, Records, StandId, Yard }

const yard_names: List<Text> = [
  "Home Yard", "Miller's Orchard", "Canal Road", "Sage Ridge",
  "Old Dairy", "Willow Slough", "Okafor's Clover", "Gravel Pit",
]

// Every yard has eleven pallets of four, so yard 1 has the hives 101 to 144. These are the first
// hives of its pallets, by what they're for.
const hives_per_yard = 44
const overwintered = [1, 9, 13, 21, 25, 33, 37]
const split_from = [1, 13, 25]
const spare = 41

const breeders = [110, 410, 710]

pub fn invented() -> Records {
  var diary = Diary { rng: random.new(2026) }
  for yard in 1..=yard_names.size {
    diary.overwinter(yard * 100)
    diary.make_splits(yard * 100)
    diary.work_the_summer(yard * 100)
  }

  diary.spread_foulbrood()
  diary.restock_dead_outs()
  diary.breed_a_temper()
  stands = yard_names.size * hives_per_yard
  first_colonies = List.filled_by(stands, id => Colony { tag: "{tag_of(id)}", pallet: id / 4 })
  Records {
    calendar: Calendar { first: on(3, 1), last: on(8, 31) },
    yards: yard_names.map(name => Yard { name }),
    pallets: List.filled_by(stands / 4, pallet => Pallet { yard: pallet * 4 / hives_per_yard }),
    colonies: first_colonies
      + diary.restocked.map(stand => Colony { ..first_colonies[stand], stand }),
    entries: diary.entries.sorted_by(entry => entry.day),
  }
}

fn on(month: Int, day: Int) -> Day {
  (time.Date.of(2026, month, day) else panic("that's a date")).day_number()
}

fn tag_of(id: StandId) -> Int { (id / hives_per_yard + 1) * 100 + id % hives_per_yard + 1 }

fn hive(tag: Int) -> StandId { (tag / 100 - 1) * hives_per_yard + tag % 100 - 1 }

type Diary { rng: random.Rng, entries: List<Entry> = [], restocked: List<StandId> = [] }

fn Diary.note(edit self, tag: Int, day: Day, event: Event) {
  @entries.push(Entry { colony: hive(tag), day, event })
}

fn Diary.restock(edit self, tag: Int, day: Day, event: Event) {
  @entries.push(Entry { colony: yard_names.size * hives_per_yard + @restocked.size, day, event })
  @restocked.push(hive(tag))
}

fn Diary.overwinter(edit self, yard: Int) {
  for pallet in overwintered {
    for stand in 0..4 { @note(yard + pallet + stand, on(3, 1), :stocked) }
  }

  @note(yard + 38 + @rng.below(3), on(3, 9) + @rng.below(25), :died)
  for strong in [9, 21] {
    (from, to) = (yard + strong + @rng.below(4), yard + strong + 4 + @rng.below(4))
    @note(to, on(3, 10) + @rng.below(20), :link(:brood, hive(from)))
  }
}

// A crew splits a whole pallet onto the next. Some splits raise their own queens, and the rest get
// cells from a breeder.
fn Diary.make_splits(edit self, yard: Int) {
  with_cells = @rng.below(split_from.size)
  for round, pallet in split_from {
    day = on(4, 2) + round * 15 + @rng.below(9)
    for parent in yard + pallet..yard + pallet + 4 {
      @note(parent + 4, day, :link(:split, hive(parent)))
      if round == with_cells { @note(parent + 4, day, :link(:daughter, breeder_for(yard))) }
    }
  }
}

fn breeder_for(yard: Int) -> ColonyId { hive(breeders[(yard / 100 - 1) / 3]) }

fn Diary.work_the_summer(edit self, yard: Int) {
  requeening = on(6, 18) + @rng.below(24)
  new_queen: Event = if yard % 200 == 0 {
    :bought_queen
  } else {
    :link(:daughter, breeder_for(yard))
  }

  for stand in 0..4 { @note(yard + 21 + stand, requeening, new_queen) }
  @note(yard + 13 + @rng.below(4), on(6, 5) + @rng.below(60), :superseded)
  @note(yard + 33 + @rng.below(2), on(7, 20) + @rng.below(30), :link(:merge, hive(yard + 36)))
  @note(yard + 31 + @rng.below(2), on(8, 1) + @rng.below(20), :link(:merge, hive(yard + 27)))
  donor = hive(yard + 25 + @rng.below(4))
  @note(yard + 37, on(5, 20) + @rng.below(50), :link(:brood, donor))
}

// Hive 117 is the one that's found. Several of the colonies that got its frames had already been
// split, which is what the dates are there to sort out.
fn Diary.spread_foulbrood(edit self) {
  @note(113, on(4, 1), :link(:brood, hive(235)))
  @note(117, on(5, 2), :link(:brood, hive(112)))
  @note(125, on(5, 21), :link(:brood, hive(117)))
  @note(103, on(5, 27), :link(:brood, hive(117)))
  @note(200 + spare, on(6, 4), :link(:split, hive(117)))
  @note(100 + spare, on(6, 12), :link(:split, hive(125)))
  @note(214, on(6, 26), :link(:brood, hive(200 + spare)))
  @note(302, on(7, 3), :link(:brood, hive(103)))
  @note(311, on(7, 16), :link(:merge, hive(302)))
  @note(526, on(7, 10), :link(:brood, hive(214)))
  @note(117, on(7, 24), :foulbrood(none))
  @note(112, on(7, 28), :found_clean)
}

// Two of the exposed colonies die. A split is put on one's comb, and the other's is destroyed
// first.
fn Diary.restock_dead_outs(edit self) {
  @note(103, on(7, 6), :died)
  @restock(103, on(7, 20), :link(:split, hive(102)))
  @note(125, on(7, 18), :died)
  @note(125, on(7, 27), :comb_destroyed)
  @restock(125, on(8, 3), :stocked)
}

fn Diary.breed_a_temper(edit self) {
  for sister in [135, 209, 335, 612] { @note(sister, on(4, 24), :link(:daughter, hive(111))) }
  @note(100 + spare + 1, on(6, 1), :link(:split, hive(135)))
  for daughter in [211, 435] { @note(daughter, on(6, 8), :link(:daughter, hive(135))) }
  @note(400 + spare, on(7, 14), :link(:split, hive(435)))
  @note(335, on(7, 7), :bought_queen)
  @note(135, on(8, 4), :bad_temper)
}
