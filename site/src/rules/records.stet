// What a beekeeper writes down: where each hive stands, and a dated entry for all that happens to
// it. Lifespans, queens and traces are all worked out from these, and are never stored.
import json { Json }
import text_search
import time

// Each of these is a position in its list in Records.
pub type YardId = Size
pub type PalletId = Size
pub type ColonyId = Size

// A stand has the id of its first colony.
pub type StandId = Size

// A day, counted from January 1, 1970.
pub type Day = time.DayNumber

// Two years is more than any season, and keeps the diagram to a size that can be drawn.
const longest_season = 731

pub data Calendar { first: Day, last: Day } where first < last and last - first < longest_season

pub fn Calendar.between(first: Day, last: Day) -> Calendar? {
  if first < last and last - first < longest_season { Calendar { first, last } } else { none }
}

pub fn Calendar.day_count(self) -> Int { Int(@last) - @first + 1 }

pub fn Calendar.has(self, day: Int) -> Bool { @first <= day <= @last }

pub data Yard { name: Text }
pub data Pallet { yard: YardId }

// The bees on a numbered stand. A colony is only a place in the records until it's stocked or made
// as a split. One that restocks a stand names that in `stand`, and has the same tag and pallet.
pub data Colony { tag: Text, pallet: PalletId, stand: StandId? = none }

pub table LinkKind | label: Str       | moves_comb: Bool {
  split            | "Split"          | true
  merge            | "Merge"          | true
  daughter         | "Daughter queen" | false
  brood            | "Borrowed brood" | true
}

pub type Event =
  | stocked  // It was overwintered, bought or caught, so it has no ancestry in these records.
  | died
  | bought_queen
  | superseded  // It replaced its queen with her own daughter.
  | link(kind: LinkKind, from: ColonyId)
  | foulbrood(since: Day?)  // Its comb is suspect from that day, or else for all of its life.
  | bad_temper
  | found_clean
  | comb_destroyed

// A link is entered under the colony that receives the comb or the queen.
pub data Entry { colony: ColonyId, day: Day, event: Event }

// The colony that a link takes from.
pub fn Entry.source(self) -> ColonyId? {
  if @event is :link(_, from) { from } else { none }
}

pub fn Entry.mentions(self, colony: ColonyId) -> Bool { @colony == colony or @source() == colony }

pub data Records {
  calendar: Calendar,
  yards: List<Yard> = [],
  pallets: List<Pallet> = [],
  colonies: List<Colony> = [],
  entries: List<Entry> = [],
}

pub Records is Json

pub fn Records.tag(self, colony: ColonyId) -> Str { @colonies[colony].tag }

pub fn Records.yard_of(self, colony: ColonyId) -> YardId { @pallets[@colonies[colony].pallet].yard }

pub fn Records.stand_of(self, colony: ColonyId) -> StandId {
  if @colonies.get(colony) is some(it) and it.stand is some(stand) { stand } else { colony }
}

pub fn Records.is_stand(self, id: ColonyId) -> Bool {
  @colonies.get(id) is some(it) and it.stand is none
}

pub fn Records.stand_tags(self) -> List<Text> {
  @colonies.filter(colony => colony.stand is none).map(colony => colony.tag)
}

pub fn Records.walking_order(self, colony: ColonyId) -> (YardId, PalletId, StandId, ColonyId) {
  (@yard_of(colony), @colonies[colony].pallet, @stand_of(colony), colony)
}

pub fn Records.colony_ids(self) -> List<ColonyId> { List.filled_by(@colonies.size, id => id) }

pub fn Records.stands_on(self, pallet: PalletId) -> List<StandId> {
  claim every stand: StandId {
    result.has(stand) == (@colonies.get(stand)?.pallet == pallet and @is_stand(stand))
  }

  claim every later in 0..result.size {
    every earlier in 0..later { result[earlier] < result[later] }
  }

  @colony_ids().filter(id => @colonies[id].pallet == pallet and @is_stand(id))
}

pub fn Records.pallets_in(self, yard: YardId) -> List<PalletId> {
  List.filled_by(@pallets.size, id => Size(id)).filter(pallet => @pallets[pallet].yard == yard)
}

// All the stands on this one's pallet, including itself.
pub fn Records.pallet_mates(self, stand: StandId) -> List<StandId> {
  @stands_on(@colonies[stand].pallet)
}

// Adds a pallet of empty stands, and returns those.
pub fn Records.add_pallet(edit self, yard: YardId, stand_count: Size) -> List<StandId> {
  claim if every colony in old @colonies { colony.pallet < old @pallets.size } {
    every stand in result { stand >= old @colonies.size }
  }

  claim @entries == old @entries

  pallet = @pallets.size
  @pallets.push(Pallet { yard })
  for tag in @free_tags(yard, stand_count) { @colonies.push(Colony { tag, pallet }) }
  @stands_on(pallet)
}

// The first free numbers in the yard's own hundred, or beyond it if that's full.
fn Records.free_tags(self, yard: YardId, count: Size) -> List<Text> {
  taken = Set.of(@colonies.map(colony => name_key(colony.tag)))
  var tags = List<Text>(), number = (yard + 1) * 100
  while tags.size < count {
    number += 1
    if not taken.has("{number}") { tags.push("{number}") }
  }

  tags
}

// A stand's later colonies have its tag too, but its first comes before them.
pub fn Records.stand_tagged(self, tag: Str) -> StandId? {
  @colonies.find_where(colony => name_key(colony.tag) == name_key(tag))
}

pub fn Records.yard_named(self, name: Str) -> YardId? {
  @yards.find_where(yard => name_key(yard.name) == name_key(name))
}

// Names that differ only in case, accents or the spaces around them are the same name. That takes
// in spaces with no width, which `unicode.trim` leaves.
pub fn name_key(name: Str) -> Text {
  var letters = List<Text>()
  for char in name.chars { letters.push("{char}") }
  first = letters.find_where(it => not it.is_blank()) else return ""
  last = letters.find_last_where(it => not it.is_blank()) else first
  text_search.fold(letters[first..=last].join(""))
}
