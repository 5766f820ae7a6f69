import random
import ./drawn
import ./helpers { entry, link, outfit }
import ./notices { preview }
import ./plain

fn pairs(
  season: Season,
  kind: LinkKind,
  from: StandId,
  to: Target,
  by_pallet: Bool,
) -> List<(Int, Int)> {
  links = apply(season, Gesture { kind, from, to, day: 20, by_pallet }).links
  links.map(it => (Int(it.source() else 99), Int(it.colony)))
}

test "a split goes to the stand that it's dropped on, or else to an empty one in that yard" {
  expect pairs(outfit(), :split, 0, :stand(10), false) == [(0, 10)]
  expect pairs(outfit(), :split, 0, each(Target.stand(5), Target.yard(1)), false) == [(0, 8)]
}

test "a yard with no room gets a new pallet, with tags that aren't in use" {
  split = apply(outfit(), Gesture { kind: :split, from: 0, to: :yard(0), day: 20 })
  expect split.links == [link(:split, 0, 12, 20)]
  records = split.season.records
  expect records.pallets_in(0) == [0, 3]
  expect records.stands_on(3).map(it => "{records.tag(it)}") == ["112", "113", "114", "115"]
}

test "by the pallet, the living colonies are paired in order" {
  season = outfit([entry(1, 5, :died)])
  expect pairs(season, :split, 1, :stand(8), true) == [(0, 8), (2, 9), (3, 10)]
  expect pairs(season, each(LinkKind.brood, LinkKind.merge), 6, :stand(3), true)
    == [(4, 0), (5, 2), (6, 3)]
  expect pairs(season, :daughter, 6, :stand(3), true) == [(6, 0), (6, 2), (6, 3)]
}

test "a split that's dropped where a colony has ended goes there, or is refused" {
  end = each(entry(0, 19, :died), link(:merge, 0, 1, 19))
  split = apply(outfit([end]), Gesture { kind: :split, from: 4, to: :stand(0), day: 20 })
  expect split.season == outfit([end, link(:split, 4, 12, 20)], restocked: [0])
  later = each(entry(0, 20, :found_clean), entry(12, 30, :stocked))
  expect pairs(
    outfit([entry(0, 10, :died), later], restocked: [0]),
    :split,
    4,
    :stand(0),
    false,
  ) fails _
}

test "a split is refused on a dead-out that has another entry on the day it died" {
  season = outfit([entry(0, 20, :died), entry(0, 20, :foulbrood(none))])
  expect preview(season, Gesture { kind: :split, from: 4, to: :stand(0), day: 20 }).caption
    == "This would pass to another colony on 100: Foulbrood in 100, 21 Jan."
}

test "a split goes elsewhere if it's dropped on a hive that was merged away that day" {
  expect pairs(outfit([link(:merge, 4, 5, 20)]), :split, 0, :stand(4), false) == [(0, 8)]
}

test "a hive that gives a split on the day it died isn't restocked by it" {
  expect pairs(outfit([entry(4, 20, :died)]), :split, 4, :stand(4), false) == [(4, 8)]
  deaths = [entry(1, 20, :died), entry(2, 10, :died), entry(3, 10, :died)]
  gesture = Gesture { kind: :split, from: 0, to: :stand(1), day: 20, by_pallet: true }
  expect apply(outfit(deaths), gesture).season
    == outfit(deaths + [link(:split, 0, 12, 20), link(:split, 1, 13, 20)], restocked: [2, 3])
}

test "a restocked hive keeps its stand's place when pallets are paired" {
  season = outfit([entry(0, 5, :died), entry(12, 9, :stocked)], restocked: [0])
  expect pairs(season, :brood, 4, :stand(3), true) == [(4, 12), (5, 1), (6, 2), (7, 3)]
  expect pairs(season, :daughter, 0, :stand(3), true) == [(12, 1), (12, 2), (12, 3)]
}

test "a breeder keeps her place when her own pallet is requeened from her" {
  expect pairs(outfit(), :daughter, 1, :stand(3), true) == [(1, 0), (1, 2), (1, 3)]
}

expect pairs(outfit(), :daughter, 1, :stand(1), false) fails Refusal.requeens_itself(1)
expect pairs(outfit(), :split, 8, :yard(0), true) fails Refusal.not_alive(8, 20, _)
expect pairs(outfit(), :brood, 0, :yard(1), false) fails Refusal.needs_a_colony

test "a new pallet's tags pass over one that a file spells another way" {
  var records = outfit().records
  records.colonies[0].tag = each("112 ", "11\u{301}2")
  split = apply(Season(records), Gesture { kind: :split, from: 0, to: :yard(0), day: 20 })
  expect split.season.records.tag(12) == "113"
}

test "a gesture makes the links that it means, unless they'd break a rule" (seed: u64) {
  var dice = random.new(seed)
  var season = drawn.any_season(edit dice)
  for _ in 0..12 {
    before = copy season.records
    gesture = drawn.any_gesture(edit dice, before)
    meant = plain.links_meant(before, gesture)
    shown = preview(season, gesture)
    wanted = plain.changed(plain.with_room(before, gesture, meant), [], meant)
    if meant.is_empty() or not plain.is_a_season(wanted) {
      expect apply(season, gesture) fails _
      expect shown.is_refused()
      continue
    }

    linked = apply(season, gesture)
    expect linked.links == wanted.entries[before.entries.size..]
    expect plain.deaths_named(shown.caption) == plain.deaths_moved(before, wanted)
    expect shown.links.map(it => it.colony) == meant.map(it => it.colony)
    expect shown.links.map(it => plain.by_stand(wanted, it)) == meant
    season = linked.season
    expect season.records.entries == wanted.entries
    expect season.records.colonies.map(it => it.stand) == wanted.colonies.map(it => it.stand)
    expect season.records.colonies[..before.colonies.size] == before.colonies
    new_stands =
      season.records.colony_ids()[before.colonies.size..].filter(id => wanted.is_stand(id))
    if meant[0].colony < before.colonies.size {
      expect new_stands.is_empty() and season.records.pallets == before.pallets
    } else {
      yard = plain.yard_meant(before, gesture)
      expect new_stands.map(it => season.records.yard_of(it)) == [yard, yard, yard, yard]
    }
  }
}

test "splits onto a day's dead-outs move just the deaths that they name" (seed: u64) {
  var dice = random.new(seed), season = outfit()
  for _ in 0..dice.below(4) { drawn.restock(edit dice, edit season) }
  for _ in 0..dice.below(12) { drawn.offer(edit season, drawn.any_entry(edit dice)) }
  day = drawn.day(edit dice)
  drawn.lose_hives(edit dice, edit season, day)
  before = season.records
  for _ in 0..8 {
    gesture = Gesture { ..drawn.any_gesture(edit dice, before), kind: :split, day }
    meant = plain.links_meant(before, gesture)
    wanted = plain.changed(plain.with_room(before, gesture, meant), [], meant)
    shown = preview(season, gesture)
    expect shown.is_refused() == (meant.is_empty() or not plain.is_a_season(wanted))
    if shown.is_refused() { continue }
    expect apply(season, gesture).season.records.entries == wanted.entries
    expect plain.deaths_named(shown.caption) == plain.deaths_moved(before, wanted)
  }
}

type Stands = Int where 1 <= it <= 8

test "each living hive of two pallets is either linked or named as left out" (
  home: Stands,
  ridge: Stands,
  seed: u64,
) {
  var dice = random.new(seed), season = outfit()
  for (yard, stands) in [(0, home), (1, ridge)] {
    var records = copy season.records
    for hive in records.add_pallet(yard, stands) {
      records.entries.push(entry(hive, if dice.below(8) == 0 { 3 } else { 0 }, :stocked))
      if dice.below(8) == 0 { records.entries.push(entry(hive, 3, :died)) }
    }

    season = Season(records)
  }

  (kind, day) = (drawn.one_of(edit dice, LinkKind.all), drawn.day(edit dice))
  gesture = Gesture { kind, from: 12, to: :stand(12 + home), day, by_pallet: dice.below(4) > 0 }
  shown = preview(season, gesture)
  is_paired = gesture.by_pallet and kind is :merge | :brood and not shown.is_refused()
  missed = season.records.colony_ids()[12..].filter(hive => {
    is_paired
      and plain.is_alive(season.records.entries, hive, day)
      and not shown.links.any(it => it.mentions(hive))
  })

  // A split may also name the dead-outs that it restocks.
  remark = shown.caption.split_text(". ")
    .list()[1..]
    .filter(it => not (kind == :split and it.contains("over the comb of the dead-out")))
    .join(". ")
  named = remark.replace(",", "").words().list().filter_map(it => season.records.stand_tagged(it))
  expect named == missed and remark.ends_with(" left out.") != missed.is_empty()
}
