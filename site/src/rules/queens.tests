import json
import random
import ./drawn
import ./files
import ./helpers { entry, link, outfit }
import ./plain
import ./season { Refusal }

fn queen(colony: ColonyId, since: Day) -> Queen { Queen { colony, since } }

test "a line runs back through daughters, splits and supersedures" {
  season = outfit([link(:daughter, 0, 1, 10), link(:split, 1, 8, 20), entry(8, 30, :superseded)])
  line = line_of(season.cards, queen(8, 30)) else []
  expect line == [queen(8, 30), queen(8, 20), queen(1, 10), queen(0, 0)]
}

test "a bought queen founds a line, and comb brings no queen" {
  season = outfit([entry(1, 10, :bought_queen), link(:brood, 0, 1, 20), link(:merge, 2, 1, 30)])
  expect queens_of(season.cards[1]) == [queen(1, 0), queen(1, 10)]
  expect mother(season.cards, queen(1, 10)) is none
}

test "a split that's given a queen that day has one colony's comb and another's line" {
  season = outfit([link(:split, 0, 8, 10), link(:daughter, 5, 8, 10)])
  expect queens_of(season.cards[8]) == [queen(8, 10)]
  expect mother(season.cards, queen(8, 10)) == queen(5, 0)
}

test "a split raises a daughter of the old queen, though its parent is requeened that day" {
  season = outfit([link(:daughter, 5, 0, 10), link(:split, 0, 8, 10)])
  expect mother(season.cards, queen(8, 10)) == queen(0, 0)
}

test "a link that would make a queen her own ancestor is refused, and changes nothing" {
  before = outfit([link(:daughter, 0, 1, 0), link(:daughter, 1, 2, 0)])
  var season = copy before
  expect season.revise(added: [link(:daughter, each(0, 1, 2), 0, 0)]) fails Refusal.own_ancestor
  expect season == before
}

test "moving a link's date can't close a circle either" {
  back = link(:daughter, 1, 0, 20)
  var season = outfit([link(:daughter, 0, 1, 0), back])
  expect season.revise([back], [Entry { ..back, day: 0 }]) fails Refusal.own_ancestor
}

test "a colony may be requeened later with its old queen's granddaughter" {
  season = outfit([link(:daughter, 0, 1, 10), link(:daughter, 1, 0, 40)])
  expect (line_of(season.cards, queen(0, 40)) else []) == [queen(0, 40), queen(1, 10), queen(0, 0)]
}

expect outfit([link(:split, 8, 9, 10), link(:split, 9, 8, 10)]) fails Refusal.own_ancestor

expect outfit([link(:daughter, 0, 1, 5), entry(1, 5, :bought_queen)]) fails Refusal.requeened_twice(
  1,
  5,
)

type Few = Int where 0 <= it <= 3

// A mother is older than her daughter, except on her colony's first day, so a circle needs that
// day.
test "a daughter is refused only for a circle, her own hive, or as a colony's second that day" (
  drawn: List<(Few, Few, Few)>,
) {
  var season = outfit(), breeder_of = Map<(Int, Int), Int>()
  for (from, to, day) in drawn {
    var at: Int = from
    while day == 0 and at != to { at = breeder_of.get((at, day)) else break }
    var is_accepted = true
    season.revise(added: [link(:daughter, from, to, day)]) catch _ { is_accepted = false }
    expect is_accepted == (at != to and not breeder_of.has((to, day)))
    if is_accepted { breeder_of[(to, day)] = from }
  }
}

test "each queen's mother and line agree with playing the season through" (seed: u64) {
  var dice = random.new(seed)
  season = drawn.any_season(edit dice)
  model = plain.mothers(season.records.entries)
  expect Map.of(season.cards.flat_map(queens_of), it => (it, mother(season.cards, it))) == model
  for it, _ in model {
    expect (line_of(season.cards, it) else []) == [it] + plain.elders(model, it)
  }
}

test "every season that the first builds accepted still opens" (seed: u64) {
  var dice = random.new(seed), records = outfit().records
  for _ in 0..60 {
    entries = records.entries + [Entry { ..drawn.any_entry(edit dice), day: dice.below(3) }]
    if plain.keeps_the_rules(entries, as_first_built: true) { records.entries = entries }
  }

  expect files.read_records(json.encode(records)) == records
}
