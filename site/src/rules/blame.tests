import random
import ./drawn
import ./helpers { entry, link, outfit }
import ./marking
import ./plain

fn corrected(before: Season, removed: [Entry], added: [Entry]) -> Followed {
  var after = copy before
  after.revise(removed, added)
  follow_frames(Change { before, after, removed, added })
}

test "a day on which no frames came stays, even if some are then dated before it" {
  loan = link(:brood, 1, 0, 25)
  before = outfit([loan, entry(0, 50, :foulbrood(20))])
  expect corrected(before, [loan], [Entry { ..loan, day: 14 }]).findings == []
}

test "each finding follows its own lot of a pallet's loans, up to its own day" {
  loans = [link(:brood, 4, 0, 20), link(:brood, 5, 1, 20)]
  before = outfit(loans + [entry(0, 30, :foulbrood(20)), entry(1, 29, :foulbrood(20))])
  expect corrected(before, loans, loans.map(it => Entry { ..it, day: 30 })).findings
    == [entry(0, 30, :foulbrood(30)), entry(1, 29, :foulbrood(none))]
}

test "frames that are dated back into a dead-out stay in the trace, unless its comb was destroyed" {
  (loan, is_destroyed) = (link(:brood, 1, 12, 35), each(false, true))
  story = [
    entry(0, 10, :died),
    entry(12, 30, :stocked),
    loan,
    link(:brood, 2, 12, 35),
    entry(12, 50, :foulbrood(35)),
  ]
  destruction: List<Entry> = if is_destroyed { [entry(0, 20, :comb_destroyed)] } else { [] }
  followed = corrected(outfit(story + destruction, restocked: [0]), [loan], [link(:brood, 1, 0, 5)])
  expect followed.findings == if is_destroyed { [] } else { [entry(12, 50, :foulbrood(none))] }
}

test "two findings of one day become one, if they come to say the same" {
  loan = link(:brood, 1, 0, 20)
  before = outfit([loan, entry(0, 50, :foulbrood(20)), entry(0, 50, :foulbrood(none))])
  expect corrected(before, [loan], []).season == outfit([entry(0, 50, :foulbrood(none))])
}

test "findings follow their frames as the model does, and still trace any that reach them" (
  seed: u64,
) {
  var dice = random.new(seed)
  var season = drawn.any_season(edit dice)
  for _ in 0..8 { drawn.blame_a_lot(edit dice, edit season) }
  for _ in 0..12 {
    before = copy season.records
    chosen = dice.choice(drawn.blamed_entries(before)) else return
    days = [drawn.day(edit dice)][..min(dice.below(4), 1)]
    asked = days.map(day => Entry { ..plain.by_stand(before, chosen), day })
    wanted = plain.changed(before, [chosen], asked)
    if not plain.is_a_season(wanted) { continue }
    added = days.map(day => marking.moved(season, chosen, day))
    season = corrected(season, [chosen], added).season
    expect season.records == plain.reblamed(before, wanted, [chosen], added.size)
    for was in before.entries.filter(it => plain.blamed_lots(before, it).has(chosen)) {
      now = season.records.entries.filter(it => it.colony == was.colony and it.day == was.day)
      traced = plain.foulbrood(plain.with_takeovers(season.records), now)
      expect added.all(lot => traced.came_from.has(lot) or not plain.reaches(wanted, lot, was))
    }
  }
}
