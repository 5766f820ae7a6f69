import random
import ./drawn
import ./helpers { entry, link, outfit }
import ./plain

const found_in_0 = Finding { colony: 0, day: 50 }

fn statuses(entries: [Entry]) -> List<(ColonyId, Status)> {
  season = outfit([entry(0, 50, :foulbrood(none))] + entries)
  outbreak(season, [found_in_0]).visits.map((colony, visit) => (colony, visit.status(season)))
}

test "the list has the receivers and the sources, and not comb that left too early" {
  early = link(:split, 1, 8, 10)
  entries = [early, link(:brood, 0, 1, 20), link(:brood, 1, 2, 30), link(:brood, 4, 0, 5)]
  expect statuses(entries) == [(0, :infected), (1, :to_inspect), (2, :to_inspect), (4, :to_inspect)]
  season = outfit(entries)
  expect outbreak(season, [found_in_0]).cleared(season) == [early]
}

test "a source that was merged away is inspected where its comb stands now" {
  entries = [link(:brood, 4, 0, 5), link(:merge, 4, 5, 60), link(:merge, 5, 6, 70)]
  too_soon = entry(6, 69, :found_clean)
  expect statuses(entries + [too_soon]) == [(0, :infected), (4, :merged_into(6)), (6, :to_inspect)]
}

test "an inspection counts only after the finding and the last suspect frames" {
  (early, late) = (link(:brood, 0, 1, 20), link(:brood, 0, 1, 60))
  looked = entry(1, 50, :found_clean)
  expect statuses([early, entry(1, 49, :found_clean)])[1] == (1, :to_inspect)
  expect statuses([early, looked])[1] == (1, :clean(looked))
  expect statuses([early, looked, late])[1] == (1, :to_inspect)
}

test "a colony is suspect from the first frames that reached it by any route" {
  season = outfit([link(:brood, 0, 2, 40), link(:brood, 0, 1, 10), link(:brood, 1, 2, 20)])
  expect outbreak(season, [found_in_0]).visits.get(2)?.suspect_from(season) == 20
}

test "comb that left on the day that suspect frames arrived isn't cleared" {
  season = outfit([link(:split, 1, 8, 20), link(:brood, 0, 1, 20)])
  expect outbreak(season, [found_in_0]).cleared(season).is_empty()
}

test "an outbreak agrees with playing the season forward and backward" (seed: u64) {
  var dice = random.new(seed)
  season = drawn.any_season(edit dice)
  marks = drawn.switched_on_marks(edit dice, season)
  traced = outbreak(season, marks.filter_map(comb.finding_of))
  model = plain.foulbrood(plain.with_takeovers(season.records), marks)
  expect traced.went_to == model.went_to
  expect traced.came_from == model.came_from
  expect traced.cleared(season) == model.cleared
  expect Map.of(traced.visits.values(), it => (it.colony, it.due)) == model.counts_from
  for colony, visit in traced.visits {
    expect visit.suspect_from(season) == model.suspect_from.get(colony)
    gifts = model.came_from.keys().filter(it => it.source() == colony)
    expect visit.source_until() == gifts.map(it => it.day).max()
  }
}

test "a hive is clean only if it was opened after all of its doubtful comb had come" (seed: u64) {
  var dice = random.new(seed)
  season = drawn.any_season(edit dice)
  entries = plain.with_takeovers(season.records)
  traced = outbreak(season, entries.filter_map(comb.finding_of))
  sources = traced.came_from.keys().filter_map(it => it.source())
  taken_in = sources.flat_map(it => plain.merges_from(entries, it) else [])
  for arrived in traced.went_to.keys() + taken_in {
    if traced.visits.get(arrived.colony)?.status(season) is some(:clean(inspection)) {
      expect arrived.day < inspection.day
    }
  }
}

test "comb isn't cleared if its hive ever holds a source's, even one that's merged away in turn" {
  loan = link(:brood, 5, 7, 10)
  entries = [entry(0, 50, :foulbrood(none)), link(:brood, 4, 0, 5), loan, link(:brood, 0, 5, 30)]
  merges = [link(:merge, 4, 5, each(8, 60)), link(:merge, 5, 6, 70)][..each(0..=2)]
  season = outfit(entries + merges)
  expect outbreak(season, [found_in_0]).cleared(season).has(loan) == merges.is_empty()
}

test "comb is handed down a stand until it's destroyed, and an inspection stays with its colony" {
  (exposure, gift) = (link(:brood, 0, 1, 5), link(:brood, 1, 0, 5))
  expect on_one_stand([exposure]) == [:restocked(60), :restocked(61), :to_inspect]

  // As with merges, only the last holder of a source's comb is listed.
  expect on_one_stand([gift]) == [:restocked(60), none, :to_inspect]
  expect on_one_stand([each(exposure, gift), entry(12, 60, :comb_destroyed)])
    == [:restocked(60), :destroyed(60), none]
}

fn on_one_stand(entries: [Entry]) -> List<Status?> {
  lives = [
    entry(1, 52, :died), entry(1, 55, :found_clean), entry(12, 60, :stocked), entry(12, 60, :died),
    entry(13, 61, :stocked),
  ]
  season = outfit(entries + lives, restocked: [1, 1])
  visits = outbreak(season, [found_in_0]).visits
  [1, 12, 13].map(colony => visits.get(colony)?.status(season))
}
