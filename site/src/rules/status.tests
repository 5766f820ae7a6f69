import random
import ./clearing { cleared }
import ./drawn
import ./helpers { entry, link, outfit }
import ./inspection { outbreak }
import ./plain

const found_in_0 = Finding { colony: 0, day: 50 }

fn statuses(entries: [Entry]) -> List<(ColonyId, Status)> {
  season = outfit([entry(0, 50, :foulbrood(none))] + entries)
  outbreak(season, [found_in_0]).visits.map((colony, visit) => (colony, of(season, visit)))
}

test "the list has the receivers and the sources, and not comb that left too early" {
  early = link(:split, 1, 8, 10)
  entries = [early, link(:brood, 0, 1, 20), link(:brood, 1, 2, 30), link(:brood, 4, 0, 5)]
  expect statuses(entries) == [(0, :infected), (1, :to_inspect), (2, :to_inspect), (4, :to_inspect)]
  season = outfit(entries)
  expect cleared(season, outbreak(season, [found_in_0])) == [early]
}

test "a source that was merged away is inspected where its comb stands now" {
  entries = [link(:brood, 4, 0, 5), link(:merge, 4, 5, 60), link(:merge, 5, 6, 70)]
  too_soon = entry(6, 69, :found_clean)
  expect statuses(entries + [too_soon]) == [(0, :infected), (4, :merged_into(6)), (6, :to_inspect)]
}

test "an inspection counts only after the finding and the last suspect frames" {
  (early, late) = (link(:brood, 0, 1, 20), link(:brood, 0, 1, 60))
  looked = entry(1, 50, :found_clean)
  expect statuses([early, entry(1, 49, :found_clean)])[1] == (1, :to_inspect)
  expect statuses([early, looked])[1] == (1, :clean(looked))
  expect statuses([early, looked, late])[1] == (1, :to_inspect)
}

test "a hive is clean only if it was opened after all of its doubtful comb had come" (seed: u64) {
  var dice = random.new(seed)
  season = drawn.any_season(edit dice)
  entries = plain.with_takeovers(season.records)
  traced = outbreak(season, entries.filter_map(comb.finding_of))
  sources = traced.came_from.keys().filter_map(it => it.source())
  taken_in = sources.flat_map(it => plain.merges_from(entries, it) else [])
  for arrived in traced.went_to.keys() + taken_in {
    if traced.visits.get(arrived.colony).map(it => of(season, it)) is some(:clean(inspection)) {
      expect arrived.day < inspection.day
    }
  }
}

test "comb is handed down a stand until it's destroyed, and an inspection stays with its colony" {
  (exposure, gift) = (link(:brood, 0, 1, 5), link(:brood, 1, 0, 5))
  expect on_one_stand([exposure]) == [:restocked(60), :restocked(61), :to_inspect]

  // As with merges, only the last holder of a source's comb is listed.
  expect on_one_stand([gift]) == [:restocked(60), none, :to_inspect]
  expect on_one_stand([each(exposure, gift), entry(12, 60, :comb_destroyed)])
    == [:restocked(60), :destroyed(60), none]
}

fn on_one_stand(entries: [Entry]) -> List<Status?> {
  lives = [
    entry(1, 52, :died), entry(1, 55, :found_clean), entry(12, 60, :stocked), entry(12, 60, :died),
    entry(13, 61, :stocked),
  ]
  season = outfit(entries + lives, restocked: [1, 1])
  visits = outbreak(season, [found_in_0]).visits
  [1, 12, 13].map(colony => visits.get(colony).map(it => of(season, it)))
}
