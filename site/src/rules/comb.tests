import ./helpers { link }
import ./records { LinkKind }

const found_in_0 = Finding { colony: 0, day: 50 }

test "comb is traced onward only from the day that the suspect frames arrived" {
  arrival = link(:brood, 0, 1, 20)
  (before, same_day, after) =
    (link(:brood, 1, 2, 19), link(:brood, 1, 3, 20), link(:merge, 1, 4, 60))
  expect trace_comb([after, same_day, before, arrival], found_in_0, :onward)
    == [arrival, after, same_day]
}

test "comb is traced back only through frames that came in time" {
  gift = link(:brood, 1, 0, 20)
  in_time = link(:split, 2, 1, 20)
  too_late = [link(:brood, 3, 1, 21), link(:brood, 4, 0, 51)]
  expect trace_comb([in_time, gift] + too_late, found_in_0, :back) == [gift, in_time]
}

test "a queen carries no foulbrood" {
  queens = [link(:daughter, 0, 1, 20), link(:daughter, 2, 0, 10)]
  expect trace_comb(queens, found_in_0, each(Direction.onward, Direction.back)).is_empty()
}

test "nothing is traced from before the day that a colony became suspect" {
  (came, went) = (link(:brood, 1, 0, 30), link(:brood, 0, 2, 30))
  entries = [came, went, link(:brood, 3, 0, 29), link(:brood, 0, 4, 29)]
  finding = Finding { ..found_in_0, since: 30 }
  expect trace_comb(entries, finding, :back) == [came]
  expect trace_comb(entries, finding, :onward) == [went]
}

type Few = Int where 0 <= it <= 4

// The model plays the season a day at a time, and lets each day's links happen in any order.
test "a trace agrees with playing the season through" (drawn: List<(LinkKind, Few, Few, Few)>) {
  entries = drawn.map(((kind, from, to, day)) => link(kind, from, to, day))
  var infected = Set.of([0]), carried = Set<Entry>()
  for today in 0..=4 {
    for _ in 0..=5 {
      for (kind, from, to, day) in drawn {
        if day != today or kind == :daughter or not infected.has(from) { continue }
        infected.add(to)
        carried.add(link(kind, from, to, day))
      }
    }
  }

  expect Set.of(trace_comb(entries, found_in_0, :onward)) == carried
}

test "a colony is a source just when its own comb could have got here" (
  drawn: List<(LinkKind, Few, Few, Few)>,
) {
  entries = drawn.map(((kind, from, to, day)) => link(kind, from, to, day))
  sources = trace_comb(entries, found_in_0, :back).filter_map(it => it.source())
  for other in 1..=4 {
    reaches_0 =
      trace_comb(entries, Finding { colony: other, day: 50 }, :onward).any(it => it.colony == 0)
    expect sources.has(other) == reaches_0
  }
}
