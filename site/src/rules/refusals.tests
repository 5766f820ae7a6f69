import random
import ./drawn
import ./helpers { entry, link, outfit }
import ./plain
import ./records { Entry }

fn answer(added: Entry) -> Text {
  var season = outfit([link(:split, 0, 8, 10), link(:merge, 8, 1, 20), entry(2, 5, :died)])
  season.revise(added: [added]) catch refusal { return explain(season, refusal) }
  "accepted"
}

test "a refusal names the colony, the day and the cause" {
  expect answer(link(:brood, 8, 3, 9)) == "108 wasn't alive on 10 Jan: it began on 11 Jan."
  expect answer(link(:brood, 8, 3, 21))
    == "108 wasn't alive on 22 Jan: it was merged into 101 on 21 Jan."
  expect answer(link(:brood, 3, 2, 6)) == "102 wasn't alive on 7 Jan: it died out on 6 Jan."
  expect answer(link(:brood, 9, 3, 6)) == "109 wasn't alive on 7 Jan: it's an empty stand."
  expect answer(entry(0, 5, :died)) == "100 has to be alive for this: 108 split from 100, 11 Jan."
}

test "a supersedure before a colony began is refused for that, and not as a circle" {
  expect answer(entry(8, 9, :superseded)) == "108 wasn't alive on 10 Jan: it began on 11 Jan."
}

test "a daughter into her own hive is refused for that, since it's no circle" {
  expect answer(link(:daughter, 3, 3, 9))
    == "103 can't give a daughter to itself. Record that as Superseded."
}

fn answer_to_deleting(entries: [Entry], deleted: Entry) -> Text {
  var season = outfit(entries + [deleted])
  season.revise(removed: [deleted]) catch refusal { return explain(season, refusal) }
  "accepted"
}

test "a split that can't be deleted is refused for the entry that needs it" {
  needing = each(entry(8, 40, :superseded), link(:daughter, 5, 8, 10))
  expect answer_to_deleting([needing], link(:split, 0, 8, 10))
    == "108 has to be alive for this: {words.dated_entry(outfit(), needing)}."
}

test "an entry that's said to need a hive alive is one that the change would strand" (seed: u64) {
  var dice = random.new(seed)
  var season = drawn.any_season(edit dice)
  for _ in 0..12 {
    chosen = dice.choice(season.records.entries) else return
    moved = [Entry { ..chosen, day: drawn.day(edit dice) }][..dice.below(2)]
    wanted = season.records.entries.filter(it => it != chosen) + moved
    season.revise([chosen], moved) catch refusal {
      (_, some(named)) = explain(season, refusal).cut_text("alive for this: ") else continue
      stranded = wanted.filter(it => not plain.is_sound(wanted, it))
      expect stranded.any(it => "{words.dated_entry(season, it)}." == named)
    }
  }
}
