import ./helpers { entry, outfit }
import ./records { StandId }

test "a restocking names each hive whose death it moves, and no other" {
  deaths = [0, 1, 2, 4].map(colony => entry(colony, 20, :died))
  before = outfit(deaths + [entry(3, 19, :died)])
  stocked: List<List<StandId>> = [[3], [1, 3], [0, 1, 2, 3]]
  expect stocked.map(it => of(before, drafts.of_marks(before, it, :stocked, 20)).headline) == [
    "103 stocked, 21 Jan",
    "101 stocked, 21 Jan, and 1 more, moving 101's death to 20 Jan",
    "100 stocked, 21 Jan, and 3 more, moving the deaths of 100, 101 and 102 to 20 Jan",
  ]
}

test "a death that's given a new date by hand isn't said to have moved" {
  death = entry(0, 20, :died)
  before = outfit([death])
  expect of(before, drafts.of_amendment(before, [death], [entry(0, 19, :died)]))
    == Notice { headline: "Change to 100 died out, 20 Jan", remarks: [], is_warning: false }
}

test "a restocking names each dead-out whose comb it takes over, and those that had foulbrood" {
  findings = [0, 2, 3].map(colony => entry(colony, 5, :foulbrood(none)))
  deaths = [0, 1, 2, 3].map(colony => entry(colony, 10 + colony, :died))
  before = outfit(findings + deaths + [entry(3, 15, :comb_destroyed)])
  draft = drafts.of_marks(before, [0, 1, 2, 3], :stocked, 20)
  expect of(before, draft).remarks == [
    "They take over the comb of the dead-outs 100 (ended 11 Jan), 101 (ended 12 Jan) and 102 (ended 13 Jan).",
    "Foulbrood was found in the comb of 100 and 102.",
  ]
  expect of(draft.season, draft).remarks == []
}
