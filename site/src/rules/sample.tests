import ./records { LinkKind }
import ./season { Season }

test "the invented season keeps the rules, and has several hundred hives and every kind of link" {
  season = Season(invented())
  expect season.cards.count(card => card.start() is not none) == 326
  for kind in LinkKind.all {
    expect season.records.entries.any(entry => entry.event is :link(other, _) and other == kind)
  }
}
