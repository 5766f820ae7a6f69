import ./helpers { entry, link, outfit }
import ./records { Yard }

test "a season reads back, but not one that breaks a rule" {
  var records = outfit([link(:split, 0, 8, 10), entry(8, 30, :foulbrood(20))]).records
  expect read_records(json.encode(records)) == records
  records.entries.push(
    each(link(:brood, 8, 1, 9), link(:daughter, 1, 1, 9), link(:brood, 99, 1, 9))
  )
  expect read_records(json.encode(records)) is none
}

expect read_records("not a season") is none

test "a restocked stand reads back, but not with a colony that doesn't fit it" {
  var records = outfit([entry(0, 10, :died), entry(12, 30, :stocked)], restocked: [0, 0]).records
  expect read_records(json.encode(records)) == records
  match each(0..3) {
    0 => records.colonies[12].tag = "200"
    1 => records.colonies[12].pallet = 1
    else => records.colonies[12].stand = each(1, 12, 13, 99)
  }

  expect read_records(json.encode(records)) is none
}

test "names are the same whatever spaces are around them, but not those within them" {
  chars = List.filled_by(0x10000, code => code).filter_map(code => Char.of(code))
  spaces = chars.map(it => "{it}").filter(it => it.is_blank())
  expect spaces.has("\u{a0}") and spaces.has("\u{200b}")
  for space in spaces {
    for (name, is_new) in [
      ("{space}A", false), ("A{space}", false), (" {space}A{space} {space}", false), (space, false),
      ("B{space}", true), ("A{space}A", true),
    ] {
      var hives = outfit().records, yards = outfit().records
      (hives.colonies[0].tag, hives.colonies[1].tag, hives.colonies[2].tag) = ("A", "AA", name)
      yards.yards = ["A", "AA", name].map(it => Yard { name: it })
      for records in [hives, yards] {
        expect (read_records(json.encode(records)) == records) == is_new
      }
    }
  }
}
