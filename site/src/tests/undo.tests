// Undo and Redo. Most of this makes drawn runs of edits, beside a model of what they bring back.
import random { Rng }
import test_tabs { BrowserTab, css, role }
import ../rules/drawn
import ../rules/helpers { entry, link }
import ../rules/linking { Gesture }
import ../rules/plain
import ../rules/records { ColonyId, Day, Entry, Event, Records }
import ../rules/words
import ../state/book { checked }
import ./pages {
  date_of, drag, listed, mark, notices, open_outfit, pick, record, redate, saved, select, stored,
  tone_of,
}

with test_tabs

// What the page draws of the links, the lighting and the lists.
data Picture { tones: Map<Entry, Text>, glows: List<Text>, rows: List<Text>, notes: List<Text> }

data Expected { records: Records, is_temper: Bool = false, switched_off: List<Entry> = [] }

data Run {
  tab: BrowserTab,
  dice: Rng,
  now: Expected,
  shown: Picture,
  done: List<(Expected, Picture)> = [],
  undone: List<(Expected, Picture)> = [],
}

// A run takes about ten seconds in Chromium, so these seeds are fixed. Widen them to search.
test "Undo and Redo bring back the links, the lists and the lighting together" {
  set_time_limit(10m)
  var run = begin(each(25..=32))
  for _ in 0..30 { run.take_a_step() }
  while not run.done.is_empty() { run.undo() }
  while not run.undone.is_empty() { run.redo() }
}

test "findings follow the frames that they blame, in the same step of Undo" {
  set_time_limit(10m)
  var run = begin(each(1..=3), blames: 6)
  for _ in 0..12 { run.correct_blamed_frames() }
  while not run.done.is_empty() { run.undo() }
  while not run.undone.is_empty() { run.redo() }
}

test "a mark that's changed is switched on, and stays on when it's changed back" {
  tab = open_outfit([link(:brood, 4, 0, 20), entry(0, 50, :foulbrood(none))])
  whole_list = listed(tab)
  tab.click("Foulbrood in 100, 20 Feb")
  tab.click("Edit Foulbrood in 100, 20 Feb")
  tab.click(css(".dock button", text: "Brood from 104 into 100, 21 Jan"))
  expect listed(tab) == whole_list
  tab.click("All its comb")
  expect listed(tab) == whole_list
  tab.click("Undo")
  tab.click("Undo")
  expect tab.is_visible("Tick a finding to trace it.")
}

test "Undo and Redo restore a link and its trace together" {
  tab = open_outfit([entry(0, 50, :foulbrood(none)), link(:split, 4, 8, 30)])
  before = listed(tab)
  drag(tab, "Borrowed brood", 100, 104, 20)
  after = listed(tab)
  expect after.has("108 P3 Got a split from 104, 31 Jan.")
  tab.click("Undo")
  expect listed(tab) == before and tone_of(tab, "108 split from 104, 31 Jan") == "unlit"
  expect tab.count(css(".chart .arc")) == 1
  tab.click("Redo")
  expect listed(tab) == after and tone_of(tab, "108 split from 104, 31 Jan") == "exposed"
}

test "a plain edit has no notice until it's undone, and one that changes nothing is no step" {
  tab = open_outfit([link(:brood, 1, 0, 20)])
  pick(tab, 101, "Brood")
  tab.click("Save")
  expect notices(tab) == [] and tab.is_disabled("Undo")
  tab.click("Delete")
  tab.press("delete")
  expect notices(tab) == [] and saved(tab) == []
  tab.click("Undo")
  expect notices(tab) == ["Undone: Deletion of Brood from 101 into 100, 21 Jan"]
  expect tab.is_disabled("Undo")
  tab.click(css("[data-kind] button"))
  tab.click("P1")
  tab.click("Move pallet")
  tab.click(role(:menuitemradio, "Ridge"))
  expect notices(tab) == []
  tab.click("Undo")
  expect notices(tab) == ["Undone: P1 moved to Ridge"]
}

fn begin(seed: Int, blames: Int = 0) -> Run {
  var dice = random.new(seed)
  var season = helpers.outfit([entry(0, 3, :foulbrood(none)), entry(4, 0, :bad_temper)])
  for _ in 0..3 { drawn.restock(edit dice, edit season) }
  for _ in 0..25 { drawn.offer(edit season, drawn.any_entry(edit dice)) }
  for _ in 0..blames { drawn.blame_a_lot(edit dice, edit season) }
  restocked = season.records.colonies.filter_map(it => it.stand)
  tab = open_outfit(season.records.entries[8..], restocked)
  tab.resize(1400, 1800)
  Run { tab, dice, now: Expected { records: season.records }, shown: picture(tab, season.records) }
}

fn Run.take_a_step(edit self) {
  match @dice.below(18) {
    0..=3 => {
      gesture = drawn.any_gesture(edit @dice, @now.records)
      @drag(gesture)
    }
    4..=5 => @record()
    6..=7 => @pick_an_entry()
    8 => @tick()
    9 => @move_a_pallet()
    10..=11 => @switch_a_mark()
    12 => @change_lens()
    13..=14 => @undo()
    15 => @redo()
    else => @restock_a_dead_out()
  }
}

fn Run.undo(edit self) {
  (expected, seen) = @done.pop() else return
  @undone.push((@now, @shown))
  @tab.click("Undo")
  @now = expected
  @look()
  expect @shown == seen
}

fn Run.redo(edit self) {
  (expected, seen) = @undone.pop() else return
  @done.push((@now, @shown))
  @tab.click("Redo")
  @now = expected
  @look()
  expect @shown == seen
}

fn Run.drag(edit self, gesture: Gesture) {
  :stand(to) = gesture.to else return
  if to == gesture.from { return }
  if @tab.is_checked("By the pallet") != gesture.by_pallet { @tab.click("By the pallet") }
  drag(@tab, gesture.kind.label, @number(gesture.from), @number(to), gesture.day)
  links = plain.links_meant(@now.records, gesture)

  // The new links are left selected, so a pallet's can be changed all at once.
  if @mirror(plain.changed(plain.with_room(@now.records, gesture, links), [], links))
      and @dice.below(2) == 0 {
    made: List<Entry> = @now.records.entries[@now.records.entries.size - links.size..]
    @change_selected(made)
  }
}

fn Run.record(edit self) {
  stand = plain.stand_of(@now.records, drawn.one_of(edit @dice, @now.records.entries).colony)
  event = drawn.one_of(edit @dice, [
    Event.foulbrood(none), :bad_temper, :superseded, :died, :stocked, :comb_destroyed,
  ])

  // A hive whose colony has never ended isn't offered for stocking.
  if event == :stocked and plain.last_days(@now.records.entries, stand).is_empty() { return }
  day = drawn.day(edit @dice)
  mates = @now.records.pallet_mates(stand)
  by_pallet = @dice.below(3) == 0 and mates.all(it => plain.has_bees_on(@now.records, it, day))
  if by_pallet {
    @tab.click(words.pallet(@now.records.colonies[stand].pallet))
  } else {
    select(@tab, @number(stand))
  }

  record(@tab, words.event(event), date_of(day))
  added = mates.filter(it => by_pallet or it == stand).map(it => entry(it, day, event))
  fitting =
    added.filter(it => plain.is_allowed(@now.records, plain.changed(@now.records, [], [it])))
  _ = @mirror_edit([], fitting)
}

// Records a death, and then new bees on that stand on the same day.
fn Run.restock_a_dead_out(edit self) {
  day = drawn.day(edit @dice)
  mortal = @now.records.colony_ids()[..12]
    .filter(it => plain.is_a_season(plain.changed(@now.records, [], [entry(it, day, :died)])))
  stand = @dice.choice(mortal) else return
  mark(@tab, @number(stand), "Died out", date_of(day))
  _ = @mirror_edit([], [entry(stand, day, :died)])
  if @dice.below(2) == 0 {
    gesture = drawn.any_gesture(edit @dice, @now.records)
    return @drag(Gesture { ..gesture, kind: :split, to: :stand(stand), day })
  }

  record(@tab, "Stocked", date_of(day))
  _ = @mirror_edit([], [entry(stand, day, :stocked)])
}

fn Run.pick_an_entry(edit self) {
  picked = drawn.one_of(edit @dice, @now.records.entries)
  @change(picked)
}

fn Run.correct_blamed_frames(edit self) {
  picked = @dice.choice(drawn.blamed_entries(@now.records)) else return
  @change(picked)
}

fn Run.change(edit self, picked: Entry) {
  select(@tab, @number(picked.colony))
  stand = plain.stand_of(@now.records, picked.colony)
  card = @now.records.entries
    .filter(it => plain.by_stand(@now.records, it).mentions(stand))
    .sorted_by(it => it.day)
  @tab.click(css(".history {row_of(card, picked)} button"))
  @change_selected([picked])
}

fn Run.change_selected(edit self, selected: [Entry]) {
  if @dice.below(2) == 0 {
    @tab.click("Delete")
    _ = @mirror_edit(selected, [])
    return
  }

  day: Day = (selected[0].day + 1 + @dice.below(drawn.day_count - 1)) % drawn.day_count
  redate(@tab, date_of(day))
  _ = @mirror_edit(selected, selected.map(it => Entry { ..plain.by_stand(@now.records, it), day }))
}

fn Run.tick(edit self) {
  entries = plain.with_takeovers(@now.records)
  traced = plain.foulbrood(entries, @now.switched_on())
  open = traced.counts_from.keys().filter(it => traced.is_ticked(entries, it) == false)
  colony = @dice.choice(open) else return
  day = drawn.day(edit @dice)
  first = traced.counts_from[colony]
  box = "{@number(colony)} is clean"
  @tab.type("Inspected on", date_of(day))
  if day < first {
    @tab.click(box)
    _ = @mirror_edit([], [])
    @tab.type("Inspected on", date_of(first))
  }

  @tab.click(box)
  _ = @mirror_edit([], [entry(colony, max(day, first), :found_clean)])
  expect @tab.is_checked(box)
}

fn Run.move_a_pallet(edit self) {
  pallet = @dice.below(@now.records.pallets.size)
  yard = 1 - @now.records.pallets[pallet].yard
  @tab.click(words.pallet(pallet))
  @tab.click("Move pallet")
  @tab.click(role(:menuitemradio, @now.records.yards[yard].name))
  @remember()
  @now.records.pallets[pallet].yard = yard
  @look()
}

fn Run.switch_a_mark(edit self) {
  marks = @now.marks()
  mark = @dice.choice(marks) else return
  if marks.size > 1 and @dice.below(3) == 0 {
    @tab.click(css(".marks {row_of(marks, mark)} button", text: "Only"))
    @now.switched_off = (@now.switched_off + marks).filter(it => it != mark)
  } else {
    @tab.click(css(".marks {row_of(marks, mark)} input"))
    others = @now.switched_off.filter(it => it != mark)
    @now.switched_off = if @now.switched_off.has(mark) { others } else { others + [mark] }
  }

  @look()
}

fn Run.change_lens(edit self) {
  @now.is_temper = not @now.is_temper
  @tab.click(if @now.is_temper { "Temper" } else { "Disease" })
  @look()
}

// Makes in the model the edit that the page was just asked for. Returns false if it's refused.
fn Run.mirror_edit(edit self, removed: [Entry], added: [Entry]) -> Bool {
  mark = if removed.is_empty() { added.first()?.event } else { none }
  wanted = plain.changed(@now.records, removed, added)
  if not plain.is_a_season(wanted) { return @mirror(wanted) }
  @mirror(plain.reblamed(@now.records, wanted, removed, added.size), mark)
}

fn Run.mirror(edit self, wanted: Records, mark: Event? = none) -> Bool {
  if wanted == @now.records or not plain.is_allowed(@now.records, wanted) {
    before = copy @shown
    @look()
    expect @shown == before
    return false
  }

  // A death that's new or was given a new date by hand is the last entry.
  moved = plain.deaths_moved(@now.records, wanted)
  if not moved.is_empty() and wanted.entries.last()?.event != :died {
    expect @tab.texts(css("[data-kind='warning']")).any(it => plain.deaths_named(it) == moved)
  }

  @remember()
  has_new_pallet = wanted.pallets.size > @now.records.pallets.size
  @now.records = if has_new_pallet {
    Records { ..stored(@tab), entries: wanted.entries }
  } else {
    wanted
  }

  @now.switched_off.retain(it => wanted.entries.has(it))
  if mark is some(:foulbrood(_) | :bad_temper) { @now.is_temper = mark == :bad_temper }
  @look()
  true
}

fn Run.remember(edit self) {
  @done.push((@now, @shown))
  @undone.clear()
}

// Reads the page, and checks it against the model and the plain traces.
fn Run.look(edit self) {
  expect stored(@tab) == @now.records
  expect @tab.is_disabled("Undo") == @done.is_empty()
  expect @tab.is_disabled("Redo") == @undone.is_empty()
  expect @tab.texts(css(".marks li:not(.off) label"))
    == @now.switched_on().map(it => words.dated_entry(checked(@now.records), it))
  @shown = picture(@tab, @now.records)
  expect @shown.tones == @now.tones()
  expect @tab.texts(css(".by-yard .hive-chip")).sorted()
    == @now.listed().map(it => @name(it)).sorted()
}

fn Run.number(self, colony: ColonyId) -> Int {
  @now.records.tag(colony).to_int() else panic("the outfit's tags are numbers")
}

fn Run.name(self, colony: ColonyId) -> Text {
  (records, tag) = (@now.records, @now.records.tag(colony))
  if plain.owner(records, plain.stand_of(records, colony), records.calendar.last) == colony {
    return tag
  }

  "{tag} (ended {plain.last_days(records.entries, colony)[0] + 1} Jan)"
}

fn Expected.marks(self) -> List<Entry> {
  @records.entries.filter(it => if @is_temper {
    it.event == :bad_temper
  } else {
    it.event is :foulbrood(_)
  })
}

fn Expected.switched_on(self) -> List<Entry> { @marks().filter(it => not @switched_off.has(it)) }

fn Expected.listed(self) -> List<ColonyId> {
  plain.foulbrood(plain.with_takeovers(@records), @switched_on()).counts_from.keys()
    + plain.family(@records.entries, @switched_on()).map((queen, _) => queen.colony)
}

fn Expected.tones(self) -> Map<Entry, Text> {
  traced = plain.foulbrood(plain.with_takeovers(@records), @switched_on())
  var tones = Map.of(links_in(@records), it => (it, Text("unlit")))
  for link in traced.cleared { tones[link] = "cleared" }
  for link in traced.came_from { tones[link] = "source" }
  for link in traced.went_to { tones[link] = "exposed" }
  for link in plain.links_between_kin(@records.entries, @switched_on()) { tones[link] = "kin" }
  tones
}

fn picture(tab: BrowserTab, records: Records) -> Picture {
  expect tab.count(css(".chart .arc")) == links_in(records).size
  expect tab.count(css(".lane")) == records.stand_tags().size
  season = checked(records)
  Picture {
    tones: Map.of(links_in(records), it => (it, tone_of(tab, words.dated_entry(season, it)))),
    glows: records.stand_tags().flat_map(tag => glows_of(tab, tag)),
    rows: listed(tab),
    notes: tab.texts(css(".marks li, .tally, .cleared li, .yard .heading")),
  }
}

// The tone and the extent of each light on a lane.
fn glows_of(tab: BrowserTab, tag: Str) -> List<Text> {
  lane = ".lane[data-hive='{tag}']"
  List.filled_by(tab.count(css("{lane} .glow")), at => {
    glow = css("{lane} > :nth-child({at + 1} of .glow)")
    "{tag} {tab.attribute(glow, "class") else ""} {tab.attribute(glow, "d") else ""}"
  })
}

fn row_of(entries: [Entry], wanted: Entry) -> Text {
  "li:nth-child({(entries.find(wanted) else panic("it's one of them")) + 1})"
}

fn links_in(records: Records) -> List<Entry> {
  plain.with_takeovers(records).filter(it => it.event is :link(_, _))
}
