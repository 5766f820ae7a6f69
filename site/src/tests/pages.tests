// What the page tests share. A date is given as a field takes it, such as "1970-02-20".
import json
import test_tabs { BrowserTab, css, open_blank_tab }
import time
import ../rules/helpers { entry, link, outfit }
import ../rules/records { Day, Entry, Records, StandId }

// Opens the page on a season that's stored where the first builds saved theirs.
pub fn open_season(season: Records, is_phone: Bool = false) -> BrowserTab {
  tab = open_blank_tab()
  if is_phone {
    tab.add_touch_screen()
    tab.resize(390, 800)
  }

  tab.store(:local, "season", json.encode(season))
  tab.visit("/")
  tab
}

// Opens the page on the small outfit, whose day 0 is 1 Jan and whose tags are 100 to 111.
pub fn open_outfit(
  entries: [Entry] = [],
  restocked: [StandId] = [],
  is_phone: Bool = false,
) -> BrowserTab {
  open_season(outfit(entries, restocked).records, is_phone)
}

// Offers a file to "Open a season".
pub fn open_file(tab: BrowserTab, body: [u8]) {
  tab.add_file("season.json", "application/json", body)
  tab.click("Season")
  tab.click("Open a season…")
  tab.drop_files(css(".drop-zone"), ["season.json"])
  tab.click("Open")
}

pub fn date_of(day: Day) -> Text { "{time.Date.from_day_number(day)}" }

pub fn tags(tab: BrowserTab) -> Text { tab.texts(css(".tags .tag")).join(" ") }

// The rows of the list beside the diagram, with its yards' headings.
pub fn listed(tab: BrowserTab) -> List<Text> {
  tab.texts(css(".by-yard tbody tr")).filter(row => row != "")
}

// The tone in which the link with this description is drawn.
pub fn tone_of(tab: BrowserTab, link: Str) -> Text {
  classes = tab.attribute(css(".chart .arc[data-tip='{link}']"), "class") else ""
  classes.words().list().filter_map(name => name.strip_prefix("tone-")).join(" ")
}

// The days between which a lane glows, measured from its drawing.
pub fn glow_of(tab: BrowserTab, hive: Int, tone: Str) -> List<Int> {
  days_of(tab, ".lane[data-hive='{hive}'] .glow.tone-{tone}")
}

pub fn life_of(tab: BrowserTab, hive: Int) -> List<Int> {
  days_of(tab, ".lane[data-hive='{hive}'] .comb")
}

// The life of a stand's second colony.
pub fn next_life_of(tab: BrowserTab, hive: Int) -> List<Int> {
  days_of(tab, ".lane[data-hive='{hive}'] > :nth-child(2 of .comb)")
}

fn days_of(tab: BrowserTab, line: Str) -> List<Int> {
  path = tab.attribute(css(line), "d") else ""
  path.replace("M", "").split_text(" 0H").list().map(x => day_at(tab, x.to_float() else 0.0))
}

fn day_at(tab: BrowserTab, x: F64) -> Int { ((x - 12.0) / day_width(tab)).round().to_int() else -1 }

// The hive and the day on which a small shape is drawn.
pub fn place_of(tab: BrowserTab, shape: Str) -> (Text, Int) {
  box = tab.bounding_box(css(shape))
  (x, y) = (box.x + box.width / 2.0, box.y + box.height / 2.0)
  row = tab.bounding_boxes(css(".tags .tag")).find_where(tag => tag.y <= y < tag.y + tag.height)
    else panic("it isn't on a lane")
  (tab.texts(css(".tags .tag"))[row], day_at(tab, x - tab.bounding_box(css(".chart")).x))
}

fn day_width(tab: BrowserTab) -> F64 { (tab.bounding_box(css(".chart")).width - 24.0) / 99.0 }

// Where a day is in the chart on a hive's lane, which is level with its tag.
pub fn spot(tab: BrowserTab, hive: Int, day: Int) -> (F64, F64) {
  tag = tab.bounding_box(css(".tags .tag", text: "{hive}"))
  y = tag.y + tag.height / 2.0 - tab.bounding_box(css(".chart")).y
  (12.0 + F64(day) * day_width(tab), y)
}

pub fn point(tab: BrowserTab, hive: Int, day: Int) {
  (x, y) = spot(tab, hive, day)
  tab.point_at(css(".plot"), x, y)
}

pub fn click_lane(tab: BrowserTab, hive: Int, day: Int) {
  point(tab, hive, day)
  tab.pointer_down()
  tab.pointer_up()
}

// Begins a drag, and leaves it in the air.
pub fn lift(tab: BrowserTab, from: Int, to: Int, day: Int) {
  point(tab, from, day)
  tab.pointer_down()
  point(tab, to, day)
}

pub fn drag(tab: BrowserTab, kind: Str, from: Int, to: Int, day: Int) {
  tab.click(css(".toolbar button", text: kind))
  lift(tab, from, to, day)
  tab.pointer_up()
}

// What the next visit would open. Until there's a change, it's the season that the test put there.
pub fn stored(tab: BrowserTab) -> Records {
  json.decode<Records>(tab.stored(:unsent, "season") else tab.stored(:local, "season") else "")
}

// The entries that are saved, apart from the eight that stock the outfit.
pub fn saved(tab: BrowserTab) -> List<Entry> { stored(tab).entries[8..] }

pub fn select(tab: BrowserTab, hive: Int) { tab.click(css(".tags .tag", text: "{hive}")) }

pub fn record(tab: BrowserTab, what: Str, date: Str) {
  tab.type("Day to record", date)
  tab.click(css(".dock button", text: what))
}

pub fn mark(tab: BrowserTab, hive: Int, what: Str, date: Str) {
  select(tab, hive)
  record(tab, what, date)
}

pub fn names(tab: BrowserTab) -> List<Text> { tab.texts(css(".by-yard .hive-chip")) }

pub fn due(tab: BrowserTab) -> List<Text> {
  tab.texts(css(".by-yard tr:has(input:not(:checked)) .hive-chip"))
}

pub fn pick(tab: BrowserTab, hive: Int, said: Str) {
  select(tab, hive)
  tab.click(css(".history button", showing: said))
}

// What the page has lately said, in notices of any kind.
pub fn notices(tab: BrowserTab) -> List<Text> { said_in(tab, "[data-kind]") }

pub fn warnings(tab: BrowserTab) -> List<Text> { said_in(tab, "[data-kind='warning']") }

fn said_in(tab: BrowserTab, toasts: Str) -> List<Text> {
  tab.texts(css(toasts)).map(it => Text(it.trim_suffix(" ×")))
}

pub fn left_in_time(tab: BrowserTab) -> List<Text> { tab.texts(css(".cleared li")) }

// Gives the selected entries a new date.
pub fn redate(tab: BrowserTab, date: Str) {
  tab.type("Date", date)
  tab.click("Save")
}

// 100 lends brood to 104 on 20 Jan, and foulbrood is found in it on 20 Feb.
pub const exposing_104 = [link(:brood, 0, 4, 19), entry(0, 50, :foulbrood(none))]

// 108 is split from 100 on 18 Jan, 101 lends it brood on 21 Jan, and that loan is blamed for the
// foulbrood that's found on 20 Feb.
pub fn open_blamed_loan(others: [Entry] = []) -> BrowserTab {
  story = [link(:split, 0, 8, 17), link(:brood, 1, 0, 20), entry(0, 50, :foulbrood(none))]
  tab = open_outfit(others + story)
  tab.click("Edit Foulbrood in 100, 20 Feb")
  tab.click(css(".dock button", text: "Brood from 101 into 100, 21 Jan"))
  tab
}
