// Where things are in the diagram, in pixels: days across, and yards, pallets and stands down.
import time
import ../rules/linking { Target }
import ../rules/records { Calendar, ColonyId, Day, PalletId, Records, StandId, YardId }

pub const row_height = 14
pub const band_height = 24
pub const names_width = 84.0
const pallet_gap = 4
const side_margin = 12.0

pub data Scale { calendar: Calendar, width: F64 }

fn Scale.day_width(self) -> F64 {
  (@width - 2.0 * side_margin) / F64(@calendar.day_count() - 1)
}

pub fn Scale.x(self, day: Day) -> F64 {
  (side_margin + F64(Int(day) - @calendar.first) * @day_width()).round()
}

// The nearest day of the calendar, even for a point beyond its ends.
pub fn Scale.day_at(self, x: F64) -> Day {
  days_in = ((x - side_margin) / @day_width()).round()
  @calendar.first + days_in.to_int_clamped(0, @calendar.day_count() - 1)
}

pub fn Scale.month_starts(self) -> List<Day> {
  @days().filter(day => day == @calendar.first or time.Date.from_day_number(day).day == 1)
}

pub fn Scale.mondays(self) -> List<Day> {
  @days().filter(day => time.Date.from_day_number(day).weekday() == 1)
}

fn Scale.days(self) -> List<Day> {
  List.filled_by(@calendar.day_count(), n => Day(@calendar.first + n))
}

pub data Row { key stand: StandId, middle: Int }
pub data PalletRows { key pallet: PalletId, top: Int, rows: List<Row> }

// A yard's heading, and the rows below it.
pub data Band {
  key yard: YardId,
  top: Int,
  bottom: Int,
  is_folded: Bool,
  pallets: List<PalletRows>,
}

// `anchors` says how far down each colony's links attach. In a folded yard that's the heading.
pub data Layout { bands: List<Band> = [], anchors: Map<ColonyId, Int> = Map(), height: Int = 0 }

// With `only`, the other colonies' stands are left out, and so is any yard that has none of those.
pub fn arrange(records: Records, folded: Set<YardId>, only: Set<ColonyId>?) -> Layout {
  var layout = Layout {}
  kept = only.map(colonies => Set.of(colonies.keys().map(colony => records.stand_of(colony))))
  for yard in 0..records.yards.size {
    var pallets = records.pallets_in(yard).map(pallet => (pallet, records.stands_on(pallet)))
    if kept is some(wanted) {
      for edit pallet in pallets { pallet.1.retain(stand => wanted.has(stand)) }
      pallets.retain(pallet => not pallet.1.is_empty())
      if pallets.is_empty() { continue }
    }

    layout.add_band(yard, pallets, folded.has(yard))
  }

  for colony in records.colony_ids() {
    if layout.anchors.get(records.stand_of(colony)) is some(y) { layout.anchors[colony] = y }
  }

  layout
}

fn Layout.add_band(edit self, yard: YardId, shown: [(PalletId, List<StandId>)], is_folded: Bool) {
  top = @height
  @height += band_height
  var pallets = List<PalletRows>()
  for (pallet, stands) in shown {
    if is_folded {
      for stand in stands { @anchors[stand] = top + band_height / 2 }
    } else {
      pallets.push(@add_pallet(pallet, stands))
    }
  }

  @bands.push(Band { yard, top, bottom: @height, is_folded, pallets })
}

fn Layout.add_pallet(edit self, pallet: PalletId, stands: [StandId]) -> PalletRows {
  var block = PalletRows { pallet, top: @height, rows: [] }
  for place, stand in stands {
    middle = block.top + (pallet_gap + row_height) / 2 + place * row_height
    block.rows.push(Row { stand, middle })
    @anchors[stand] = middle
  }

  @height += block.height()
  block
}

pub fn PalletRows.height(self) -> Int { @rows.size * row_height + pallet_gap }

// The stand or the yard's heading that's this far down. A gap belongs to the nearest row.
pub fn Layout.spot_at(self, y: F64) -> Target? {
  band = try @bands.first_where(it => F64(it.top) <= y < F64(it.bottom))
  block = band.pallets.last_where(it => F64(it.top) <= y) else return :yard(band.yard)
  down = y.to_int_clamped(0, @height)
  :stand((try block.rows.min_by(row => (row.middle - down).abs())).stand)
}
