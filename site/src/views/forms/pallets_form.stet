// Adds pallets to a yard, which may be a new one.
import time
import unicode
import ../../state/asking
import ../../state/book
import ../../state/editing
import ./frame { Frame, NameField }

// These limits only catch a slip of the finger. The form can be used again for more.
type PalletCount = Int where 1 <= it <= 50, "Add from 1 to 50 pallets at a time."
type StandCount = Int where 1 <= it <= 8, "A pallet holds from 1 to 8 hives."

pub view PalletsForm() {
  var yard = ""
  var pallets: PalletCount? = 1
  var stands: StandCount? = 4
  var is_stocked = true
  var date: time.Date? = time.Date.from_day_number(book.records.calendar.first)

  fn submit() {
    (some(pallet_count), some(stand_count)) = (@pallets, @stands) else return
    stocked_on = if @is_stocked { @date?.day_number() } else { none }
    if editing.add_pallets(unicode.trim(@yard), pallet_count, stand_count, stocked_on) {
      asking.close()
    }
  }

  <Frame title="Add pallets" accept="Add" is_ready={not @yard.is_blank()} on.accept={submit()}>
    <NameField
      label="Yard, or the name of a new one"
      names={book.records.yards.map(it => it.name)}
      typed={edit @yard}
    />
    <div class="pair">
      <label>"Pallets" <input inputmode="numeric" required value={edit @pallets}/></label>
      <label>"Hives on each" <input inputmode="numeric" required value={edit @stands}/></label>
    </div>
    <label><input type="checkbox" checked={edit @is_stocked}/> "They have bees in them"</label>
    if @is_stocked {
      <label>"Since" <input type="date" required value={edit @date}/></label>
    }
  </Frame>
}
