// Makes a link without dragging, for a keyboard, a phone or two hives that are far apart.
import time
import ../../rules/linking { Gesture, Target }
import ../../rules/notices
import ../../rules/records { LinkKind }
import ../../state/asking
import ../../state/book
import ../../state/days
import ../../state/dragging
import ../../state/editing
import ../../state/selecting
import ./frame { Frame, NameField }

fn target_named(name: Str) -> Target? {
  if book.records.stand_tagged(name) is some(stand) { return :stand(stand) }
  :yard(try book.records.yard_named(name))
}

pub view LinkForm() {
  var kind = dragging.kind
  var from = selecting.stands.first().map(stand => "{book.records.tag(stand)}") else ""
  var to = ""
  var date: time.Date? = time.Date.from_day_number(days.last_whole)
  var by_pallet = dragging.by_pallet

  fn described() -> Gesture? {
    Gesture {
      kind: @kind,
      from: try book.records.stand_tagged(@from),
      to: try target_named(@to),
      day: (try @date).day_number(),
      by_pallet: @by_pallet,
    }
  }

  live tags = book.records.stand_tags()
  live yards = book.records.yards.map(yard => yard.name).filter(name => not @tags.has(name))
  live gesture = described()
  live preview = @gesture.map(it => notices.preview(book.current, it))

  fn submit() {
    editing.link(@gesture else return)
    asking.close()
  }

  <Frame
    title="Add a link"
    accept="Add link"
    is_ready={@preview?.is_refused() == false}
    on.accept={submit()}
  >
    <label>
      "Kind"
      <select value={edit @kind}>
        for choice in LinkKind.all { <option value={choice.name}>{choice.label}</option> }
      </select>
    </label>
    <div class="pair">
      <NameField label="From hive" names={@tags} typed={edit @from}/>
      <NameField
        label={if @kind == :split { "To yard or stand" } else { "To hive" }}
        names={if @kind == :split { @yards + @tags } else { @tags }}
        typed={edit @to}
      />
    </div>
    <label>"On" <input type="date" required value={edit @date}/></label>
    <label><input type="checkbox" checked={edit @by_pallet}/> "Whole pallets"</label>
    <p class="verdict" class.danger={@preview?.is_refused() == true} role="status">
      {@preview?.caption else "Name both ends, and this will say what the link does."}
    </p>
  </Frame>
}
