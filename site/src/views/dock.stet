// The strip below the diagram, which edits the selection, or else has the key.
import icons { Icon }
import ../rules/words
import ../state/selecting
import ./entry_editor { EntryEditor }
import ./hive_editor { HiveEditor, happenings }
import ./symbols { RestockingSign, Sign }

pub view Dock() {
  <section class="dock" aria-label="Selection" tabindex="-1">
    if selecting.involved.is_empty() {
      <Key/>
    } else {
      if selecting.stands.is_empty() {
        <EntryEditor key={selecting.entries} entries={selecting.entries}/>
      } else {
        <HiveEditor stands={selecting.stands}/>
      }
      <button class="ghost icon close" aria-label="Deselect" on.click={selecting.clear()}>
        <Icon name={icons.x}/>
      </button>
    }
  </section>
}

view Key() {
  <p>
    <strong>"Drag from one colony to another"</strong>
    " to link them on that day. "
    <strong>"Click"</strong>
    " a colony, a pallet or a link to mark or change it."
  </p>
  <ul class="key">
    <li><Sign of={:stocked}/> "Comb, with its queen's line"</li>
    for sign in happenings key sign { <li><Sign of={sign}/> {words.event(sign)}</li> }
    <li><RestockingSign/> "Restocked, on the old comb"</li>
  </ul>
}
