// Renames a hive and its yard.
import unicode
import ../../rules/records { StandId }
import ../../state/asking
import ../../state/book
import ../../state/editing
import ./frame { Frame }

pub view RenameForm(stand: StandId) {
  var tag: Text = book.records.tag(stand)
  var yard = book.records.yards[book.records.yard_of(stand)].name

  <Frame
    title="Rename"
    accept="Save names"
    on.accept={if editing.rename(stand, unicode.trim(@tag), unicode.trim(@yard)) { asking.close() }}
  >
    <label>"This hive's tag" <input required value={edit @tag}/></label>
    <label>"Its yard's name" <input required value={edit @yard}/></label>
  </Frame>
}
