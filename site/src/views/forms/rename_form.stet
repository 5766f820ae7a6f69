// Renames a hive and its yard.
import unicode
import ../../rules/records { ColonyId }
import ../../state/asking
import ../../state/book
import ../../state/editing
import ./frame { Frame }

pub view RenameForm(colony: ColonyId) {
  var tag: Text = book.records.tag(colony)
  var yard = book.records.yards[book.records.yard_of(colony)].name

  <Frame
    title="Rename"
    accept="Save names"
    on.accept={
      if editing.rename(colony, unicode.trim(@tag), unicode.trim(@yard)) { asking.close() }
    }
  >
    <label>"This hive's tag" <input required value={edit @tag}/></label>
    <label>"Its yard's name" <input required value={edit @yard}/></label>
  </Frame>
}
