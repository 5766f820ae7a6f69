import widgets/dialog
import widgets/shortcuts
import ../../rules/records { LinkKind }
import ../../state/asking
import ../../state/keys
import ../symbols { Sign }

table meaning(kind: LinkKind) -> Str {
  :split    => "starts a colony with this one's comb. It raises a daughter queen, unless it's given another that day. Drop it anywhere in a yard, and it finds an empty stand. Drop it where a colony has ended, and it restocks that stand."
  :merge    => "moves all the comb and ends the colony that you drag from. The other keeps its queen."
  :daughter => "requeens a colony from this one's line, and moves no comb."
  :brood    => "moves frames, and leaves both queens where they are."
}

pub view Help() {
  <dialog.Dialog class="help" aria-label="Help" on.close={asking.close()}>
    <h2>"How it works"</h2>
    for kind in LinkKind.all {
      <p><Sign of={:link(kind, 0)}/> <strong>" {kind.label} "</strong> {meaning(kind)}</p>
    }
    <p>
      "A colony that restocks a dead-out takes over its comb, unless that's marked as destroyed. Restock it on the day it died, and the death moves to the day before."
    </p>
    <p>
      "Hold Shift to drag a whole pallet, or to select several hives. To link two that are far apart, search for both, as in “117, 526”."
    </p>
    <shortcuts.Sheet commands={keys.commands}/>
    <button class="primary" on.click={asking.close()}>"Close"</button>
  </dialog.Dialog>
}
