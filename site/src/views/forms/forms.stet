import ../../state/asking
import ../../state/selecting
import ./link_form { LinkForm }
import ./pallets_form { PalletsForm }
import ./rename_form { RenameForm }

pub view OpenForm() {
  form = asking.shown else return

  match form {
    :link => <LinkForm/>
    :pallets => <PalletsForm/>
    :rename => if selecting.colonies is [colony] { <RenameForm colony={colony}/> }
  }
}
