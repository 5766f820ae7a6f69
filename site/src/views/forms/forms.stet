import ../../state/asking
import ./link_form { LinkForm }

pub view OpenForm() {
  form = asking.shown else return

  match form {
    :link => <LinkForm/>
  }
}
