// What the dialogs share.
import text_search
import widgets/combobox
import widgets/dialog
import ../../state/asking
import ../dates { SubmitButton }

pub view Frame(title: Str, accept: Str, is_ready: Bool = true, on.accept, children: view()) {
  <dialog.Dialog aria-label={title} on.close={asking.close()}>
    <form on.submit={on.accept()}>
      <h2>{title}</h2>
      children()
      <footer>
        <button type="button" on.click={asking.close()}>"Cancel"</button>
        <SubmitButton class="primary" disabled={not is_ready}>{accept}</SubmitButton>
      </footer>
    </form>
  </dialog.Dialog>
}

const most_suggestions = 8

// A field that suggests names until one has been typed in full.
pub view NameField(label: Str, names: [Text], edit typed: Text) {
  live matches = names.filter(name => not names.has(@typed) and text_search.contains(name, @typed))

  <label>
    {label}
    <combobox.Combobox
      aria-label={label}
      text={@typed}
      options={@matches[..min(@matches.size, most_suggestions)]}
      no_options=""
      on.input={@typed = value}
      on.pick={@typed = value}
    >
      view row(name) { {name} }
    </combobox.Combobox>
  </label>
}
