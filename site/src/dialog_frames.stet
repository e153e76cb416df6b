// The frames that the page's dialogs share.
import widgets/dialog

// A form in a dialog, with Cancel and Save below its fields.
pub view FormDialog(label: Str, on.close, children: view(), ...form) {
  <dialog.Dialog aria-label={label} on.close={on.close()}>
    <form ...>
      children()
      <footer>
        <button type="button" on.click={on.close()}>"Cancel"</button>
        <button class="primary">"Save"</button>
      </footer>
    </form>
  </dialog.Dialog>
}

// A dialog whose list may be longer than the screen.
pub view ListDialog(title: Str, label: Str? = none, on.close, children: view()) {
  <dialog.Dialog aria-label={label else title} on.close={on.close()}>
    <div class="stack">
      // If the focus began on a button below the list, it would open scrolled to its end.
      <h2 tabindex="-1" autofocus>{title}</h2>
      children()
    </div>
  </dialog.Dialog>
}
