// The dialog that both previews are shown in. Nothing changes until it's accepted.
import widgets/dialog

pub view PreviewDialog(
  heading: Str,
  accept_label: Str,
  can_accept: Bool,
  on.accept,
  on.close,
  children: view(),
  ...dialog,
) {
  <dialog.Dialog class="preview" on.close={on.close()} ...>
    <h2>{heading}</h2>
    children()
    <footer>
      <button on.click={on.close()}>"Cancel"</button>
      <button class="primary" disabled={not can_accept} on.click={on.accept()}>
        {accept_label}
      </button>
    </footer>
  </dialog.Dialog>
}
