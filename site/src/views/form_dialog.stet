import widgets/dialog

// A form in a dialog. A click outside does nothing, and Escape asks before it throws work away.
pub view FormDialog(
  title: Str,
  accept: Str,
  problem: Str,
  is_changed: Bool,
  on.save,
  on.close,
  children: view(),
  ...dialog.AlertDialog,
) {
  action leave() {
    skip if running

    if is_changed
        and not await dialog.confirm(
          "Discard what you’ve entered?",
          accept: "Discard",
          decline: "Keep editing",
          is_destructive: true,
        ) {
      return
    }

    await on.close()
  }

  <dialog.AlertDialog aria-label={title} on.close={leave()} ...>
    <form on.submit={on.save()}>
      <h2>{title}</h2>
      children()
      <footer>
        if not problem.is_empty() { <p class="danger" role="alert">{problem}</p> }
        <button type="button" on.click={on.close()}>"Cancel"</button>
        <button class="primary">{accept}</button>
      </footer>
    </form>
  </dialog.AlertDialog>
}
