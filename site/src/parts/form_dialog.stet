// The dialog around the form for a title or a change, and the question before either is saved.
import widgets/dialog
import ../library
import ../rules/subscription { Problem }
import ../rules/title { Title }
import ../rules/upshot
import ../wording

// `children` are the fields. A `problem` is shown until the clerk types again.
pub view FormDialog(heading: Str, edit problem: Problem?, on.save, on.close, children: view()) {
  // A stray click outside shouldn't throw away a long form.
  <dialog.AlertDialog aria-label={heading} on.close={on.close()}>
    <form on.submit={on.save()} on.input={@problem = none}>
      <h2>{heading}</h2>
      children()
      if @problem is some(refusal) { <p class="alert danger" role="alert">{refusal.message}</p> }
      <footer>
        <button type="button" class="ghost" on.click={on.close()}>"Cancel"</button>
        <button class="primary">"Save"</button>
      </footer>
    </form>
  </dialog.AlertDialog>
}

// Asks only if the `revised` title would add a claim or change the gaps.
pub fn confirm_upshot(revised: Title, question: Str, accept: Str, advice: Str? = none) -> Bool {
  warning = wording.warning(upshot.of(library.register, revised, library.today)) else return true
  detail = if advice is some(more) { "{warning} {more}" } else { warning }
  await dialog.confirm(question, detail, accept: accept)
}
