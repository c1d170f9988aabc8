import widgets/toasts

// `what` names the text in the notice that follows.
pub action copy_text(text: Text, what: Text) {
  skip if running

  if await Clipboard.write(text) {
    toasts.show("The {what} was copied.", kind: :success)
  } else {
    toasts.show(
      "This browser wouldn't copy the {what}. Select it, and copy it by hand.",
      kind: :error,
    )
  }
}
