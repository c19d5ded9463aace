import widgets/toasts

// Copies text and says how that went, as in "The notes are copied." There `name` is "notes", and
// `verb` is "are".
pub action copy_text(text: Text, name: Text, verb: Text) {
  skip if running

  if await Clipboard.write(text) {
    toasts.show("The {name} {verb} copied.", kind: :success)
  } else {
    toasts.show("This browser wouldn't copy the {name}.", kind: :error)
  }
}
