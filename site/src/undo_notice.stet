// The notice that offers Undo. Only the latest change has one, so that a run of changes doesn't
// bury the results.
part of desk

// What the notice would undo. This is none just when there's no such notice.
var offered: Undo? = none

action offer_undo(notice: Text, undo: Undo) {
  restart if running

  @offered = undo
  (text, kind) = with_warning(notice)
  is_pressed = await toasts.show_with_button(text, "Undo", kind: kind)

  // She may have pinned some of an unpinning's pins again meanwhile.
  left = @offered.take() else panic("withdrawing the offer stops this action")
  if not is_pressed { return }
  for change in left.changes() { save(change) }

  // The link comes from the argument, which app.stet's claims can trace to the strike. They can't
  // trace a var across a wait.
  if undo is :strike(link) { undo_strike(link) }
}

// This has a name of its own, so that a claim can tell Undo from the Restore button.
fn undo_strike(link: Link) { restore(link) }

fn withdraw_undo() {
  offer_undo.stop()
  @offered = none
}

fn removal_on_offer() -> Removal? {
  if @offered is some(:removal(removal)) { removal } else { none }
}

// Pins afresh, or as it was if the notice would put this pin back.
fn pin_or_put_back(chosen: Pin, lead: Str) {
  save(:shortlist(pinning(chosen, lead, Clock.now().ms(), edit @offered)))
  if @offered is none { withdraw_undo() }
}
