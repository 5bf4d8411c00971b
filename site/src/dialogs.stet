// Which of the game's dialogs is open.
import ./activity
import ./current

pub type Dialog = scorecard | my_holes | help

// A player who comes back to a complete round is shown it, and can start the next from there.
pub var open: Dialog? = if current.shown_card.is_complete() and current.number is not none {
  :scorecard
} else {
  none
}

pub fn show(dialog: Dialog) {
  activity.drop_pointer()
  @open = dialog
}

pub fn close() { @open = none }
