// Going from one hole or try to another, as the player, another tab or the page's address asks.
import widgets/dialog
import widgets/toasts
import ./activity
import ./address
import ./current { OpenHole }
import ./dialogs
import ./putting
import ./rules/course { HoleNumber }
import ./rules/piece { Spot }
import ./scores

pub fn start_hole(number: HoleNumber) { go_to(:course(number)) }

pub fn go_to(wanted: OpenHole, ball_at: Spot? = none) {
  activity.call_off()
  putting.stop()
  current.start(wanted, ball_at)

  // Space would otherwise press the button that led here again, instead of putting.
  Window.focus("green")
}

task follow_other_tabs {
  restart on scores.card, current.made

  if current.is_overtaken { go_to(current.open_hole) }
}

// A link can also be pasted into a page that's already open, or be left by going Back.
task follow_link {
  restart on address.code

  if address.code is none {
    if current.open_hole is :visiting(_) { go_to(current.bookmarked_hole()) }
  } else if current.linked is some(hole) {
    dialogs.close()
    if current.open_hole != :visiting(hole) { go_to(:visiting(hole)) }
  } else {
    toasts.show("That link isn't a playable hole", kind: :error, duration: 0s)
    address.drop_link(can_go_back: false)
    go_to(current.hole_on_the_course())
  }
}

pub action restart_hole() {
  skip if running

  // Letting go would otherwise cost a stroke that can't be taken back.
  activity.call_off()
  attempt = current.own else return
  if attempt.kind is not :round(_) or attempt.play.is_holed {
    return go_to(current.open_hole, ball_at: attempt.moved_to)
  }

  if attempt.phase == :rolling or attempt.play.lie == attempt.play.hole.tee { return }

  is_sure = await dialog.confirm(
    "Put the ball back on the tee?",
    detail: "Your strokes and penalties on this hole still count.",
    accept: "Back to the tee",
  )
  if not is_sure { return }

  hole_number = current.number else return
  scores.return_to_tee(hole_number)
  start_hole(hole_number)
}
