// Going from one hole or try to another.
import widgets/dialog
import ./activity
import ./current { OpenHole }
import ./putting
import ./rules/course { HoleNumber }
import ./rules/piece { Spot }
import ./scores

pub fn start_hole(number: HoleNumber) { go_to(:course(number)) }

pub fn go_to(wanted: OpenHole, ball_at: Spot? = none) {
  activity.call_off()
  putting.stop()
  current.start(wanted, ball_at)

  // Space would otherwise press the button that led here again, instead of putting.
  Window.focus("green")
}

task follow_other_tabs {
  restart on scores.card, current.made

  if current.is_overtaken { go_to(current.open_hole) }
}

pub action restart_hole() {
  skip if running

  // Letting go would otherwise cost a stroke that can't be taken back.
  activity.call_off()
  if current.own.kind is not :round(_) or current.own.play.is_holed {
    return go_to(current.open_hole, ball_at: current.own.moved_to)
  }

  if current.own.phase == :rolling or current.own.play.lie == current.own.play.hole.tee { return }

  is_sure = await dialog.confirm(
    "Put the ball back on the tee?",
    detail: "Your strokes and penalties on this hole still count.",
    accept: "Back to the tee",
  )
  if not is_sure { return }

  hole_number = current.number else return
  scores.return_to_tee(hole_number)
  start_hole(hole_number)
}
