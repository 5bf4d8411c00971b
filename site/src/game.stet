// The state of the game, and everything that the player can do to it.
import widgets/dialog
import ./activity
import ./current { OpenHole }
import ./paint/camera { Camera }
import ./playback
import ./pull { Pull }
import ./rules/ball { Ball }
import ./rules/course { HoleNumber }
import ./rules/piece { Spot }
import ./rules/placing { refusal_at, spot_nearest }
import ./rules/play
import ./rules/profile { of_aim, of_shot }
import ./rules/shot { Aim, Shot }
import ./rules/vector { Vector }
import ./scores

// A shot can be over at once, so a press this soon after a putt is taken for a double click.
const time_to_follow_through = 1s

live attempt = if activity.now is :watching(replay) { replay } else { current.own }

pub live layout = @attempt.layout
pub live kind = @attempt.kind
pub live play = @attempt.play
pub live aim = @attempt.aim
pub live phase = @attempt.phase
pub live latest = @attempt.latest
pub live verdict = @attempt.verdict
pub live card = current.shown_card
pub live can_putt = activity.allows_a_putt and current.own.can_putt()
pub live has_just_putted = follow_through.running

// A replay counts nothing, so these are always the player's own.
pub live strokes = current.own.strokes()
pub live penalties = current.own.play.penalties
pub live moved_to = current.own.moved_to

pub live rolling_ball: Ball? = if @phase == :rolling and @latest is some(shot) {
  shot.path_by(playback.seconds_since_strike).last()
} else {
  none
}

pub live profile = if @phase != :aiming and @latest is some(shot) {
  of_shot(@play.hole, shot)
} else {
  of_aim(@play.hole, @play.lie, @aim)
}

// A ball that's rolling is on its way to a landing, and no pull is left over to strike it again.
tested claim if current.own.phase == :rolling { play_back.running and activity.now is :idle }

// A place is only being chosen for a ball that can be moved.
tested claim if activity.is_placing { @can_move_ball }

pub fn start_hole(number: HoleNumber) { go_to(:course(number)) }

pub fn go_to(wanted: OpenHole, ball_at: Spot? = none) {
  activity.call_off()
  play_back.stop()
  follow_through.stop()
  current.start(wanted, ball_at)

  // Space would otherwise press the button that led here again, instead of putting.
  Window.focus("green")
}

task follow_other_tabs {
  restart on scores.card, current.made

  if current.is_overtaken { go_to(current.open_hole) }
}

pub action restart_hole() {
  skip if running

  // Letting go would otherwise cost a stroke that can't be taken back.
  activity.call_off()
  if @kind is not :round(_) or @play.is_holed {
    return go_to(current.open_hole, ball_at: @moved_to)
  }

  if @phase == :rolling or @play.lie == @play.hole.tee { return }

  is_sure = await dialog.confirm(
    "Put the ball back on the tee?",
    detail: "Your strokes and penalties on this hole still count.",
    accept: "Back to the tee",
  )
  if not is_sure { return }

  hole_number = current.number else return
  scores.return_to_tee(hole_number)
  start_hole(hole_number)
}

pub live can_move_ball = @kind is not :round(_)
  and not current.is_editing
  and not activity.is_watching
  and @phase != :rolling

pub fn start_placing() {
  if not @can_move_ball { return }

  // On a phone the button is below the green, which has been scrolled away to reach it.
  Window.scroll_into_view("course")
  activity.begin(:placing(none))
  Window.focus("green")
}

// A place that's refused leaves the player choosing.
pub fn move_ball(to: Vector) {
  claim never uses Storage.set

  if not activity.is_placing { return }
  spot = spot_nearest(to) else return activity.advance(:placing(:off_fairway))
  if refusal_at(@play.hole, spot.place()) is some(refusal) {
    activity.advance(:placing(refusal))
  } else {
    go_to(current.open_hole, ball_at: spot)
  }
}

pub fn set_aim(aim: Aim) {
  if @can_putt { current.take_aim(aim) }
}

pub fn start_pull(pointer: Int, pixel: Vector, camera: Camera) {
  if not @can_putt or activity.now is :pulling(_) { return }
  activity.begin(:pulling(Pull { pointer, from: pixel, to: pixel, camera, aim_before: @aim }))
}

pub fn move_pull(pointer: Int, pixel: Vector) {
  if activity.now is :pulling(held) and held.pointer == pointer {
    moved = Pull { ..held, to: pixel }
    activity.advance(:pulling(moved))
    if moved.aim() is some(aim) { set_aim(aim) } else { current.put_aim_back(moved.aim_before) }
  }
}

pub fn release_pull(pointer: Int) {
  if activity.now is :pulling(held) and held.pointer == pointer {
    if held.aim() is none { activity.call_off() } else { putt() }
  }
}

// This is for Putt and Space. A pull can't be made twice by mistake, so it needn't wait.
pub fn press_putt() {
  if not @has_just_putted { putt() }
}

// Whether there's a ball to strike is left to the attempt. It asks the newest saved card, so even a
// putt that's refused makes this tab catch up with the others.
fn putt() {
  if not activity.allows_a_putt { return }
  shot = current.strike() else return
  activity.advance(:idle)
  follow_through()
  play_back(shot)
}

action follow_through() {
  restart if running

  await sleep(time_to_follow_through)
}

pub action play_back(shot: Shot) {
  restart if running

  await playback.roll(shot)
  current.land()
  await playback.play_ending(shot)
}
