// The state of the game, and everything that the player can do to it.
import widgets/dialog
import ./current { OpenHole }
import ./paint/camera { Camera }
import ./playback
import ./pull { Pull }
import ./rules/ball { Ball }
import ./rules/course { HoleNumber }
import ./rules/made { MadeHole }
import ./rules/piece { Spot }
import ./rules/placing { Refusal, refusal_at, spot_nearest }
import ./rules/play
import ./rules/profile { of_aim, of_shot }
import ./rules/shot { Aim, Shot }
import ./rules/vector { Vector }
import ./scores

// A replay shows each putt's line and forecast for this long before it's struck.
const pause_to_aim = 700ms

// A shot can be over at once, so a press this soon after a putt is taken for a double click.
const time_to_follow_through = 1s

pub var pull: Pull? = none

// The player is choosing where to put the ball, and this is why their last choice wouldn't do.
pub var is_placing = false
pub var refusal: Refusal? = none

pub live layout = current.attempt.layout
pub live kind = current.attempt.kind
pub live play = current.attempt.play
pub live aim = current.attempt.aim
pub live phase = current.attempt.phase
pub live latest = current.attempt.latest
pub live verdict = current.attempt.verdict
pub live card = current.shown_card
pub live can_putt = current.attempt.can_putt() and not current.is_replaying and not @is_placing
pub live has_just_putted = follow_through.running

// A replay counts nothing, so these are always the player's own.
pub live strokes = current.own.strokes()
pub live penalties = current.own.play.penalties
pub live moved_to = current.own.moved_to

pub live rolling_ball: Ball? = if @phase == :rolling and @latest is some(shot) {
  shot.path_by(playback.seconds_since_strike).last()
} else {
  none
}

pub live profile = if @phase != :aiming and @latest is some(shot) {
  of_shot(@play.hole, shot)
} else {
  of_aim(@play.hole, @play.lie, @aim)
}

// A ball that's rolling is on its way to a landing, and no pull is left over to strike it again.
tested claim if current.own.phase == :rolling { play_back.running and @pull is none }

// A replay is always on its way to an end, and the player's own ball is still meanwhile.
tested claim if current.is_replaying { replay.running and not play_back.running and @pull is none }

// A place is only being chosen for a ball that can be moved, and no pull is left over to strike it.
tested claim if @is_placing { @can_move_ball and @pull is none }

pub fn start_hole(number: HoleNumber) { go_to(:course(number)) }

pub fn go_to(wanted: OpenHole, ball_at: Spot? = none) {
  play_back.stop()
  replay.stop()
  follow_through.stop()
  current.start(wanted, ball_at)
  @pull = none
  @is_placing = false

  // Space would otherwise press the button that led here again, instead of putting.
  Window.focus("green")
}

task follow_other_tabs {
  restart on scores.card, current.made

  if current.is_overtaken { go_to(current.open_hole) }
}

pub action restart_hole() {
  skip if running

  // Letting go would otherwise cost a stroke that can't be taken back.
  cancel_pull()
  if @kind is not :round(_) or @play.is_holed {
    return go_to(current.open_hole, ball_at: @moved_to)
  }

  if @phase == :rolling or @play.lie == @play.hole.tee { return }

  is_sure = await dialog.confirm(
    "Put the ball back on the tee?",
    detail: "Your strokes and penalties on this hole still count.",
    accept: "Back to the tee",
  )
  if not is_sure { return }

  hole_number = current.number else return
  scores.return_to_tee(hole_number)
  start_hole(hole_number)
}

pub live can_move_ball = @kind is not :round(_)
  and not current.is_editing
  and not current.is_replaying
  and @phase != :rolling

pub fn start_placing() {
  if not @can_move_ball { return }
  cancel_pull()
  @is_placing = true
  @refusal = none

  // On a phone the button is below the green, which has been scrolled away to reach it.
  Window.scroll_into_view("course")
  Window.focus("green")
}

// A place that's refused leaves the player choosing.
pub fn move_ball(to: Vector) {
  claim never uses Storage.set

  if not @is_placing { return }
  spot = spot_nearest(to)
  @refusal = if spot is some(on_table) {
    refusal_at(@play.hole, on_table.place())
  } else {
    :off_fairway
  }

  if @refusal is none { go_to(current.open_hole, ball_at: spot) }
}

pub fn cancel_placing() {
  if not @is_placing { return }
  @is_placing = false
  Window.focus("green")
}

pub fn set_aim(aim: Aim) {
  if @can_putt { current.take_aim(aim) }
}

pub fn start_pull(pointer: Int, pixel: Vector, camera: Camera) {
  if not @can_putt or @pull is not none { return }
  @pull = Pull { pointer, from: pixel, to: pixel, camera, aim_before: @aim }
}

pub fn move_pull(pointer: Int, pixel: Vector) {
  if @pull is some(held) and held.pointer == pointer {
    moved = Pull { ..held, to: pixel }
    @pull = moved
    if moved.aim() is some(pulled) { set_aim(pulled) } else { put_aim_back(moved) }
  }
}

pub fn release_pull(pointer: Int) {
  if @pull is some(held) and held.pointer == pointer {
    if held.aim() is none { cancel_pull() } else { putt() }
  }
}

pub fn cancel_pull() {
  if @pull.take() is some(held) { put_aim_back(held) }
}

// A click changes no aim, and so leaves the last shot under review.
fn put_aim_back(pull: Pull) {
  if @aim != pull.aim_before { current.take_aim(pull.aim_before) }
}

// This is for Putt and Space. A pull can't be made twice by mistake, so it needn't wait.
pub fn press_putt() {
  if not @has_just_putted { putt() }
}

fn putt() {
  if current.is_replaying or @is_placing { return }
  shot = current.strike() else return
  @pull = none
  follow_through()
  play_back(shot)
}

action follow_through() {
  restart if running

  await sleep(time_to_follow_through)
}

action play_back(shot: Shot) {
  restart if running

  await roll_out(shot)
}

fn roll_out(shot: Shot) {
  await playback.roll(shot)
  current.land()
  await playback.play_ending(shot)
}

pub live can_show_par = current.made?.par is not none and current.own.phase != :rolling

pub fn show_par() {
  if not @can_show_par or current.is_replaying { return }
  if current.open_hole is :editing(id) { go_to(:playing(id)) }
  hole = current.made else return
  cancel_pull()
  cancel_placing()
  play_back.stop()
  replay(hole)
}

action replay(hole: MadeHole) {
  restart if running

  current.start_replay(hole)
  for par_putt in hole.par?.putts else [] {
    current.take_aim(par_putt)
    await sleep(pause_to_aim)
    await roll_out(current.strike() else panic("only a par's last putt drops"))
  }

  return_from_replay()
}

pub fn stop_replay() {
  replay.stop()
  if current.is_replaying { return_from_replay() }
}

fn return_from_replay() {
  current.end_replay()

  // The player's last shot is long over, wherever the replay's had got to.
  if @latest is some(shot) { playback.jump_past(shot) }
}
