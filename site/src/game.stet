// The state of the game, and everything that the player can do to it.
import ./paint/camera { Camera }
import ./paint/endings { seconds_to_settle }
import ./pull { Pull }
import ./rules/ball { Ball }
import ./rules/course { HoleNumber, hole_count }
import ./rules/cues { cue_at }
import ./rules/play { Play }
import ./rules/profile { of_aim, of_shot }
import ./rules/shot { Aim, Shot, Strength, line_along }
import ./rules/vector { Vector }
import ./rules/verdict { Verdict, judge }
import ./scores
import ./sound

const strength_at_tee: Strength = 30

// This is gentle enough for any ground that can hold a ball.
const strength_after_a_putt: Strength = 15

// A shot stays under review until the player starts to aim the next.
pub type Phase = aiming | rolling | reviewing

// A player who comes back carries on at the first hole that has no score.
pub var number: HoleNumber = scores.card.next_after(hole_count) else 1
pub var play = Play(course.hole(@number))
pub var aim = aim_at_cup(@play, strength_at_tee)
pub var phase = Phase.aiming
pub var pull: Pull? = none

// The latest shot on this hole, and how much of it has been played back.
pub var latest: Shot? = none
pub var seconds_since_strike = 0.0
pub var verdict: Verdict? = none

pub live can_putt = @phase != :rolling and not @play.is_holed

// The putt that's rolling counts at once, but its penalty waits until the ball is seen to sink.
pub live strokes = @play.strokes() + if @phase == :rolling { 1 } else { 0 }

pub live rolling_ball: Ball? = if @phase == :rolling and @latest is some(shot) {
  shot.path_by(@seconds_since_strike).last()
} else {
  none
}

pub live profile = if @phase != :aiming and @latest is some(shot) {
  of_shot(@play.hole, shot)
} else {
  of_aim(@play.hole, @play.lie, @aim)
}

fn aim_at_cup(play: Play, strength: Strength) -> Aim {
  Aim { line: line_along(play.hole.cup - play.lie), strength }
}

pub fn start_hole(number: HoleNumber) {
  play_back.stop()
  @number = number
  @play = Play(course.hole(number))
  @aim = aim_at_cup(@play, strength_at_tee)
  @phase = :aiming
  @latest = none
  @verdict = none
  @pull = none

  // Space would otherwise press the button that led here again, instead of putting.
  Window.focus("green")
}

pub fn set_aim(aim: Aim) {
  if not @can_putt { return }
  @aim = aim
  @phase = :aiming
}

pub fn start_pull(pointer: Int, pixel: Vector, camera: Camera) {
  if not @can_putt or @pull is not none { return }
  @pull = Pull { pointer, from: pixel, to: pixel, camera, aim_before: @aim }
}

pub fn move_pull(pointer: Int, pixel: Vector) {
  if @pull is some(held) and held.pointer == pointer {
    moved = Pull { ..held, to: pixel }
    @pull = moved
    if moved.aim() is some(pulled) { set_aim(pulled) } else { @aim = moved.aim_before }
  }
}

pub fn release_pull(pointer: Int) {
  if @pull is some(held) and held.pointer == pointer {
    if held.aim() is none { cancel_pull() } else { putt() }
  }
}

pub fn cancel_pull() {
  if @pull.take() is some(held) { @aim = held.aim_before }
}

pub fn putt() {
  if not @can_putt { return }
  @pull = none
  var after = copy @play
  shot = after.putt(@aim)
  play_back(shot, after)
}

action play_back(shot: Shot, after: Play) {
  restart if running

  @latest = shot
  @verdict = none
  @phase = :rolling
  @seconds_since_strike = 0.0
  play_sounds(shot, 0, 1)
  await run_clock_to(shot.seconds(), shot)

  @play = after
  @phase = :reviewing
  @verdict = judge(after, @aim.line, shot)
  if after.is_holed { scores.record(@number, after.strokes()) }

  // After a sinking the aim is left alone, so that the player can adjust it and try again.
  if shot.ending == :at_rest { @aim = aim_at_cup(after, strength_after_a_putt) }
  await run_clock_to(shot.seconds() + seconds_to_settle, shot)
}

fn run_clock_to(seconds: F64, shot: Shot) {
  var last_frame = await Window.next_frame()
  while @seconds_since_strike < seconds {
    now = await Window.next_frame()
    ticks_heard = shot.path_by(@seconds_since_strike).size

    // A hidden tab gets no frames, so a long gap counts as a short one.
    @seconds_since_strike += min(now - last_frame, 250.0) / 1000.0
    last_frame = now
    play_sounds(shot, ticks_heard, shot.path_by(@seconds_since_strike).size)
  }
}

fn play_sounds(shot: Shot, from_tick: Int, to_tick: Int) {
  for tick in from_tick..to_tick {
    if cue_at(shot, tick) is some(cue) { sound.play(cue) }
  }
}
