// Plays a shot back at its real speed. It was worked out as it was struck, so nothing here can
// change how it ends.
import ./paint/endings { seconds_to_settle }
import ./rules/ball { ticks_a_second }
import ./rules/cues { cue_at }
import ./rules/shot { Shot }
import ./sound

// How much of the shot that's on show has been played back.
pub var seconds_since_strike = 0.0

// Waits while the ball rolls.
pub fn roll(shot: Shot) {
  @seconds_since_strike = 0.0
  play_sounds(shot, 0, 1)
  (from, to) = part_to_skip(shot)
  await run_clock_to(shot.seconds(), gap => {
    if from <= @seconds_since_strike < to { @seconds_since_strike = to }
    advance(shot, gap)
  })
}

// Waits for the splash or the sprinkles that follow.
pub fn play_ending(shot: Shot) {
  await run_clock_to(all_over(shot), gap => advance(shot, gap))
}

pub fn jump_past(shot: Shot) { @seconds_since_strike = all_over(shot) }

fn all_over(shot: Shot) -> F64 { shot.seconds() + seconds_to_settle }

// Nobody waits for a ball that has settled. The last tick is always played, so that it's heard.
fn part_to_skip(shot: Shot) -> (F64, F64) {
  (F64(shot.ticks_to_watch()) / F64(ticks_a_second), F64(shot.path.size - 2) / F64(ticks_a_second))
}

// `on_frame` is given the seconds since the last frame, and has to move the clock on.
fn run_clock_to(seconds: F64, on_frame: fn(F64)) {
  var last_frame = await Window.next_frame()
  while @seconds_since_strike < seconds {
    now = await Window.next_frame()

    // A hidden tab gets no frames, so a long gap counts as a short one.
    on_frame(min(now - last_frame, 250.0) / 1000.0)
    last_frame = now
  }
}

fn advance(shot: Shot, seconds: F64) {
  ticks_heard = shot.path_by(@seconds_since_strike).size
  @seconds_since_strike += seconds
  play_sounds(shot, ticks_heard, shot.path_by(@seconds_since_strike).size)
}

fn play_sounds(shot: Shot, from_tick: Int, to_tick: Int) {
  for tick in from_tick..to_tick {
    if cue_at(shot, tick) is some(cue) { sound.play(cue) }
  }
}
