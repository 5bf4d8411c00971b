// Striking the player's ball, and seeing it land.
import ./activity
import ./current
import ./playback
import ./rules/shot { Shot }

// A shot can be over at once, so a press this soon after a putt is taken for a double click.
const time_to_follow_through = 1s

pub live can_putt = activity.allows_a_putt and current.own?.can_putt() == true
pub live has_just_putted = follow_through.running

// A ball that's rolling is on its way to a landing, and no pull is left over to strike it again.
tested claim if current.own?.phase == :rolling { play_back.running and activity.now is :idle }

// This is for Putt and Space. A pull can't be made twice by mistake, so it needn't wait.
pub fn press_putt() {
  if not @has_just_putted { putt() }
}

// Whether there's a ball to strike is left to the attempt. It asks the newest saved card, so even a
// putt that's refused makes this tab catch up with the others.
pub fn putt() {
  if not activity.allows_a_putt { return }
  shot = current.strike() else return
  activity.advance(:idle)
  follow_through()
  play_back(shot)
}

action follow_through() {
  restart if running

  await sleep(time_to_follow_through)
}

pub action play_back(shot: Shot) {
  restart if running

  await playback.roll(shot)
  current.land()
  await playback.play_ending(shot)
}

// This is for a try that's being left.
pub fn stop() {
  play_back.stop()
  follow_through.stop()
}
