// "Show me", which plays the putts of a made hole's par. They have an attempt of their own, so the
// player's is left just as it was.
import ./activity
import ./current
import ./game
import ./playback
import ./putting
import ./rules/attempt { Attempt }
import ./rules/made { MadeHole }

// Each putt's line and forecast are shown for this long before it's struck.
const pause_to_aim = 700ms

pub live can_start = current.made?.par is not none and current.own?.phase != :rolling

// A replay is always on its way to an end, and the player's own ball is still meanwhile.
tested claim if activity.is_watching { play_putts.running and not putting.play_back.running }

pub fn start() {
  if not @can_start or activity.is_watching { return }
  if current.open_hole is :editing(id) { game.go_to(:playing(id)) }
  hole = current.made else return
  putting.play_back.stop()
  play_putts(hole)
}

action play_putts(hole: MadeHole) {
  restart if running

  var attempt = Attempt.at_made(hole)
  activity.begin(:watching(copy attempt))
  for aim in hole.par?.putts else [] {
    attempt.take_aim(aim)
    show(attempt)
    await sleep(pause_to_aim)

    shot = attempt.strike_off_the_card() else panic("only a par's last putt drops")
    show(attempt)
    await playback.roll(shot)

    _ = attempt.land()
    show(attempt)
    await playback.play_ending(shot)
  }

  activity.call_off()
}

fn show(attempt: Attempt) { activity.advance(:watching(attempt)) }

// This is for `activity.call_off`.
pub fn stop() {
  play_putts.stop()

  // The player's last shot is long over, wherever the replay's had got to.
  if current.own?.latest is some(shot) { playback.jump_past(shot) }
}
