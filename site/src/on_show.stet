// The try that the page shows, which is the player's own except during Show me. The editor has no
// try, so there all of these are none.
import ./activity
import ./current
import ./playback
import ./rules/attempt { Attempt }
import ./rules/ball { Ball }
import ./rules/profile { Profile, of_aim, of_shot }

pub live attempt: Attempt? = if activity.now is :watching(shown) { shown } else { current.own }

// These are kept apart so that the profile, which is costly, only follows what it needs.
live play = @attempt?.play
live aim = @attempt?.aim
live latest = @attempt?.latest

pub live phase = @attempt?.phase
pub live verdict = @attempt?.verdict

pub live rolling_ball: Ball? = if @phase == :rolling and @latest is some(shot) {
  shot.path_by(playback.seconds_since_strike).last()
} else {
  none
}

pub live profile: Profile? = match (@play, @latest, @aim) {
  (some(play), some(shot), _) if @phase != :aiming => of_shot(play.hole, shot)
  (some(play), _, some(aim)) => of_aim(play.hole, play.lie, aim)
  else => none
}
