// What the page shows of the try. That's the player's own, except during Show me.
import ./activity
import ./current
import ./playback
import ./rules/ball { Ball }
import ./rules/profile { of_aim, of_shot }

live attempt = if activity.now is :watching(shown) { shown } else { current.own }

pub live layout = @attempt.layout
pub live kind = @attempt.kind
pub live play = @attempt.play
pub live aim = @attempt.aim
pub live phase = @attempt.phase
pub live latest = @attempt.latest
pub live verdict = @attempt.verdict

pub live rolling_ball: Ball? = if @phase == :rolling and @latest is some(shot) {
  shot.path_by(playback.seconds_since_strike).last()
} else {
  none
}

pub live profile = if @phase != :aiming and @latest is some(shot) {
  of_shot(@play.hole, shot)
} else {
  of_aim(@play.hole, @play.lie, @aim)
}

// A replay counts nothing, so these are always the player's own.
pub live strokes = current.own.strokes()
pub live penalties = current.own.play.penalties
pub live moved_to = current.own.moved_to
