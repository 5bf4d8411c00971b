// The hole that's being played. Only a var's own file can change it, so these functions are all
// that a handler can do to it. None of them may wait, or put back an earlier copy.
import ./rules/attempt { Attempt }
import ./rules/course { HoleNumber, hole_count }
import ./rules/shot { Aim, Shot }
import ./scores

pub var attempt = first_attempt()

// A player who comes back carries on at the first hole that has no score.
fn first_attempt() -> Attempt {
  Attempt(scores.card.next_after(hole_count) else 1, scores.card)
}

pub fn start(number: HoleNumber) { @attempt = Attempt(number, scores.card) }
pub fn take_aim() { @attempt.take_aim() }
pub fn strike(aim: Aim) -> Shot? { @attempt.strike(aim) }

pub fn land() {
  if @attempt.land() is some(score) { scores.record(score) }
}
