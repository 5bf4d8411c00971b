// The hole that's being played. Only a var's own file can change it, so these functions are all
// that a handler can do to it. None of them may wait, or put back an earlier copy.
import ./bookmark
import ./rules/attempt { Attempt }
import ./rules/card { Card }
import ./rules/course { HoleNumber }
import ./rules/shot { Aim, Shot }
import ./scores

pub var attempt = first_attempt()

var card_before_putt = Card()

// The card to show. The saved one would give away how a rolling putt ends.
pub live shown_card = if @attempt.phase == :rolling and not @attempt.is_practice {
  @card_before_putt
} else {
  scores.card
}

fn first_attempt() -> Attempt {
  Attempt(scores.card.hole_to_open(bookmark.number), scores.card)
}

task keep_bookmark {
  restart on @attempt.number

  bookmark.move_to(@attempt.number)
}

pub fn start(number: HoleNumber) { @attempt = Attempt(number, scores.card) }
pub fn take_aim() { @attempt.take_aim() }

pub fn strike(aim: Aim) -> Shot? {
  @card_before_putt = @shown_card
  (struck, shot) = scores.strike(@attempt, aim)
  @attempt = struck
  shot
}

pub fn land() {
  if @attempt.land() is some(score) { scores.record_practice(score) }
}
