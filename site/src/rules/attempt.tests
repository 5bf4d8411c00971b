import ./layout { blank }
import ./vector { at }

const into_the_pool = Aim { line: 0, strength: 20 }
const aside = Aim { line: 90, strength: 14 }
const into_the_cup = Aim { line: -3, strength: 39 }

// The card's tests need scores that nobody has played for.
pub fn scored(number: HoleNumber, strokes: Strokes) -> Score { Score { number, strokes } }

test "a penalty waits for the landing, and is counted once however often the ball lands" {
  var card = Card(), attempt = Attempt(1, card)
  expect attempt.strike(into_the_pool, edit card)?.ending == :sunk
  expect attempt.strokes() == 1 and attempt.play.penalties == 0 and attempt.verdict is none
  for _ in 0..2 {
    expect attempt.land() is none
    expect attempt.strokes() == 2
      and attempt.play.penalties == 1
      and attempt.play.lie == at(1.4, 2.5)
  }

  expect attempt.verdict?.title == "Too timid"
}

test "a rolling ball can't be aimed or struck again" {
  var card = Card(), attempt = Attempt(1, card)
  _ = attempt.strike(aside, edit card)
  attempt.take_aim()
  expect attempt.strike(into_the_cup, edit card) is none and attempt.phase == :rolling
  expect attempt.play.lie == at(1.4, 2.5)
  expect attempt.land() is none and attempt.strokes() == 1
  expect attempt.play.lie.distance_to(at(1.4, 3.48)) < 0.01
}

test "a holed ball gives its score once, with its penalties, and can't be played on" {
  var card = Card(), attempt = Attempt(1, card)
  _ = attempt.strike(into_the_pool, edit card)
  _ = attempt.land()
  _ = attempt.strike(into_the_cup, edit card)
  expect card.round.get(1) == 3 and attempt.land() is none
  attempt.take_aim()
  expect attempt.strike(aside, edit card) is none and attempt.land() is none
  expect attempt.strokes() == 3 and attempt.phase == :reviewing
  expect card.round.get(1) == 3 and card.half_played.is_empty()

  // The next try is practice, whose score waits for the landing.
  attempt = Attempt(1, card)
  _ = attempt.strike(into_the_cup, edit card)
  expect card.bests.get(1) == 3 and attempt.land() == Score { number: 1, strokes: 1 }
  expect attempt.land() is none
}

test "an attempt that another has overtaken can't be played on" {
  var card = Card(), one = Attempt(1, card), other = Attempt(1, card)
  _ = one.strike(each(into_the_pool, aside, into_the_cup), edit card)
  counted = copy card
  expect other.strike(into_the_cup, edit card) is none and card == counted
}

test "a made hole keeps its putts, and has no score for the card" {
  var card = Card(), attempt = Attempt.at_made(MadeHole("Mine", blank))
  putts = [Aim { line: 0, strength: 30 }, Aim { line: 0, strength: 27 }]
  _ = attempt.strike(putts[0], edit card)
  expect attempt.land() is none
  _ = attempt.strike_off_the_card(putts[1])
  expect attempt.land() is none and attempt.aims == putts and card == Card()
  expect attempt.verdict?.title == "Holed!" and attempt.verdict?.detail == "Holed in 2 strokes."
}

test "a hole of the course can't be played off the card" {
  var attempt = Attempt(1, Card())
  expect attempt.strike_off_the_card(into_the_cup) is none and attempt.strokes() == 0
}
