import ./card { saved_card }
import ./course { hole_count }
import ./layout { blank }
import ./piece { last_x, last_y }
import ./sketches { spot }
import ./vector { at }

const into_the_pool = Aim { line: 0, strength: 20 }
const aside = Aim { line: 90, strength: 14 }
const into_the_cup = Aim { line: -3, strength: 39 }

// The card's tests need scores that nobody has played for.
pub fn scored(number: HoleNumber, strokes: Strokes) -> Score { Score { number, strokes } }

pub fn aim_and_strike(edit attempt: Attempt, aim: Aim, edit card: Card) -> Shot? {
  attempt.take_aim(aim)
  attempt.strike(edit card)
}

test "the aim begins on the cup, stays after a sinking, and goes back to the cup after a stop" {
  var card = Card(), attempt = Attempt(1, card)
  expect attempt.aim == Aim { line: -3, strength: 30 }
  for (aim, next) in [(into_the_pool, into_the_pool), (aside, Aim { line: -11, strength: 15 })] {
    _ = aim_and_strike(edit attempt, aim, edit card)
    _ = attempt.land()
    expect attempt.aim == next
  }
}

test "a penalty waits for the landing, and is counted once however often the ball lands" {
  var card = Card(), attempt = Attempt(1, card)
  expect aim_and_strike(edit attempt, into_the_pool, edit card)?.ending == :sunk
  expect attempt.strokes() == 1 and attempt.play.penalties == 0 and attempt.verdict is none
  for _ in 0..2 {
    expect attempt.land() is none
    expect attempt.strokes() == 2
      and attempt.play.penalties == 1
      and attempt.play.lie == at(1.4, 2.5)
  }

  expect attempt.verdict?.title == "Too timid"
}

test "a rolling ball can't be aimed or struck again" {
  var card = Card(), attempt = Attempt(1, card)
  _ = aim_and_strike(edit attempt, aside, edit card)
  expect aim_and_strike(edit attempt, into_the_cup, edit card) is none and attempt.phase == :rolling
  expect attempt.aim == aside and attempt.play.lie == at(1.4, 2.5)
  expect attempt.land() is none and attempt.strokes() == 1
  expect attempt.play.lie.distance_to(at(1.4, 3.48)) < 0.01
}

test "a holed ball gives its score once, with its penalties, and can't be played on" {
  var card = Card(), attempt = Attempt(1, card)
  _ = aim_and_strike(edit attempt, into_the_pool, edit card)
  _ = attempt.land()
  _ = aim_and_strike(edit attempt, into_the_cup, edit card)
  expect card.round.get(1) == 3 and attempt.land() is none
  expect aim_and_strike(edit attempt, aside, edit card) is none and attempt.land() is none
  expect attempt.strokes() == 3 and attempt.phase == :reviewing
  expect card.round.get(1) == 3 and card.half_played.is_empty()

  // The next try is practice, whose score waits for the landing.
  attempt = Attempt(1, card)
  _ = aim_and_strike(edit attempt, into_the_cup, edit card)
  expect card.bests.get(1) == 3 and attempt.land() == Score { number: 1, strokes: 1 }
  expect attempt.land() is none
}

test "an attempt that another has overtaken can't be played on" {
  var card = Card(), one = Attempt(1, card), other = Attempt(1, card)
  _ = aim_and_strike(edit one, each(into_the_pool, aside, into_the_cup), edit card)
  counted = copy card
  expect aim_and_strike(edit other, into_the_cup, edit card) is none and card == counted
}

test "a made hole keeps its putts, and has no score for the card" {
  var card = Card(), attempt = Attempt.at_made(MadeHole("Mine", blank))
  putts = [Aim { line: 0, strength: 30 }, Aim { line: 0, strength: 27 }]
  _ = aim_and_strike(edit attempt, putts[0], edit card)
  expect attempt.land() is none
  attempt.take_aim(putts[1])
  _ = attempt.strike_off_the_card()
  expect attempt.land() is none and attempt.aims == putts and card == Card()
  expect attempt.verdict?.title == "Holed!" and attempt.verdict?.detail == "Holed in 2 strokes."
}

test "a hole of the course can't be played off the card" {
  var attempt = Attempt(1, Card())
  expect attempt.strike_off_the_card() is none and attempt.strokes() == 0
}

// A card with a score of 3 for the first hole, so that playing it again is practice.
fn card_with_a_score() -> Card {
  Card.from_saved(saved_card(round: [(1, 3)], bests: [(1, 3)])) else panic("it's a sound card")
}

test "the ball can't be moved on a hole of the round, or to a place that can't be a lie" {
  expect Attempt(1, Card()).moved(spot(7.0, 2.1)) is none
  practice = Attempt(1, card_with_a_score())
  expect practice.moved(spot(7.0, 2.1)) is not none
  expect practice.moved(each(spot(4.5, 2.5), spot(8.5, 2.1), spot(0.1, 0.1))) is none
}

test "a moved ball begins a fresh try, whose drop is no score, even from the tee" {
  var card = card_with_a_score(), before = Attempt(1, card)
  _ = aim_and_strike(edit before, into_the_pool, edit card)
  _ = before.land()
  (to, aim) = each((spot(7.0, 2.1), Aim { line: 0, strength: 20 }), (spot(1.4, 2.5), into_the_cup))
  var attempt = before.moved(to) else panic("it's on turf")
  expect attempt.strokes() == 0 and attempt.verdict is none and attempt.aims.is_empty()
  expect aim_and_strike(edit attempt, aim, edit card)?.ending == :holed and attempt.land() is none
  expect card == card_with_a_score() and not attempt.is_holed_from_tee()
  expect attempt.verdict?.title == "Holed!"
  expect attempt.verdict?.detail == "Holed in 1 stroke, from where you put the ball."
}

test "on any of the nine, every place is either refused or takes the ball" {
  set_time_limit(120s)
  attempt = Attempt.at_made(MadeHole("Copy", course.layout(each(1..=hole_count))))
  var taken = 0
  for x in 0..=last_x {
    for y in 0..=last_y {
      moved = attempt.moved(Spot { x, y }) else continue
      expect moved.play.lie == at(F64(x) / 20.0, F64(y) / 20.0)
      taken += 1
    }
  }

  // That's 10 m² of the table's 50.
  expect taken > 4000
}
