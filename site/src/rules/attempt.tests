import ./vector { at }

const into_the_pool = Aim { line: 0, strength: 20 }
const aside = Aim { line: 90, strength: 14 }
const into_the_cup = Aim { line: -3, strength: 39 }

// The card's tests need scores that nobody has played for.
pub fn scored(number: HoleNumber, strokes: Strokes) -> Score { Score { number, strokes } }

test "a penalty waits for the landing, and is counted once however often the ball lands" {
  var attempt = Attempt(1, Card())
  expect attempt.strike(into_the_pool)?.ending == :sunk
  expect attempt.strokes() == 1 and attempt.play.penalties == 0 and attempt.verdict is none
  for _ in 0..2 {
    expect attempt.land() is none
    expect attempt.strokes() == 2
      and attempt.play.penalties == 1
      and attempt.play.lie == at(1.4, 2.5)
  }

  expect attempt.verdict?.title == "Too timid"
}

test "a rolling ball can't be aimed or struck again" {
  var attempt = Attempt(1, Card())
  _ = attempt.strike(aside)
  attempt.take_aim()
  expect attempt.strike(into_the_cup) is none and attempt.phase == :rolling
  expect attempt.play.lie == at(1.4, 2.5)
  expect attempt.land() is none and attempt.strokes() == 1
  expect attempt.play.lie.distance_to(at(1.4, 3.48)) < 0.01
}

test "a holed ball gives its score once, with its penalties, and can't be played on" {
  var attempt = Attempt(1, Card())
  _ = attempt.strike(into_the_pool)
  _ = attempt.land()
  _ = attempt.strike(into_the_cup)
  expect attempt.land() == Score { number: 1, strokes: 3 }
  attempt.take_aim()
  expect attempt.strike(aside) is none and attempt.land() is none
  expect attempt.strokes() == 3 and attempt.phase == :reviewing
}
