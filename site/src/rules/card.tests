import ./attempt { scored }

fn give(edit card: Card, number: HoleNumber, strokes: Strokes) { card.round[number] = strokes }

test "practice leaves the round alone, and only a better score changes the best" {
  var card = Card()
  give(edit card, 2, 3)
  for (strokes, best) in [(3, 3), (5, 3), (2, 2)] {
    card.record_practice(scored(2, strokes))
    expect card.round.get(2) == 3 and card.bests.get(2) == best
  }
}

test "the summary counts the par of just the holes that were played" {
  var card = Card()
  expect card.summary() == "No holes played yet."
  give(edit card, 1, 1)
  expect card.summary() == "1 stroke on 1 hole, 1 under par."
  give(edit card, 9, 5)
  expect card.summary() == "6 strokes on 2 holes, level par."
  give(edit card, 2, 6)
  expect card.summary() == "12 strokes on 3 holes, 3 over par."
}

test "the next hole skips those with a score, and goes back for any that were missed" {
  var card = Card()
  for number in [1, 3, 4, 6, 7, 8, 9] { give(edit card, number, 2) }
  expect card.next_after(2) == 5 and card.next_after(5) == 2 and card.next_after(9) == 2
  give(edit card, 2, 2)
  expect not card.is_complete()
  give(edit card, 5, 2)
  expect card.next_after(5) is none and card.is_complete()
}
