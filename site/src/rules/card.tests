import ./attempt { scored }

test "a later score leaves the round's alone, and only a better one changes the best" {
  var card = Card()
  card.record(scored(2, 3))
  card.record(scored(2, 5))
  expect card.round.get(2) == 3 and card.bests.get(2) == 3
  card.record(scored(2, 2))
  expect card.round.get(2) == 3 and card.bests.get(2) == 2
}

test "the summary counts the par of just the holes that were played" {
  var card = Card()
  expect card.summary() == "No holes played yet."
  card.record(scored(1, 1))
  expect card.summary() == "1 stroke on 1 hole, 1 under par."
  card.record(scored(9, 5))
  expect card.summary() == "6 strokes on 2 holes, level par."
  card.record(scored(2, 6))
  expect card.summary() == "12 strokes on 3 holes, 3 over par."
}

test "the next hole skips those with a score, and goes back for any that were missed" {
  var card = Card()
  for number in [1, 3, 4, 6, 7, 8, 9] { card.record(scored(number, 2)) }
  expect card.next_after(2) == 5 and card.next_after(5) == 2 and card.next_after(9) == 2
  card.record(scored(2, 2))
  expect not card.is_complete()
  card.record(scored(5, 2))
  expect card.next_after(5) is none and card.is_complete()
}
