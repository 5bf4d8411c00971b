import ./attempt { Attempt, aim_and_strike, scored }
import ./shot { Aim }

// A sound card as the browser keeps it. It's spelled out here, and not by the card's own encoder,
// so that the tests would notice if old saves stopped opening. Like those, it can lack a part.
pub fn saved_card(
  round: List<(HoleNumber, Strokes)> = [],
  bests: List<(HoleNumber, Strokes)> = [],
  half_played: List<(HoleNumber, Progress)> = [],
) -> Text {
  parts = [
    ("round", round.map(((number, strokes)) => "[{number}, {strokes}]")),
    ("bests", bests.map(((number, strokes)) => "[{number}, {strokes}]")),
    ("half_played", half_played.map(((number, it)) => "[{number}, {saved_progress(it)}]")),
  ]
  written = parts
    .filter(((_, holes)) => not holes.is_empty())
    .map(((name, holes)) => "\"{name}\": [{holes.join(", ")}]")
  "\{{written.join(", ")}}"
}

fn saved_progress(it: Progress) -> Text {
  "\{\"x\": {it.x}, \"y\": {it.y}, \"putts\": {it.putts}, \"penalties\": {it.penalties}}"
}

pub const complete_round = saved_card(round: List.filled_by(hole_count, i => (i + 1, 3)))

pub fn one_putt_to(x: F64, y: F64) -> Progress { Progress { x, y, putts: 1, penalties: 0 } }

fn give(edit card: Card, number: HoleNumber, strokes: Strokes) { card.round[number] = strokes }

test "practice leaves the round alone, and only a better score changes the best" {
  var card = Card()
  give(edit card, 2, 3)
  for (strokes, best) in [(3, 3), (5, 3), (2, 2)] {
    card.record_practice(scored(2, strokes))
    expect card.round.get(2) == 3 and card.bests.get(2) == best
  }
}

test "the summary counts the par of just the holes that were played" {
  var card = Card()
  expect card.summary() == "No holes played yet."
  give(edit card, 1, 1)
  expect card.summary() == "1 stroke on 1 hole, 1 under par."
  give(edit card, 9, 5)
  expect card.summary() == "6 strokes on 2 holes, level par."
  give(edit card, 2, 6)
  expect card.summary() == "12 strokes on 3 holes, 3 over par."
}

test "the next hole skips those with a score, and goes back for any that were missed" {
  var card = Card()
  for number in [1, 3, 4, 6, 7, 8, 9] { give(edit card, number, 2) }
  expect card.next_after(2) == 5 and card.next_after(5) == 2 and card.next_after(9) == 2
  give(edit card, 2, 2)
  expect not card.is_complete()
  give(edit card, 5, 2)
  expect card.next_after(5) is none and card.is_complete()
}

type Putts = List<(HoleNumber, Aim)> where it.size <= 8

test "a card reads back as it was saved, whatever has been played" (putts: Putts) {
  var card = Card()
  for (number, aim) in putts {
    var attempt = Attempt(number, card)
    _ = aim_and_strike(edit attempt, aim, edit card)
    expect Card.from_saved(json.encode(card)) == card
  }
}

test "a half-played hole that's damaged starts afresh, and the rest is kept" {
  damaged = each(
    `null`,
    `[1]`,
    `[1, "lost"]`,
    `[1, {"x": 2.0, "y": 2.5, "putts": 2}]`,
    `[12, {"x": 2.0, "y": 2.5, "putts": 2, "penalties": 1}]`,
    // These lie in the cornstarch, off the table, in a rail and over the cup.
    `[1, {"x": 4.5, "y": 2.5, "putts": 2, "penalties": 1}]`,
    `[1, {"x": 1e308, "y": -1e999, "putts": 2, "penalties": 1}]`,
    `[1, {"x": 9.69, "y": 2.5, "putts": 2, "penalties": 1}]`,
    `[1, {"x": 8.5, "y": 2.1, "putts": 2, "penalties": 1}]`,
    // These have counts that no play could reach.
    `[1, {"x": 2.0, "y": 2.5, "putts": 0, "penalties": 0}]`,
    `[1, {"x": 2.0, "y": 2.5, "putts": 2, "penalties": 3}]`,
    `[1, {"x": 2.0, "y": 2.5, "putts": 2, "penalties": -1}]`,
    `[1, {"x": 2.0, "y": 2.5, "putts": 9223372036854775807, "penalties": 1}]`,
  )
  scores = `"round": [[3, 4]], "bests": [[3, 2]]`
  sound = `[2, {"x": 2.0, "y": 2.5, "putts": 2, "penalties": 1}]`
  expect Card.from_saved("\{{scores}, \"half_played\": [{damaged}, {sound}]}")
    == json.decode<Card>("\{{scores}, \"half_played\": [{sound}]}")
}
