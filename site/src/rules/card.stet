// The scorecard: the strokes on each hole of this round, and the fewest there have ever been.
import json { Json }
import ./attempt { Score }
import ./course { HoleNumber, hole_count }

pub type Strokes = Int where it >= 1

pub type Card {
  pub readonly round: Map<HoleNumber, Strokes> = Map(),
  pub readonly bests: Map<HoleNumber, Strokes> = Map(),
}
  // A score in a round never changes.
  claim every method except [start_round] {
    every number, strokes in old @round { @round.get(number) == strokes }
  }

pub Card is Json

pub fn Card.new() -> Card { Card {} }

// A hole's first score in a round is final, and a later one can only improve its best.
pub fn Card.record(edit self, score: Score) {
  spec number = score.number
  spec strokes = score.strokes
  claim @round.get(number) == ((old @round).get(number) else strokes)
  claim @bests.get(number) == min(strokes, (old @bests).get(number) else strokes)
  claim every other: HoleNumber {
    if other != number {
      @round.get(other) == (old @round).get(other) and @bests.get(other) == (old @bests).get(other)
    }
  }

  if not @round.has(score.number) { @round[score.number] = score.strokes }
  @bests[score.number] = min(score.strokes, @bests.get(score.number) else score.strokes)
}

pub fn Card.start_round(edit self) {
  claim @round.is_empty() and identical(@bests, old @bests)

  @round = Map()
}

// A saved card may have been edited by hand, and can hold any number of strokes.
pub fn Card.total(self) -> i128 {
  claim never panics

  @round.values().sum(strokes => i128(strokes))
}

// Only the holes that have been played count.
pub fn Card.over_par(self) -> i128 {
  @total() - @round.keys().sum(number => course.hole(number).par)
}

// The next hole with no score, going round to the first again. It's none when the round is over.
pub fn Card.next_after(self, number: HoleNumber) -> HoleNumber? {
  claim if result is some(next) {
    not @round.has(next)
  } else {
    every other: HoleNumber { @round.has(other) }
  }

  for step in 0..hole_count {
    next = (number + step) % hole_count + 1
    if not @round.has(next) { return next }
  }

  none
}

// A complete round can be cleared without a question, so the page's claim about that rests on this.
pub fn Card.is_complete(self) -> Bool {
  claim result == every number: HoleNumber { @round.has(number) }

  @next_after(hole_count) is none
}

pub fn against_par(over: i128) -> Text {
  if over == 0 { "level par" } else if over > 0 { "{over} over par" } else { "{-over} under par" }
}

pub fn Card.summary(self) -> Text {
  if @round.is_empty() { return "No holes played yet." }
  strokes = if @total() == 1 { "1 stroke" } else { "{@total()} strokes" }
  "{strokes} on {@round.size.with_noun("hole")}, {against_par(@over_par())}."
}
