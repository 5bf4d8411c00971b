// The scorecard: the strokes on each hole of this round, and the fewest there have ever been.
import json { Json }
import ./attempt { Score }
import ./course { HoleNumber, hole_count }
import ./hole { Hole }
import ./play { Play, Progress }
import ./shot { cup_radius }

pub type Strokes = Int where it >= 1

pub type Card {
  pub readonly round: Map<HoleNumber, Strokes> = Map(),
  pub readonly bests: Map<HoleNumber, Strokes> = Map(),
  pub readonly half_played: Map<HoleNumber, Progress> = Map(),
}
  // A score in a round never changes.
  claim every method except [start_round] {
    every number, strokes in old @round { @round.get(number) == strokes }
  }
  // Nothing but a new round takes away a stroke or a penalty, and nothing but a putt adds one.
  claim every method except [start_round] {
    every number: HoleNumber {
      @strokes_on(number) >= (old self).strokes_on(number)
        and (@round.has(number) or @penalties_on(number) >= (old self).penalties_on(number))
    }
  }
  claim every method except [start_round, count_putt] {
    every number: HoleNumber { @strokes_on(number) == (old self).strokes_on(number) }
  }

pub Card is Json

pub fn Card.new() -> Card { Card {} }

// A hole that's damaged is left out, and doesn't take the rest with it.
pub fn Card.from_saved(text: Str) -> Card? {
  claim if result is some(card) {
    every number, progress in card.half_played { progress.fits(course.hole(number)) }
  }

  var card = json.decode_saved<Card>(text) catch _ { try salvage(text) }
  card.half_played.retain((number, progress) => could_be_played(course.hole(number), progress))
  card
}

fn salvage(text: Str) -> Card? {
  saved = json.parse(text) catch _ { return none }
  Card {
    round: readable_holes<Strokes>(saved.at("round")),
    bests: readable_holes<Strokes>(saved.at("bests")),
    half_played: readable_holes<Progress>(saved.at("half_played")),
  }
}

fn readable_holes<T: Json + Owned>(saved: json.Node) -> Map<HoleNumber, T> {
  var holes = Map<HoleNumber, T>()
  for entry in saved.as_list() else json.no_items {
    (number, value) = entry.decode<(HoleNumber, T)>() catch _ { continue }
    holes[number] = value
  }

  holes
}

// No ball rests over the cup, and nobody takes so many putts that adding to them could overflow.
fn could_be_played(hole: Hole, progress: Progress) -> Bool {
  progress.fits(hole)
    and progress.lie().distance_to(hole.cup) >= cup_radius
    and 1 <= progress.putts <= Int.max_value() / 4
}

pub spec fn Card.penalties_on(self, number: HoleNumber) -> Int {
  @half_played.get(number)?.penalties else 0
}

pub spec fn Card.strokes_on(self, number: HoleNumber) -> Int {
  if @round.get(number) is some(score) { return score }
  (@half_played.get(number)?.putts else 0) + @penalties_on(number)
}

spec fn Card.differs_only_on(self, before: Card, number: HoleNumber) -> Bool {
  every other: HoleNumber {
    other == number
      or (@round.get(other) == before.round.get(other)
        and @bests.get(other) == before.bests.get(other)
        and identical(@half_played.get(other), before.half_played.get(other)))
  }
}

// Whether the card has a hole just as this play has left it.
pub fn Card.has_counted(self, number: HoleNumber, play: Play) -> Bool {
  claim if result { @strokes_on(number) == play.putts + play.penalties }
  claim if result { @round.has(number) == play.is_holed }
  claim if result and play.putts > 0 and not play.is_holed {
    @half_played.get(number) == play.progress()
  }

  if @round.get(number) is some(score) { return play.is_holed and score == play.strokes() }
  progress = @half_played.get(number) else return play.putts == 0 and not play.is_holed
  progress == play.progress() and not play.is_holed
}

// `after` is the hole as the putt will leave it.
pub fn Card.count_putt(edit self, number: HoleNumber, after: Play) {
  proved require not @round.has(number) and after.putts > 0
  proved require after.putts + after.penalties > @strokes_on(number)
  proved require after.penalties >= @penalties_on(number)
  spec strokes = after.putts + after.penalties
  claim @differs_only_on(old self, number)
  claim if after.is_holed {
    @round.get(number) == strokes
      and @bests.get(number) == min(strokes, (old @bests).get(number) else strokes)
  } else {
    identical(@half_played.get(number), some(after.progress()))
      and not @round.has(number)
      and identical(@bests, old @bests)
  }

  if after.is_holed {
    @round[number] = after.strokes()
    _ = @half_played.swap_remove(number)
    improve(edit @bests, number, after.strokes())
  } else {
    @half_played[number] = after.progress()
  }
}

pub fn Card.record_practice(edit self, score: Score) {
  spec best = (old @bests).get(score.number) else score.strokes
  claim @bests.get(score.number) == min(score.strokes, best)
  claim identical(self, Card { ..old self, bests: @bests })
    and @differs_only_on(old self, score.number)

  improve(edit @bests, score.number, score.strokes)
}

fn improve(edit bests: Map<HoleNumber, Strokes>, number: HoleNumber, strokes: Strokes) {
  bests[number] = min(strokes, bests.get(number) else strokes)
}

pub fn Card.return_to_tee(edit self, number: HoleNumber) {
  claim if @half_played.get(number) is some(progress) {
    identical(progress.lie(), course.hole(number).tee)
  }

  claim identical(self, Card { ..old self, half_played: @half_played })
    and @differs_only_on(old self, number)

  tee = course.hole(number).tee
  if edit @half_played.get(number) is some(progress) {
    progress = Progress { ..progress, x: tee.x, y: tee.y }
  }
}

pub fn Card.start_round(edit self) {
  claim @round.is_empty() and @half_played.is_empty() and identical(@bests, old @bests)

  @round = Map()
  @half_played = Map()
}

pub fn Card.has_a_stroke(self) -> Bool { not @round.is_empty() or not @half_played.is_empty() }

// A saved card may have been edited by hand, and can hold any number of strokes.
pub fn Card.total(self) -> i128 {
  claim never panics

  @round.values().sum(strokes => i128(strokes))
}

// Only the holes that have been played count.
pub fn Card.over_par(self) -> i128 {
  @total() - @round.keys().sum(number => course.plan(number).par)
}

// The next hole with no score, going round to the first again. It's none when the round is over.
pub fn Card.next_after(self, number: HoleNumber) -> HoleNumber? {
  claim if result is some(next) {
    not @round.has(next)
  } else {
    every other: HoleNumber { @round.has(other) }
  }

  for step in 0..hole_count {
    next = (number + step) % hole_count + 1
    if not @round.has(next) { return next }
  }

  none
}

// Where a player who was on `last` carries on.
pub fn Card.hole_to_open(self, last: HoleNumber) -> HoleNumber {
  claim if not @round.has(last) { result == last }
  claim if @round.has(last) and not @is_complete() {
    not @round.has(result) and every number: HoleNumber { number >= result or @round.has(number) }
  }

  if not @round.has(last) { return last }
  for number in 1..=hole_count {
    if not @round.has(number) { return number }
  }

  1
}

// A complete round can be cleared without a question, so the page's claim about that rests on this.
pub fn Card.is_complete(self) -> Bool {
  claim result == every number: HoleNumber { @round.has(number) }

  @next_after(hole_count) is none
}

pub fn against_par(over: i128) -> Text {
  if over == 0 { "level par" } else if over > 0 { "{over} over par" } else { "{-over} under par" }
}

pub fn Card.summary(self) -> Text {
  if @round.is_empty() { return "No holes played yet." }
  strokes = if @total() == 1 { "1 stroke" } else { "{@total()} strokes" }
  "{strokes} on {@round.size.with_noun("hole")}, {against_par(@over_par())}."
}
