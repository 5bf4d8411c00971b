// A hole as the page shows it. A putt is worked out and goes on the card when it's struck, but it
// mustn't be seen to move the lie or cost a penalty until it ends.
import ./card { Card, Strokes }
import ./course { HoleNumber }
import ./layout { Layout }
import ./made { MadeHole }
import ./piece { Spot }
import ./placing { can_be_a_lie, refusal_at }
import ./play { Play, Progress }
import ./shot { Aim, Shot, Strength, line_along }
import ./verdict { Verdict, judge }

const strength_at_tee: Strength = 30

// This is gentle enough for any ground that can hold a ball.
const strength_after_a_putt: Strength = 15

// What a try is for. Practice is at one of the nine that already has its score in this round.
pub type Kind = round(HoleNumber) | practice(HoleNumber) | made_hole

// A shot stays under review until the player starts to aim the next.
pub type Phase = aiming | rolling | reviewing

// Only a practice ball that's played from the tee and lands in the cup makes one of these.
pub type Score { pub readonly number: HoleNumber, pub readonly strokes: Strokes }

// A made hole may have no par. `aim` is the putt that's lined up or rolling, and `aims` has those
// that have been struck. `moved_to` is where the attempt began, if the player put the ball there.
// `pending` is how a putt that's still rolling will leave the hole.
pub type Attempt {
  pub readonly kind: Kind,
  pub readonly layout: Layout,
  pub readonly par: Int?,
  pub readonly play: Play,
  pub readonly aim: Aim,
  pub readonly moved_to: Spot? = none,
  pub readonly phase: Phase = :aiming,
  pub readonly latest: Shot? = none,
  pub readonly verdict: Verdict? = none,
  pub readonly aims: List<Aim> = [],
  pending: Play? = none,
}
  claim identical(@play.hole, @layout.hole())
  claim if @kind is :round(number) | :practice(number) {
    identical(@layout, course.layout(number)) and @par == course.plan(number).par
  }
  // A moved ball is never part of the round.
  claim if @moved_to is not none { @kind is not :round(_) }
  claim (@phase == :rolling) == (@pending is not none)
  // The shot that's being played back was struck from the lie, and is the one that will be scored.
  claim if @pending is some(pending) {
    @latest is some(shot)
      and identical(shot, Shot(@play.hole, @play.lie, @aim))
      and follows_the_rules(@play, shot, pending)
  }
  // The verdict is always about the latest shot, and isn't given away while that rolls.
  claim (@verdict is not none) == (@latest is not none and @phase != :rolling)
  claim if @verdict is some(verdict) and @latest is some(shot) { verdict.ending == shot.ending }
  // Nothing but a landing changes the lie or the score, and nothing else disturbs a rolling ball.
  claim every method {
    @kind == old @kind and @layout == old @layout and @moved_to == old @moved_to
  }
  claim every method except [land] {
    identical(@play, old @play) and if old @phase == :rolling { identical(self, old self) }
  }
  claim every method except [strike, strike_off_the_card, set_rolling] {
    identical(@latest, old @latest) and identical(@outcome(), (old self).outcome())
  }

// This is the brief's rule, written apart from `Play.putt`.
spec fn follows_the_rules(before: Play, shot: Shot, after: Play) -> Bool {
  not before.is_holed
    and identical(after.hole, before.hole)
    and after.putts == before.putts + 1
    and after.penalties == before.penalties + (if shot.ending == :sunk { 1 } else { 0 })
    and identical(after.lie, if shot.ending == :at_rest { shot.last().place } else { before.lie })
    and after.is_holed == (shot.ending == :holed)
}

fn aim_at_cup(play: Play, strength: Strength) -> Aim {
  Aim { line: line_along(play.hole.cup - play.lie), strength }
}

fn opening_aim(play: Play) -> Aim {
  aim_at_cup(play, if play.lie == play.hole.tee { strength_at_tee } else { strength_after_a_putt })
}

pub fn Attempt.new(number: HoleNumber, card: Card) -> Attempt {
  claim result.kind == if card.round.has(number) { :practice(number) } else { :round(number) }
  claim result.phase == :aiming and result.latest is none
  claim result.can_putt() and result.agrees_with(card) and result.moved_to is none
  claim if not card.round.has(number) and card.half_played.get(number) is some(progress) {
    identical(result.play.progress(), progress)
  } else {
    identical(result.play.lie, result.play.hole.tee) and result.strokes() == 0
  }

  kind: Kind = if card.round.has(number) { :practice(number) } else { :round(number) }
  play = if kind is :round(_) and card.half_played.get(number) is some(progress) {
    Play.resume(course.hole(number), progress)
  } else {
    Play(course.hole(number))
  }

  Attempt {
    kind,
    layout: course.layout(number),
    par: course.plan(number).par,
    play,
    aim: opening_aim(play),
  }
}

pub fn Attempt.at_made(hole: MadeHole) -> Attempt {
  claim result.kind == :made_hole
    and result.layout == hole.layout
    and result.par == hole.par?.strokes
  claim identical(result.play.lie, result.play.hole.tee) and result.strokes() == 0
  claim result.moved_to is none

  play = Play(hole.layout.hole())
  Attempt {
    kind: :made_hole,
    layout: hole.layout,
    par: hole.par?.strokes,
    play,
    aim: opening_aim(play),
  }
}

// A fresh try at this hole from a place of the player's choosing, if that can be a lie. There's
// none for a hole that's being played for the round.
pub fn Attempt.moved(self, to: Spot) -> Attempt? {
  claim (result is not none) == (@kind is not :round(_) and can_be_a_lie(@play.hole, to.place()))
  claim if result is some(moved) {
    moved.kind == @kind
      and identical(moved.play.hole, @play.hole)
      and identical(moved.play.lie, to.place())
      and moved.moved_to == to
      and moved.strokes() == 0
      and moved.can_putt()
      and moved.latest is none
  }

  place = to.place()
  if @kind is :round(_) or refusal_at(@play.hole, place) is not none { return none }
  play = Play.resume(@play.hole, Progress { x: place.x, y: place.y, putts: 0, penalties: 0 })
  Attempt { kind: @kind, layout: @layout, par: @par, play, aim: opening_aim(play), moved_to: to }
}

// Bests and pars are for the whole hole, so a moved ball has no part in them.
pub fn Attempt.is_holed_from_tee(self) -> Bool { @play.is_holed and @moved_to is none }

// The hole as it will be once any rolling putt has ended.
fn Attempt.outcome(self) -> read Play {
  if @pending is some(pending) { pending } else { @play }
}

// This is false once another tab has played the hole, or begun a new round.
pub fn Attempt.agrees_with(self, card: Card) -> Bool {
  match @kind {
    :round(number) => card.has_counted(number, @outcome())
    :practice(number) => card.round.has(number)
    :made_hole => true
  }
}

pub fn Attempt.can_putt(self) -> Bool {
  claim result == (@phase != :rolling and not @play.is_holed)

  @pending is none and not @play.is_holed
}

// The putt that's rolling counts at once, but its penalty waits until the ball is seen to sink.
pub fn Attempt.strokes(self) -> Int {
  claim result == @play.putts + @play.penalties + (if @phase == :rolling { 1 } else { 0 })

  @play.strokes() + if @phase == :rolling { 1 } else { 0 }
}

pub fn Attempt.take_aim(edit self, aim: Aim) {
  claim @aim == if (old self).can_putt() { aim } else { old @aim }
  claim @phase == if (old self).can_putt() { :aiming } else { old @phase }
  claim identical(@verdict, old @verdict)

  if not @can_putt() { return }
  @aim = aim
  @phase = :aiming
}

// Returns the shot to play back, or none if there's no ball to strike or the card has it elsewhere.
pub fn Attempt.strike(edit self, edit card: Card) -> Shot? {
  claim (result is not none) == ((old self).can_putt() and (old self).agrees_with(old card))
  claim if result is some(shot) {
    identical(shot, Shot(@play.hole, @play.lie, old @aim))
      and identical(@latest, result)
      and @phase == :rolling
      and @strokes() == (old self).strokes() + 1
      and @aims == old @aims + [old @aim]
  } else {
    identical(self, old self)
  }

  // The putt counts at once, as it will end, and neither practice nor a made hole ever counts.
  claim if result is some(shot) and @kind is :round(number) {
    card.strokes_on(number)
        == (old card).strokes_on(number) + (if shot.ending == :sunk { 2 } else { 1 })
      and card.round.has(number) == (shot.ending == :holed)
      and @agrees_with(card)
  } else {
    identical(card, old card)
  }

  // Wherever a player puts the ball, their round can't gain or lose by it.
  claim if @moved_to is not none { identical(card, old card) }

  if not @can_putt() or not @agrees_with(card) { return none }
  shot = @set_rolling()
  if @kind is :round(number) { card.count_putt(number, @outcome()) }
  shot
}

// A made hole has no need of the saved card, and a hole of the course can't be struck this way.
pub fn Attempt.strike_off_the_card(edit self) -> Shot? {
  claim (result is not none) == (@kind == :made_hole and (old self).can_putt())
  claim if result is some(shot) {
    identical(shot, Shot(@play.hole, @play.lie, old @aim)) and identical(@latest, result)
  } else {
    identical(self, old self)
  }

  if @kind == :made_hole and @can_putt() { @set_rolling() } else { none }
}

fn Attempt.set_rolling(edit self) -> Shot {
  proved require @can_putt()

  var after = copy @play
  shot = after.putt(@aim)
  @aims.push(@aim)
  @pending = after
  @latest = shot
  @verdict = none
  @phase = :rolling
  shot
}

// Shows how the rolling shot ended. Returns its score if it dropped in practice from the tee, since
// that isn't on the card yet.
pub fn Attempt.land(edit self) -> Score? {
  claim if old @pending is not none and @latest is some(shot) {
    follows_the_rules(old @play, shot, @play)
      and @phase == :reviewing
      and identical(
        @verdict,
        some(judge(@play, old @aim, shot, @par, is_moved: @moved_to is not none)),
      )
      and (result is not none)
        == (@kind is :practice(_) and @moved_to is none and shot.ending == :holed)
  } else {
    identical(self, old self) and result is none
  }

  claim if result is some(score) {
    @kind == :practice(score.number) and score.strokes == @strokes()
  }

  // Nobody gets a best score by putting the ball beside the cup.
  claim if @moved_to is not none { result is none }

  // A sinking costs the player one more stroke than they've been shown, and leaves them on the
  // ground that they struck from. Nothing else costs anything.
  claim if old @phase == :rolling and @latest is some(shot) and shot.ending == :sunk {
    @strokes() == (old self).strokes() + 1 and identical(@play.lie, shot.path[0].place)
  } else {
    @strokes() == (old self).strokes()
  }

  after = try @pending.take()
  shot = @latest else panic("a putt is pending with no shot")
  @verdict = judge(after, @aim, shot, @par, is_moved: @moved_to is not none)
  @play = after
  @phase = :reviewing

  // After a sinking the aim is left alone, so that the player can adjust it and try again.
  if shot.ending == :at_rest { @aim = aim_at_cup(@play, strength_after_a_putt) }
  if @kind is :practice(number) and @is_holed_from_tee() {
    Score { number, strokes: @play.strokes() }
  } else {
    none
  }
}
