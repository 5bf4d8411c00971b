// One attempt at a hole: where the ball lies, and the strokes that have been counted.
import json { Json }
import ./clearance { has_room }
import ./hole { Hole }
import ./shot { Aim, Shot }
import ./vector { Vector, at }

pub type Play {
  pub readonly hole: Hole,
  pub readonly lie: Vector,
  pub readonly putts: Int = 0,
  pub readonly penalties: Int = 0,
  pub readonly is_holed: Bool = false,
}
  // Nobody is ever left to putt from a place that can't hold the ball.
  claim is_firm(@hole, @lie)
  // However many putts it takes, the ball can't be worked into a rail or through one.
  claim has_room(@hole, @lie)
  claim 0 <= @penalties <= @putts

fn is_firm(hole: Hole, place: Vector) -> Bool {
  hole.ground_at(place).material.holds_a_still_ball()
}

pub fn Play.new(take hole: Hole) -> Play {
  require is_firm(hole, hole.tee) and has_room(hole, hole.tee)
  claim identical(result.lie, hole.tee) and result.strokes() == 0 and not result.is_holed

  Play { lie: hole.tee, hole }
}

// What's saved of a hole that's half played.
pub data Progress { x: F64, y: F64, putts: Int, penalties: Int }
pub Progress is Json

pub fn Progress.lie(self) -> Vector { at(@x, @y) }

pub fn Progress.fits(self, hole: Hole) -> Bool {
  is_firm(hole, @lie()) and has_room(hole, @lie()) and 0 <= @penalties <= @putts
}

pub fn Play.resume(take hole: Hole, progress: Progress) -> Play {
  require progress.fits(hole)
  claim identical(result.progress(), progress) and not result.is_holed

  Play { hole, lie: progress.lie(), putts: progress.putts, penalties: progress.penalties }
}

pub fn Play.progress(self) -> Progress {
  claim identical(result.lie(), @lie) and result.putts == @putts and result.penalties == @penalties
  claim result.fits(@hole)

  Progress { x: @lie.x, y: @lie.y, putts: @putts, penalties: @penalties }
}

pub fn Play.strokes(self) -> Int { @putts + @penalties }
pub fn Play.distance_to_cup(self) -> F64 { @lie.distance_to(@hole.cup) }

pub fn Play.putt(edit self, aim: Aim) -> Shot {
  require not @is_holed
  claim identical(result, Shot(old @hole, old @lie, aim)) and identical(@hole, old @hole)
  claim @putts == old @putts + 1 and @is_holed == (result.ending == :holed)
  claim if result.ending == :sunk {
    identical(@lie, old @lie) and @strokes() == old @strokes() + 2
  } else {
    @strokes() == old @strokes() + 1
  }

  claim if result.ending == :at_rest { identical(@lie, result.last().place) }

  shot = Shot(@hole, @lie, aim)
  @putts += 1
  match shot.ending {
    :at_rest => @lie = shot.last().place
    :holed => @is_holed = true
    :sunk => @penalties += 1
  }

  shot
}
