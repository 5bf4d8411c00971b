// The moments in a shot that make a sound.
import ./ball { Ball }
import ./shot { Shot }

pub type Cue = strike | bounce | crunch | wobble | squelch | gulp | splash | drop

// The cue for one tick of a shot's path, if it has one.
pub fn cue_at(shot: Shot, tick: Int) -> Cue? {
  ball = shot.path[tick]
  if tick == shot.path.size - 1 {
    return match shot.ending {
      :holed => :drop
      :sunk => if ball.ground.material.is_gel() { :splash } else { :gulp }
      :at_rest => none
    }
  }

  if tick == 0 { return :strike }
  if ball.has_just_bounced { return :bounce }
  change_of_ground(shot.path[tick - 1], ball)
}

fn change_of_ground(before: Ball, ball: Ball) -> Cue? {
  if ball.footing() == :bogging and before.footing() != :bogging { return :squelch }
  material = ball.ground.material
  if material == before.ground.material or material == :turf { return none }
  if material.hardens() { :crunch } else { :wobble }
}
