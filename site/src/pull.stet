// Aiming by dragging back, as with a slingshot. A pull can start anywhere on the green, so a finger
// needn't hide the ball, and a ball by the edge of the screen can still be hit hard.
import ./paint/camera { Camera }
import ./rules/shot { Aim, line_along, strongest, weakest }
import ./rules/vector { Vector }

// These are in pixels. A shorter pull than the slack is a click, or a change of mind.
const slack = 12.0
const pixels_to_a_step = 3.0

// `pointer` tells this finger from any other, and `aim_before` comes back if the pull is given up.
pub data Pull { pointer: Int, from: Vector, to: Vector, camera: Camera, aim_before: Aim }

pub fn Pull.aim(self) -> Aim? {
  stretch = @from.distance_to(@to) - slack
  if stretch < 0.0 { return none }
  Aim {
    line: line_along(@camera.to_table(@from) - @camera.to_table(@to)),
    strength: (F64(weakest) + stretch / pixels_to_a_step).to_int_clamped(weakest, strongest),
  }
}
