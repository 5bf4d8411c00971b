// The ball, and how it moves in one tick. Its speed is kept apart from its heading, so that each
// thing that can change the speed is plain to see: a slope, a rail and the drag of the ground.
import ./hole { Ground, Hole }
import ./materials { Footing, Material, Speed, top_speed }
import ./vector { Vector }

pub const ticks_a_second = 200
pub const radius = 0.075

const tick = 1.0 / F64(ticks_a_second)

// A rail gives back this share of the speed that's aimed into it.
const springiness = 0.8

// A ball that meets a rail more gently than this leans on it, and doesn't bounce.
const softest_bounce = 60.0

// `distance` is how far it has rolled since it was struck, in meters.
pub data Ball {
  place: Vector,
  heading: Vector,
  speed: Speed,
  ground: Ground,
  distance: F64 = 0.0,
  has_just_bounced: Bool = false,
}

// A shot's claims rest on this, so it's tied here to the thresholds that the page displays.
pub fn Ball.footing(self) -> Footing {
  claim any band in @ground.material.bands() { band.has(@speed) and band.footing == result }

  @ground.material.footing(@speed)
}

// The speed that's lost in a tick. Here 5 comes to 1 m/s in each second.
table drag(material: Material, footing: Footing) -> Speed {
  :turf                   | _     => 5
  :cornstarch or :custard | :firm => 4
  _                       | :firm => 3
  _                       | _     => 15
}

// The ball one tick later.
pub fn Ball.next(self, hole: Hole, feels_slopes: Bool = true) -> Ball {
  claim identical(result.ground, hole.ground_at(result.place))
  claim if @ground.slope is none or not feels_slopes { result.speed < @speed or result.speed == 0 }

  var ball = Ball { ..self, has_just_bounced: false }
  if feels_slopes and @ground.slope is some(pull) { ball.feel_slope(pull) }
  if hole.away_from_rail(@place, radius) is some(away) { ball.meet_rail(away) }
  ball.speed = max(0, ball.speed - drag(@ground.material, @footing()))

  stride = F64(ball.speed) / 1000.0 * tick
  ball.place += ball.heading * stride
  ball.distance += stride
  ball.ground = hole.ground_at(ball.place)
  ball
}

fn Ball.velocity(self) -> Vector { @heading * F64(@speed) }

fn Ball.set_velocity(edit self, velocity: Vector, at_most: Speed) {
  claim @speed <= at_most

  @heading = velocity.direction() else @heading
  @speed = velocity.length().round().to_int_clamped(0, at_most)
}

fn Ball.feel_slope(edit self, pull: Vector) {
  @set_velocity(@velocity() + pull * (1000.0 * tick), top_speed)
}

fn Ball.meet_rail(edit self, away: Vector) {
  closing_speed = -@velocity().dot(away)
  if closing_speed <= 0.0 { return }

  @has_just_bounced = closing_speed >= softest_bounce
  push = closing_speed * if @has_just_bounced { 1.0 + springiness } else { 1.0 }
  @set_velocity(@velocity() + away * push, @speed)
}
