// The ball, and how it moves in one tick. Its speed is kept apart from its heading, so that each
// thing that can change the speed is plain to see: a slope, a rail and the drag of the ground.
import ./clearance { has_room }
import ./hole { Ground, Hole, SlopePull }
import ./materials { Footing, Material, Speed, top_speed }
import ./vector { Direction, Vector }

pub const ticks_a_second = 200
pub const radius = 0.075

const tick = 1.0 / F64(ticks_a_second)

// A rail gives back this share of the speed that's aimed into it.
const springiness = 0.8

// A ball that meets a rail more gently than this leans on it, and doesn't bounce.
const softest_bounce = 60.0

// `distance` is how far it has rolled since it was struck, in meters.
pub data Ball {
  place: Vector,
  heading: Direction,
  speed: Speed,
  ground: Ground,
  distance: F64 = 0.0,
  has_just_bounced: Bool = false,
}

// A shot's claims rest on this, so it's tied here to the thresholds that the page displays.
pub fn Ball.footing(self) -> Footing {
  claim any band in @ground.material.bands() { band.has(@speed) and band.footing == result }

  @ground.material.footing(@speed)
}

// The speed that's lost in a tick. Here 5 comes to 1 m/s in each second.
table drag(material: Material, footing: Footing) -> Speed {
  :turf                   | _     => 5
  :cornstarch or :custard | :firm => 4
  _                       | :firm => 3
  _                       | _     => 15
}

// The ball has moved along its heading, and its distance has grown, by what its speed covers in a
// two-hundredth of a second. That's to within a nanometer.
pub spec fn Ball.is_a_stride_from(self, before: Ball) -> Bool {
  stride = F64(@speed) / 200_000.0
  (@place.x - before.place.x - @heading.x * stride).abs() <= 1e-9
    and (@place.y - before.place.y - @heading.y * stride).abs() <= 1e-9
    and (@distance - before.distance - stride).abs() <= 1e-9
}

// The square of the speed that a slope would leave the ball with after a tick, if nothing slowed
// it. That's v² = u² + 2as, and in a tick a pull of 1 m/s² is worth 5 mm/s.
pub spec fn Ball.energy_after(self, pull: SlopePull) -> F64 {
  claim result.abs() <= 1e9

  prove @heading.x.abs() <= 1.001 and @heading.y.abs() <= 1.001

  speed = F64(@speed)
  speed * speed
    + 10.0 * speed * (pull.x * @heading.x + pull.y * @heading.y)
    + 25.0 * (pull.x * pull.x + pull.y * pull.y)
}

// The ball has less energy than it had before, plus what it was given by going downhill.
pub spec fn Ball.has_earned_its_speed(self, before: Ball, pull: SlopePull) -> Bool {
  @speed == 0 or F64(@speed) * F64(@speed) + 1.0 <= before.energy_after(pull)
}

// The ball is heading uphill, and has the speed to go on doing so for all of this tick.
pub spec fn Ball.is_climbing(self, pull: SlopePull) -> Bool {
  F64(@speed) * (pull.x * @heading.x + pull.y * @heading.y)
      + 5.0 * (pull.x * pull.x + pull.y * pull.y)
    <= 0.0
}

// The ball one tick later.
pub fn Ball.next(self, hole: Hole, feels_slopes: Bool = true) -> Ball {
  claim identical(result.ground, hole.ground_at(result.place))
  claim if has_room(hole, @place) { has_room(hole, result.place) }
  claim if @place.is_within_sight() and 0.0 <= @distance <= 1000.0 { result.is_a_stride_from(self) }
  claim if 0.0 <= @distance <= 1000.0 { @distance <= result.distance <= @distance + 0.0326 }
  claim if @ground.slope is none or not feels_slopes { result.speed < @speed or result.speed == 0 }
  claim if feels_slopes and @ground.slope is some(pull) { result.has_earned_its_speed(self, pull) }

  var ball = Ball { ..self, has_just_bounced: false }
  if feels_slopes and @ground.slope is some(pull) { ball.feel_slope(pull) }
  spec pulled = ball.speed
  if hole.away_from_rail(@place, radius) is some(away) { ball.meet_rail(away) }
  ball.speed = max(0, ball.speed - drag(@ground.material, @footing()))
  proof drag_outweighs_rounding(self, pulled, ball.speed)

  ball.take_stride()

  // Rolling along a curved rail can leave the ball a hair deeper in it, and that adds up from putt
  // to putt. Once the rail has no more to give, it holds the ball.
  if not has_room(hole, ball.place) { ball = Ball { ..self, speed: 0, has_just_bounced: false } }
  ball.ground = hole.ground_at(ball.place)
  ball
}

fn Ball.take_stride(edit self) {
  claim identical(self, Ball { ..old self, place: @place, distance: @distance })
  claim if (old @place).is_within_sight() and 0.0 <= old @distance <= 1000.0 {
    @is_a_stride_from(old self)
  }

  claim if 0.0 <= old @distance <= 1000.0 { old @distance <= @distance <= old @distance + 0.0326 }

  prove @heading.x.abs() <= 2.0 and @heading.y.abs() <= 2.0
  stride = F64(@speed) / 1000.0 * tick
  @place += @heading * stride
  @distance += stride
}

fn Ball.velocity(self) -> Vector { @heading * F64(@speed) }

fn Ball.set_velocity(edit self, velocity: Vector, at_most: Speed) {
  claim @speed <= at_most
  claim if velocity.x.abs() <= 7000.0 and velocity.y.abs() <= 7000.0 {
    is_nearly_within(@speed, velocity.dot(velocity))
  }

  @heading = velocity.direction() else @heading
  @speed = velocity.length().round().to_int_clamped(0, at_most)
  proof rounding_adds_under_one(velocity.dot(velocity), @speed)
}

fn Ball.feel_slope(edit self, pull: SlopePull) {
  claim is_nearly_within(@speed, (old self).energy_after(pull) + 0.01)

  prove @heading.x.abs() <= 1.001 and @heading.y.abs() <= 1.001
  @set_velocity(@velocity() + pull * (1000.0 * tick), top_speed)
}

fn Ball.meet_rail(edit self, away: Vector) {
  closing_speed = -@velocity().dot(away)
  if closing_speed <= 0.0 { return }

  @has_just_bounced = closing_speed >= softest_bounce
  push = closing_speed * if @has_just_bounced { 1.0 + springiness } else { 1.0 }
  @set_velocity(@velocity() + away * push, @speed)
}

// The harm that a stride rules out: a ball that covers more ground, or less, than its speed says.
pub proof fn a_stride_is_as_long_as_the_speed_says(before: Ball, after: Ball) {
  require before.place.is_within_sight() and after.is_a_stride_from(before)

  spec stride = F64(after.speed) / 200_000.0
  claim (before.place.squared_distance_to(after.place) - stride * stride).abs() <= 3e-10

  length_along(
    after.place.x - before.place.x,
    after.place.y - before.place.y,
    after.heading,
    stride,
  )
}

proof fn length_along(x: F64, y: F64, heading: Direction, stride: F64) {
  require 0.0 <= stride <= 0.033
  require (x - heading.x * stride).abs() <= 1e-9 and (y - heading.y * stride).abs() <= 1e-9
  claim (x * x + y * y - stride * stride).abs() <= 3e-10

  prove heading.x.abs() <= 1.001 and heading.y.abs() <= 1.001
  prove x.abs() <= 0.034 and y.abs() <= 0.034
  prove (x * x - heading.x * stride * (heading.x * stride)).abs() <= 1e-10
  prove (y * y - heading.y * stride * (heading.y * stride)).abs() <= 1e-10
}

// The harm that the limit on energy rules out: a ball that gains speed on its way uphill.
pub proof fn a_climbing_ball_slows(before: Ball, after: Ball, pull: SlopePull) {
  about after.has_earned_its_speed(before, pull)
  claim if after.has_earned_its_speed(before, pull) and before.is_climbing(pull) {
    after.speed < before.speed or after.speed == 0
  }

  prove before.heading.x.abs() <= 1.001 and before.heading.y.abs() <= 1.001
  prove if before.is_climbing(pull) {
    before.energy_after(pull) <= F64(before.speed) * F64(before.speed) + 0.01
  }
}

proof fn rounding_adds_under_one(squared: F64, speed: Speed) {
  spec root = squared.sqrt()
  spec is_rounded = 0.0 <= squared <= 1e8 and 0 < speed <= root.round().to_int_clamped(0, top_speed)
  claim if is_rounded { is_nearly_within(speed, squared) }

  if is_rounded { prove F64(speed) <= root.round() }
}

// Any ground's drag takes away more than rounding can have added.
proof fn drag_outweighs_rounding(before: Ball, pulled: Speed, dragged: Speed) {
  claim if before.ground.slope is some(pull)
      and 0 < dragged <= pulled - 3
      and is_nearly_within(pulled, before.energy_after(pull) + 0.01) {
    F64(dragged) * F64(dragged) + 1.0 <= before.energy_after(pull)
  }
}

// The speed is at most 1 mm/s over the root of `squared`.
spec fn is_nearly_within(speed: Speed, squared: F64) -> Bool {
  speed == 0 or (F64(speed) - 1.0) * (F64(speed) - 1.0) <= squared
}
