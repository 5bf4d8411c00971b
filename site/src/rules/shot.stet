// A whole shot. It's worked out as soon as the ball is struck, and the page then plays it back.
import ./ball { Ball, ticks_a_second }
import ./clearance { has_room }
import ./hole { Hole }
import ./materials { Speed, top_speed }
import ./vector { Direction, Vector, toward }

pub const cup_radius = 0.16

// A ball that's going this fast skips over the cup.
pub const too_fast_for_cup = 1600

// Slopes stop pulling after this many ticks, so that even a badly made hole can't roll a ball
// forever.
pub const patience = 30 * ticks_a_second

// A slope can keep a ball trembling until then, so one that stays this near its end has settled.
const settling_radius = 0.05

// A line is in degrees clockwise from the right, and a strength is in tenths of a meter a second.
pub type Line = Int where -180 <= it <= 180
pub const weakest = 3
pub const strongest = 60
pub type Strength = Int where weakest <= it <= strongest

// No proof can follow a sine, so the build works these out, and checks that each has a length of 1.
const headings: List<Direction> = List.filled_by(361, i => heading_at(i - 180))

fn heading_at(degrees: Int) -> Direction { toward(F64(degrees).to_radians()) }

pub fn heading_of(line: Line) -> Direction { headings[line + 180] }

// 270° is the same as -90°.
pub fn line_at(degrees: Int) -> Line { (degrees + 179).floor_mod(360) - 179 }

pub data Aim { line: Line, strength: Strength }

pub fn Aim.speed(self) -> Speed { @strength * 100 }
pub fn Aim.heading(self) -> Direction { heading_of(@line) }

pub fn Aim.turned(self, degrees: Int) -> Aim { Aim { ..self, line: line_at(@line + degrees) } }

pub fn Aim.strengthened(self, steps: Int) -> Aim {
  Aim { ..self, strength: (@strength + steps).clamp(weakest, strongest) }
}

// The line that's nearest to a direction.
pub fn line_along(direction: Vector) -> Line {
  direction.angle().to_degrees().round().to_int_clamped(-180, 180)
}

pub type Ending = at_rest | holed | sunk

// `path` has the ball at every tick.
pub type Shot { pub readonly path: List<Ball>, pub readonly ending: Ending }
  claim @path.size > 0
  // Ground never speeds the ball up unless it slopes.
  claim every i in 1..@path.size {
    if @path[i - 1].ground.slope is none { @path[i].speed <= @path[i - 1].speed }
  }
  // A slope only adds the speed that the ball earns by going down it, so a climbing ball slows.
  claim every i in 1..@path.size {
    if @path[i - 1].ground.slope is some(pull) and @path[i].speed > @path[i - 1].speed {
      @path[i].has_earned_its_speed(@path[i - 1], pull)
    }
  }
  claim every i in 1..@path.size {
    if @path[i - 1].ground.slope is some(pull) and @path[i - 1].is_climbing(pull) {
      @path[i].speed < @path[i - 1].speed or @path[i].speed == 0
    }
  }
  // It's never faster or slower over the ground than its speed says, and its distance is how far it
  // has really gone.
  claim identical(@path[0].distance, 0.0)
  claim every i in 1..@path.size {
    if @path[i - 1].place.is_within_sight() { @path[i].is_a_stride_from(@path[i - 1]) }
  }
  claim is_in_order(@path)
  claim every ball in @path { 0.0 <= ball.distance <= 500.0 }
  // The ball sinks at the first tick when its speed is wrong for the ground, and at no other time.
  claim every i in 0..@path.size - 1 { @path[i].footing() != :sinking }
  claim (@ending == :sunk) == (@path[@path.size - 1].footing() == :sinking)
  claim if @ending == :at_rest { @path[@path.size - 1].speed == 0 }

pub spec fn is_in_order(path: [Ball]) -> Bool {
  every later in 0..path.size {
    every earlier in 0..=later { path[earlier].distance <= path[later].distance }
  }
}

pub fn Shot.last(self) -> read Ball { @path[@path.size - 1] }

pub fn Shot.seconds(self) -> F64 { F64(@path.size - 1) / F64(ticks_a_second) }

// The part of the path that's been rolled this long after the strike.
pub fn Shot.path_by(self, seconds: F64) -> [Ball] {
  @path[..(seconds * F64(ticks_a_second)).to_int_clamped(0, @path.size - 1) + 1]
}

// From this tick on, the ball is never farther than `reach` from where it ends.
spec fn Shot.stays_within(self, reach: F64, tick: Int) -> Bool {
  every i in max(0, tick)..@path.size {
    @path[i].place.squared_distance_to(@last().place) <= reach * reach
  }
}

// How much of the path the player is kept waiting for. The page skips the rest.
pub fn Shot.ticks_to_watch(self) -> Int {
  spec is_in_sight = every ball in @path { ball.place.is_within_sight() }
  claim 0 <= result < @path.size

  // Once the ball will stay within 5 cm of its end, less rounding, at most a second is left.
  claim every tick in 0..@path.size {
    if is_in_sight and @stays_within(0.049999, tick) { result <= tick + 200 }
  }

  // Nothing is skipped of a ball that has only paused, or is still on its way.
  claim if is_in_sight and result < @path.size - 1 {
    result >= 200 and @stays_within(0.050001, result - 200)
  }

  last_away = @path.find_last_where(ball => is_away(ball.place, @last().place)) else -1
  min(last_away + 1 + ticks_a_second, @path.size - 1)
}

fn is_away(place: Vector, end: Vector) -> Bool {
  spec squared = place.squared_distance_to(end)
  claim if place.is_within_sight() and end.is_within_sight() {
    if result { squared > 0.049999 * 0.049999 } else { squared <= 0.050001 * 0.050001 }
  }

  place.distance_to(end) > settling_radius
}

// A shot's claims rest on this, so it's tied here to a circle, give or take rounding.
pub fn is_over_cup(ball: Ball, hole: Hole) -> Bool {
  spec squared = ball.place.squared_distance_to(hole.cup)
  claim if ball.place.is_within_sight() and hole.cup.is_within_sight() {
    if result { squared < 0.160001 * 0.160001 } else { squared > 0.159999 * 0.159999 }
  }

  ball.place.distance_to(hole.cup) < cup_radius
}

// The cup takes a ball that's under 1.6 m/s, unless the ground swallows it in that same tick.
spec fn drops(ball: Ball, hole: Hole) -> Bool {
  is_over_cup(ball, hole) and ball.speed < 1600 and ball.footing() != :sinking
}

pub fn Shot.new(hole: Hole, from: Vector, aim: Aim) -> Shot {
  claim terminates
  claim identical(result.path[0].place, from) and identical(result.path[0].heading, aim.heading())
  claim result.path[0].speed == aim.strength * 100
  claim every ball in result.path { identical(ball.ground, hole.ground_at(ball.place)) }

  // The ball never leaves the fairway, or goes into a post.
  claim if has_room(hole, from) {
    every ball in result.path { has_room(hole, ball.place) and hole.is_in_bounds(ball.place) }
  }

  // The ball drops at the first tick when it's gentle and over the cup, and at no other time.
  claim every i in 0..result.path.size - 1 { not drops(result.path[i], hole) }
  claim (result.ending == :holed) == drops(result.last(), hole)

  // Nobody sees a ball come to a stop over the cup and stay up.
  claim if result.ending == :at_rest { not is_over_cup(result.last(), hole) }

  var ball = Ball {
    place: from,
    heading: aim.heading(),
    speed: aim.speed(),
    ground: hole.ground_at(from),
  }

  var path = List<Ball>()
  loop {
    decreases (max(0, patience - path.size), ball.speed)
    invariant path.size <= patience or path.size + ball.speed <= patience + top_speed

    // With the ticks bounded, so is the distance, and so is its rounding.
    invariant is_reachable(ball.distance, path.size)

    path.push(ball)
    if ball.footing() == :sinking { return Shot { path, ending: :sunk } }
    if is_over_cup(ball, hole) and ball.speed < too_fast_for_cup {
      return Shot { path, ending: :holed }
    }

    // A ball that has stopped on a slope may yet roll back.
    next = ball.next(hole, feels_slopes: path.size < patience)
    if ball.speed == 0 and next.speed == 0 { return Shot { path, ending: :at_rest } }
    proof one_more_stride(ball.distance, next.distance, path.size - 1)
    ball = next
  }
}

// Even at top speed, a ball rolls under 33 mm in a tick.
spec fn is_reachable(distance: F64, ticks: Int) -> Bool {
  0.0 <= distance <= 500.0 and distance <= F64(ticks) * 0.033
}

proof fn one_more_stride(before: F64, after: F64, ticks: Int) {
  require 0 <= ticks <= patience + top_speed and is_reachable(before, ticks)
  claim if before <= after <= before + 0.0326 { is_reachable(after, ticks + 1) }
}
