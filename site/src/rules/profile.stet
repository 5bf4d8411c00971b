// What the strip plots: a path's speeds, against the ground that it crosses and that lies ahead.
import ./ball { Ball, radius }
import ./hole { Hole, table_length }
import ./materials { Material }
import ./shot { Aim, Shot, is_in_order, is_over_cup }
import ./vector { Vector }

// A player who's aiming is shown this many meters of the shot, and has to judge the rest.
pub const forecast_length = 2.5

const scouting_step = 0.02

pub type Tilt = level | downhill | uphill

// A run of one kind of ground. Distances here are in meters from where the ball was struck.
pub data Stretch { from: F64, to: F64, material: Material, tilt: Tilt }

// `length` is how far the strip's axis goes, and `cups` has each part of the line that's over the
// cup.
pub type Profile {
  pub readonly path: List<Ball>,
  pub readonly stretches: List<Stretch>,
  pub readonly cups: List<(F64, F64)>,
  pub readonly length: F64,
}
  claim @path.size > 0 and is_in_order(@path)
  // The stretches run from the strike without a gap or an overlap, and they fit on the axis.
  claim @stretches.size > 0 and are_end_to_end(@stretches)
  claim @stretches[0].from == 0.0 and @stretches[@stretches.size - 1].to <= @length
  claim map_the_ground(@stretches, @path)

spec fn are_end_to_end(stretches: [Stretch]) -> Bool {
  (every stretch in stretches { stretch.from <= stretch.to })
    and every i in 1..stretches.size { stretches[i - 1].to == stretches[i].from }
}

spec fn Stretch.is_the_ground_under(self, ball: Ball) -> Bool {
  @material == ball.ground.material and @tilt == tilt_under(ball)
}

// At every tick, the ball is over a stretch of the ground that it was on, and inside no other.
spec fn map_the_ground(stretches: [Stretch], path: [Ball]) -> Bool {
  every ball in path {
    (any stretch in stretches {
      stretch.from <= ball.distance <= stretch.to and stretch.is_the_ground_under(ball)
    })
      and every stretch in stretches {
        if stretch.from < ball.distance < stretch.to { stretch.is_the_ground_under(ball) }
      }
  }
}

// The same goes for the slots that stand for the cup.
spec fn map_the_cup(cups: [(F64, F64)], hole: Hole, path: [Ball]) -> Bool {
  every ball in path {
    if is_over_cup(ball, hole) {
      any (from, to) in cups { from <= ball.distance <= to }
    } else {
      every (from, to) in cups { not (from < ball.distance < to) }
    }
  }
}

pub fn of_shot(hole: Hole, shot: Shot) -> Profile {
  claim identical(result.path, shot.path)
  claim identical(result.end(), shot.last())
  claim map_the_cup(result.cups, hole, shot.path)

  of_path(hole, shot.path)
}

// The forecast is the start of the very shot that this aim would play.
pub fn of_aim(hole: Hole, lie: Vector, aim: Aim) -> Profile {
  spec whole = Shot(hole, lie, aim).path
  claim result.path.size <= whole.size and identical(result.path[..], whole[..result.path.size])
  claim every i, ball in whole { (i < result.path.size) == (ball.distance <= 2.5) }

  path = Shot(hole, lie, aim).path
  of_path(hole, path[..path.partition_point(ball => ball.distance <= forecast_length)])
}

fn of_path(hole: Hole, path: [Ball]) -> Profile {
  proved require path.size > 0 and path[0].distance == 0.0 and is_in_order(path)
  proved require path[path.size - 1].distance <= 500.0
  claim identical(result.path[..], path) and map_the_cup(result.cups, hole, path)

  end = path[path.size - 1]
  length = max(table_length, (end.distance + 0.5).ceil())
  route = path + straight_on(hole, end, length)
  Profile { path, stretches: stretches(route), cups: cup_crossings(hole, route), length }
}

// Where a ball would be if it carried straight on, as far as the next rail.
fn straight_on(hole: Hole, from: Ball, length: F64) -> List<Ball> {
  proved require 0.0 <= from.distance <= length <= 1000.0
  claim is_in_order(result)
  claim every ball in result { from.distance <= ball.distance <= length }
  claim every ball in result { identical(ball.ground, hole.ground_at(ball.place)) }

  var ahead = List<Ball>(), ball = from
  while ball.distance + scouting_step <= length {
    invariant from.distance <= ball.distance <= length and is_in_order(ahead)
    invariant every it in ahead { from.distance <= it.distance <= ball.distance }

    if hole.away_from_rail(ball.place, radius) is some(away) and away.dot(ball.heading) < 0.0 {
      break
    }

    ball.place += ball.heading * scouting_step
    ball.distance += scouting_step
    ball.ground = hole.ground_at(ball.place)
    ahead.push(ball)
  }

  ahead
}

fn tilt_under(ball: Ball) -> Tilt {
  claim (result == :level) == (ball.ground.slope is none)
  claim if ball.ground.slope is some(pull) {
    (result == :downhill) == (pull.x * ball.heading.x + pull.y * ball.heading.y >= 0.0)
  }

  pull = ball.ground.slope else return :level
  if pull.dot(ball.heading) >= 0.0 { :downhill } else { :uphill }
}

fn stretches(route: [Ball]) -> List<Stretch> {
  proved require route.size > 0 and is_in_order(route)
  claim result.size > 0 and are_end_to_end(result) and map_the_ground(result, route)
  claim result[0].from == route[0].distance
    and result[result.size - 1].to == route[route.size - 1].distance

  var found = List<Stretch>()
  for i, ball in route {
    invariant found.is_empty() == (i == 0) and are_end_to_end(found)
    invariant every stretch in found { stretch.to <= route[i - 1].distance }
    invariant if found.last() is some(last) {
      found[0].from == route[0].distance
        and last.to == route[i - 1].distance
        and last.is_the_ground_under(route[i - 1])
    }

    invariant map_the_ground(found, route[..i])

    (material, tilt) = (ball.ground.material, tilt_under(ball))
    if not found.is_empty() {
      edit current = found[found.size - 1]
      current.to = ball.distance
      if current.material == material and current.tilt == tilt { continue }
    }

    found.push(Stretch { from: ball.distance, to: ball.distance, material, tilt })
  }

  found
}

fn cup_crossings(hole: Hole, route: [Ball]) -> List<(F64, F64)> {
  proved require is_in_order(route)
  claim map_the_cup(result, hole, route)

  var crossings = List<(F64, F64)>(), was_over = false
  for i, ball in route {
    invariant every (from, to) in crossings { i > 0 and from <= to <= route[i - 1].distance }
    invariant if was_over {
      crossings.last() is some((_, to)) and to == route[i - 1].distance
    }

    invariant if was_over and crossings.last() is some((from, _)) {
      every it in route[..i] { is_over_cup(it, hole) or it.distance <= from }
    }

    invariant map_the_cup(crossings, hole, route[..i])

    is_over = is_over_cup(ball, hole)
    if is_over and not was_over { crossings.push((ball.distance, ball.distance)) }
    if is_over { crossings[crossings.size - 1].1 = ball.distance }
    was_over = is_over
  }

  crossings
}

// Where the curve ends, which is where a sinking is marked.
pub fn Profile.end(self) -> read Ball { @path[@path.size - 1] }

// The stretch that the curve ends on. One that ends at an edge is on the ground past that edge.
pub fn Profile.last_stretch(self) -> Stretch {
  claim result.material == @end().ground.material and result.from <= @end().distance <= result.to

  end = @end()
  @stretches.last_where(
    it => it.material == end.ground.material and it.from <= end.distance <= it.to
  ) else panic("the stretches map the whole curve")
}

// The start of another shot from the same lie, for as long as it can be plotted on this strip.
// Another strength can take another route, off a curved rail or across a slope.
pub fn Profile.shared_part(self, path: [Ball]) -> [Ball] {
  claim result.size <= path.size and identical(result, path[..result.size])
  claim every ball in result { @shows_ground_of(ball) }
  claim if result.size < path.size { not @shows_ground_of(path[result.size]) }

  path[..path.find_where(ball => not @shows_ground_of(ball)) else path.size]
}

// Two shots find the edge of a pool at different ticks, so this allows 10 cm either way.
fn Profile.shows_ground_of(self, ball: Ball) -> Bool {
  ball.distance <= @length and @stretches.any(it => {
    it.material == ball.ground.material and it.from - 0.1 <= ball.distance <= it.to + 0.1
  })
}

// The ball as it first reached a distance, or as it ended if it never got that far.
pub fn Profile.ball_at(self, distance: F64) -> Ball {
  claim identical(result, @path.first_where(ball => not (ball.distance < distance)) else @end())

  @path[min(@path.partition_point(ball => ball.distance < distance), @path.size - 1)]
}
