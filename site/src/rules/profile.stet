// What the strip plots: a path's speeds, against the ground that it crosses and that lies ahead.
import ./ball { Ball, radius }
import ./hole { Hole, table_length }
import ./materials { Material }
import ./shot { Aim, Shot, is_over_cup }
import ./vector { Vector }

// A player who's aiming is shown this many meters of the shot, and has to judge the rest.
pub const forecast_length = 2.5

const scouting_step = 0.02

pub type Tilt = level | downhill | uphill

// A run of one kind of ground. Distances here are in meters from where the ball was struck.
pub data Stretch { from: F64, to: F64, material: Material, tilt: Tilt }

// `length` is how far the strip's axis goes, and `cups` has each part of the line that's over the
// cup.
pub data Profile { path: List<Ball>, stretches: List<Stretch>, cups: List<(F64, F64)>, length: F64 }

pub fn of_shot(hole: Hole, shot: Shot) -> Profile { of_path(hole, shot.path) }

pub fn of_aim(hole: Hole, lie: Vector, aim: Aim) -> Profile {
  of_path(hole, Shot(hole, lie, aim).path.filter(ball => ball.distance <= forecast_length))
}

fn of_path(hole: Hole, path: [Ball]) -> Profile {
  end = path[path.size - 1]
  length = max(table_length, (end.distance + 0.5).ceil())
  route = path + straight_on(hole, end, length)
  Profile { path, stretches: stretches(route), cups: cup_crossings(hole, route), length }
}

// Where a ball would be if it carried straight on, as far as the next rail.
fn straight_on(hole: Hole, from: Ball, length: F64) -> List<Ball> {
  var ahead = List<Ball>(), ball = from
  while ball.distance + scouting_step <= length {
    if hole.away_from_rail(ball.place, radius) is some(away) and away.dot(ball.heading) < 0.0 {
      break
    }

    ball.place += ball.heading * scouting_step
    ball.distance += scouting_step
    ball.ground = hole.ground_at(ball.place)
    ahead.push(ball)
  }

  ahead
}

fn tilt_under(ball: Ball) -> Tilt {
  pull = ball.ground.slope else return :level
  if pull.dot(ball.heading) >= 0.0 { :downhill } else { :uphill }
}

fn stretches(route: [Ball]) -> List<Stretch> {
  var found = List<Stretch>()
  for ball in route {
    (material, tilt) = (ball.ground.material, tilt_under(ball))
    if not found.is_empty() {
      edit current = found[found.size - 1]
      current.to = ball.distance
      if current.material == material and current.tilt == tilt { continue }
    }

    found.push(Stretch { from: ball.distance, to: ball.distance, material, tilt })
  }

  found
}

fn cup_crossings(hole: Hole, route: [Ball]) -> List<(F64, F64)> {
  var crossings = List<(F64, F64)>(), was_over = false
  for ball in route {
    is_over = is_over_cup(ball, hole)
    if is_over and not was_over { crossings.push((ball.distance, ball.distance)) }
    if is_over { crossings[crossings.size - 1].1 = ball.distance }
    was_over = is_over
  }

  crossings
}

// The ball as it first reached a distance, or as it ended if it never got that far.
pub fn Profile.ball_at(self, distance: F64) -> Ball {
  @path[min(@path.partition_point(ball => ball.distance < distance), @path.size - 1)]
}
