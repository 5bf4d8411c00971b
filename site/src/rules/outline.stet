// The shapes that a hole is made of. The ball and the painter use the same points, so the edge of a
// pool is exactly where it's drawn.
import math { tau }
import ./vector { Vector, at, toward }

const points_in_a_corner = 12
const points_in_a_blob = 120

// A closed polygon, with the corners of the box around it.
pub type Outline {
  pub readonly points: List<Vector>,
  pub readonly top_left: Vector,
  pub readonly bottom_right: Vector,
}

pub fn Outline.new(take points: List<Vector>) -> Outline {
  var low = points[0], high = points[0]
  for point in points {
    low = at(min(low.x, point.x), min(low.y, point.y))
    high = at(max(high.x, point.x), max(high.y, point.y))
  }

  Outline { points, top_left: low, bottom_right: high }
}

// A polygon whose corners are rounded off, starting up to `reach` meters before each.
pub fn rounded(corners: [(F64, F64)], reach: F64) -> Outline {
  places = corners.map(((x, y)) => at(x, y))
  var points = List<Vector>()
  for i, corner in places {
    start = short_of(corner, places[(i + places.size - 1) % places.size], reach)
    end = short_of(corner, places[(i + 1) % places.size], reach)
    for step in 0..points_in_a_corner {
      share = F64(step) / F64(points_in_a_corner - 1)
      points.push(
        start.part_way_to(corner, share).part_way_to(corner.part_way_to(end, share), share)
      )
    }
  }

  Outline(points)
}

// A corner may take up to half of each side, so that it never runs into the next one.
fn short_of(corner: Vector, neighbor: Vector, reach: F64) -> Vector {
  corner.part_way_to(neighbor, min(0.5, reach / corner.distance_to(neighbor)))
}

// An ellipse with a wavy edge, like something that was spilled. Its place decides where the waves
// fall, and a larger one has more of them.
pub fn blob(center: Vector, across: F64, down: F64, wave_height: F64 = 0.09) -> Outline {
  waves = (2.0 * (across + down)).round()
  Outline(List.filled_by(points_in_a_blob, i => {
    angle = tau * F64(i) / F64(points_in_a_blob)
    wave = wave_height
      * ((3.0 * angle + center.x).sin() + 0.7 * (waves * angle + center.x * center.y).sin())
    spoke = toward(angle)
    center + at(spoke.x * (across + wave), spoke.y * (down + wave))
  }))
}

fn Outline.box_is_within(self, reach: F64, point: Vector) -> Bool {
  @top_left.x - reach <= point.x <= @bottom_right.x + reach
    and @top_left.y - reach <= point.y <= @bottom_right.y + reach
}

// A point is inside if a line from it to the right crosses the edge an odd number of times.
pub fn Outline.contains(self, point: Vector) -> Bool {
  if not @box_is_within(0.0, point) { return false }

  var is_inside = false
  for i, from in @points {
    to = @points[if i == 0 { @points.size - 1 } else { i - 1 }]
    if (from.y > point.y) == (to.y > point.y) { continue }
    crossing = from.x + (to.x - from.x) * (point.y - from.y) / (to.y - from.y)
    if point.x < crossing { is_inside = not is_inside }
  }

  is_inside
}

// The closest point of the edge, if there's one within reach.
pub fn Outline.edge_near(self, point: Vector, reach: F64) -> Vector? {
  if not @box_is_within(reach, point) { return none }

  var closest: Vector? = none, shortest = reach
  for i, from in @points {
    to = @points[if i == 0 { @points.size - 1 } else { i - 1 }]
    if point.x < min(from.x, to.x) - reach or point.x > max(from.x, to.x) + reach { continue }
    candidate = closest_between(from, to, point)
    distance = candidate.distance_to(point)
    if distance < shortest { (closest, shortest) = (candidate, distance) }
  }

  closest
}

fn closest_between(from: Vector, to: Vector, point: Vector) -> Vector {
  side = to - from

  // Two rounded corners can meet, which leaves a side of no length.
  if side.dot(side) == 0.0 { return from }
  from.part_way_to(to, ((point - from).dot(side) / side.dot(side)).clamp(0.0, 1.0))
}
