// Where a player may put the ball down, which is wherever a lie can be.
import ./ball { radius }
import ./clearance { has_room, is_crowded }
import ./hole { Hole }
import ./materials { Material }
import ./piece { Spot, X, Y, steps }
import ./shot { cup_radius }
import ./vector { Vector }

pub type Refusal = off_fairway | crowded | soft(Material) | over_cup

pub fn Refusal.reason(self) -> Text {
  match self {
    :off_fairway => "That isn't on the fairway."
    :crowded => "That's too close to a rail or a post."
    :soft(material) => "That's on {material.label.lower_ascii()}, which can't hold a ball."
    :over_cup => "That's over the cup."
  }
}

// This is none for a place that's off the table.
pub fn spot_nearest(place: Vector) -> Spot? {
  Spot { x: try X.of(try steps(place.x)), y: try Y.of(try steps(place.y)) }
}

// This is README.md's rule, written apart from `refusal_at`.
pub spec fn can_be_a_lie(hole: Hole, place: Vector) -> Bool {
  hole.ground_at(place).material is not :cornstarch | :custard
    and place.distance_to(hole.cup) >= 0.16
    and has_room(hole, place)
    and hole.fairway.edge_near(place, radius / 2.0) is none
    and every post in hole.posts { post.edge_near(place, radius / 2.0) is none }
}

pub fn refusal_at(hole: Hole, place: Vector) -> Refusal? {
  claim (result is none) == can_be_a_lie(hole, place)

  if not hole.fairway.contains(place) { return :off_fairway }
  if is_crowded(hole, place, clearance.for_the_ball) { return :crowded }
  material = hole.ground_at(place).material
  if not material.holds_a_still_ball() { return :soft(material) }
  if place.distance_to(hole.cup) >= cup_radius { none } else { :over_cup }
}
