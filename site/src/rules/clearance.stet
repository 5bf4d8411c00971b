// What it means for a place to be clear of the rails and posts.
import ./ball { radius }
import ./hole { Hole }
import ./vector { Vector }

// A rail may give a little, but only by half the ball's radius. What's left is more than a stride,
// so the ball can't step over one.
pub const for_the_ball = radius / 2.0

// This is 0.2 m, less a hair so that rounding can't refuse a place that's exactly that far.
pub const for_tee_and_cup = 0.2 - 1e-9

// Whether a place is in a post, or nearer than `clearance` to the edge of a rail or a post. This
// judges every place that a player chooses.
pub fn is_crowded(hole: Hole, place: Vector, clearance: F64) -> Bool {
  hole.fairway.edge_near(place, clearance) is not none
    or hole.posts.any(post => post.contains(place) or post.edge_near(place, clearance) is not none)
}

// Whether a ball that's in play can be here: it's on the fairway, and isn't crowded.
//
// There's one exception. A place that's right on an edge has room, since no direction leads away
// from it. Nobody may put a ball there, but a saved lie that's there still opens.
pub fn has_room(hole: Hole, place: Vector) -> Bool {
  claim if hole.fairway.contains(place) and not is_crowded(hole, place, for_the_ball) { result }
  claim if result { hole.is_in_bounds(place) }

  hole.is_in_bounds(place) and hole.away_from_rail(place, for_the_ball) is none
}
