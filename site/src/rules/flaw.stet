// What can keep a layout from being played.
import ./clearance { is_crowded }
import ./hole { Hole }
import ./layout { Layout, Marker }
import ./materials { Material }
import ./piece { steps_a_meter }
import ./vector { Vector }

pub type Flaw = off_fairway(Marker) | crowded(Marker) | soft_tee(Material) | too_close

pub fn Flaw.reason(self) -> Text {
  match self {
    :off_fairway(marker) => "The {marker.name} isn't on the fairway."
    :crowded(marker) => "The {marker.name} has to be 0.2 m clear of rails and posts."
    :soft_tee(material) => "The tee is on {material.label.lower_ascii()}, which can't hold a ball."
    :too_close => "The tee and the cup have to be at least 1 m apart."
  }
}

// This is README.md's rule, written apart from `flaw_in`.
pub spec fn is_playable(layout: Layout) -> Bool {
  hole = layout.hole()
  (across, down) = (5 * (layout.cup.x - layout.tee.x), 5 * (layout.cup.y - layout.tee.y))
  hole.ground_at(hole.tee).material is not :cornstarch | :custard
    and across * across + down * down >= 100 * 100
    and is_in_the_open(hole, hole.tee)
    and is_in_the_open(hole, hole.cup)
}

spec fn is_in_the_open(hole: Hole, place: Vector) -> Bool {
  hole.fairway.contains(place)
    and hole.fairway.edge_near(place, 0.2 - 1e-9) is none
    and every post in hole.posts {
      not post.contains(place) and post.edge_near(place, 0.2 - 1e-9) is none
    }
}

pub fn flaw_in(layout: Layout) -> Flaw? {
  claim (result is none) == is_playable(layout)

  hole = layout.hole()
  if misplacing(hole, hole.tee, :tee) is some(flaw) { return flaw }
  if misplacing(hole, hole.cup, :cup) is some(flaw) { return flaw }
  under_tee = hole.ground_at(hole.tee).material
  if not under_tee.holds_a_still_ball() { return :soft_tee(under_tee) }
  (across, down) = (layout.cup.x - layout.tee.x, layout.cup.y - layout.tee.y)
  if across * across + down * down < steps_a_meter * steps_a_meter { :too_close } else { none }
}

fn misplacing(hole: Hole, place: Vector, marker: Marker) -> Flaw? {
  if not hole.fairway.contains(place) { return :off_fairway(marker) }
  if is_crowded(hole, place, clearance.for_tee_and_cup) { :crowded(marker) } else { none }
}
