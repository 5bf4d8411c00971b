// Where the marks of a sinking go on a canvas, in pixels, so that none of them hides another.
import ../rules/vector { Vector, at }

const tag_height = 24.0

pub data Area { left: F64, top: F64, right: F64, bottom: F64 }

pub fn area_around(center: Vector, width: F64, height: F64) -> Area {
  Area {
    left: center.x - width / 2.0,
    top: center.y - height / 2.0,
    right: center.x + width / 2.0,
    bottom: center.y + height / 2.0,
  }
}

pub fn Area.center(self) -> Vector { at((@left + @right) / 2.0, (@top + @bottom) / 2.0) }

pub fn Area.overlaps(self, other: Area) -> Bool {
  @left < other.right and other.left < @right and @top < other.bottom and other.top < @bottom
}

// The cross, with a little room around it.
pub fn cross_area(place: Vector) -> Area { area_around(place, 22.0, 22.0) }

// The label of the threshold that was broken steps aside if the cross is in its way.
pub fn figure_area(wanted: Area, place: Vector, canvas_width: F64) -> Area {
  claim not result.overlaps(cross_area(place))

  (cross, width) = (cross_area(place), wanted.right - wanted.left)
  if not wanted.overlaps(cross) { return wanted }
  if cross.right + width <= canvas_width {
    Area { ..wanted, left: cross.right, right: cross.right + width }
  } else {
    Area { ..wanted, left: cross.left - width, right: cross.left }
  }
}

// The tag stays on the canvas. It's to the right, where it doesn't hide the curve that led there.
// `figure` is the label of the threshold that was broken, if this canvas has one.
pub fn tag_area(place: Vector, width: F64, canvas_width: F64, figure: Area?) -> Area {
  claim if figure is some(it) { not result.overlaps(it) }

  x = min(place.x + 6.0 + width / 2.0, canvas_width - width / 2.0)
  wanted =
    area_around(at(x, place.y + if place.y < 40.0 { 23.0 } else { -23.0 }), width, tag_height)
  avoided = figure else return wanted
  if not wanted.overlaps(avoided) { return wanted }

  // It goes above both the cross and the figure, or if there's no room there, below them.
  cross = cross_area(place)
  above = if cross.top < avoided.top { cross.top } else { avoided.top }
  below = if cross.bottom > avoided.bottom { cross.bottom } else { avoided.bottom }
  if above >= tag_height {
    Area { ..wanted, top: above - tag_height, bottom: above }
  } else {
    Area { ..wanted, top: below, bottom: below + tag_height }
  }
}
