// Where the marks of a sinking go on a canvas, in pixels, so that none of them hides another.
import ../rules/vector { Vector, at }

pub data Area { left: F64, top: F64, right: F64, bottom: F64 }

pub fn area_around(center: Vector, width: F64, height: F64) -> Area {
  Area {
    left: center.x - width / 2.0,
    top: center.y - height / 2.0,
    right: center.x + width / 2.0,
    bottom: center.y + height / 2.0,
  }
}

pub fn Area.center(self) -> Vector { at((@left + @right) / 2.0, (@top + @bottom) / 2.0) }

pub fn Area.overlaps(self, other: Area) -> Bool {
  @left < other.right and other.left < @right and @top < other.bottom and other.top < @bottom
}

// The tag stays on the canvas. It's to the right, where it doesn't hide the curve that led there.
// `figure` is the label of the threshold that was broken, if this canvas has one.
pub fn tag_area(place: Vector, width: F64, canvas_width: F64, figure: Area?) -> Area {
  claim if figure is some(it) { not result.overlaps(it) }

  x = min(place.x + 6.0 + width / 2.0, canvas_width - width / 2.0)
  area_around(at(x, place.y + if place.y < 40.0 { 23.0 } else { -23.0 }), width, 24.0)
}
