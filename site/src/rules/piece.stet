// The pools, islands, posts and slopes that a hole is put together from. They're measured in whole
// steps of 5 cm, so the same pieces make the same hole wherever they're saved or sent.
import ./materials { Material }
import ./outline { Outline, blob, rounded }
import ./shot { Line }
import ./vector { Vector, at }

pub const steps_a_meter = 20

pub fn meters(steps: Int) -> F64 { F64(steps) / F64(steps_a_meter) }

// The nearest step to a length.
pub fn steps(length: F64) -> Int? { (length * F64(steps_a_meter)).round().to_int() }

// A place on the table, from its top left corner.
pub const last_x = 200
pub const last_y = 100
pub type X = Int where 0 <= it <= last_x
pub type Y = Int where 0 <= it <= last_y
pub data Spot { x: X, y: Y }

pub fn Spot.place(self) -> Vector { at(meters(@x), meters(@y)) }

// A piece's whole width and height.
pub const shortest_side = 10
pub const longest_side = 200
pub type Side = Int where shortest_side <= it <= longest_side
pub data Extent { width: Side, height: Side }

// How hard a slope pulls, in tenths of a meter a second squared.
pub const gentlest = 5
pub const steepest = 30
pub type Steepness = Int where gentlest <= it <= steepest

// A patch of turf is an island, and any other is a pool.
pub type Form =
  | patch(material: Material, extent: Extent)
  | slope(extent: Extent, direction: Line, steepness: Steepness)
  | post

pub fn Form.label(self) -> Str {
  match self {
    :patch(:turf, _) => "Turf island"
    :patch(material, _) => material.label
    :slope(_, _, _) => "Slope"
    :post => "Post"
  }
}

// A post has one size.
pub fn Form.extent(self) -> Extent? {
  match self {
    :patch(_, extent) | :slope(extent, _, _) => extent
    :post => none
  }
}

pub fn Form.resized(self, extent: Extent) -> Form {
  match self {
    :patch(material, _) => :patch(material, extent)
    :slope(_, direction, steepness) => :slope(extent, direction, steepness)
    :post => :post
  }
}

pub data Piece { center: Spot, form: Form }

const post_radius = 0.24

pub fn Piece.outline(self) -> Outline {
  match @form {
    :patch(_, extent) =>
      blob(@center.place(), meters(extent.width) / 2.0, meters(extent.height) / 2.0)
    :slope(extent, _, _) => {
      (left, right) = ends(@center.x, extent.width)
      (top, bottom) = ends(@center.y, extent.height)
      rounded([(left, top), (right, top), (right, bottom), (left, bottom)], 0.0)
    }
    :post => blob(@center.place(), post_radius, post_radius, wave_height: 0.0)
  }
}

fn ends(middle: Int, side: Side) -> (F64, F64) {
  (meters(2 * middle - side) / 2.0, meters(2 * middle + side) / 2.0)
}
