// Moving and resizing by dragging on the green.
import ./paint/camera { Camera }
import ./rules/hole { table_length, table_width }
import ./rules/layout { Layout, Part }
import ./rules/piece {
  Extent, Form, Spot, last_x, last_y, longest_side, meters, shortest_side, steps_a_meter,
}
import ./rules/vector { Vector, at }

// These are in pixels. A handle is caught from within `reach`, and a shorter drag than the slack is
// a tap, which mustn't cost a hole its par.
const reach = 20.0
const slack = 5.0

// A corner is given by the way that it lies from the center.
pub type Grip = middle | corner(Vector)

pub data Handle { part: Part, grip: Grip, pixel: Vector }

// A large piece's corners can be off the table, and a small one's too close to its middle to be
// told from it. So a corner's handle isn't always on the corner.
pub fn handles_of(layout: Layout, part: Part, camera: Camera) -> List<Handle> {
  center = layout.spot_of(part).place()
  middle = Handle { part, grip: :middle, pixel: camera.to_screen(center) }
  extent = layout.piece_at(part)?.form.extent() else return [middle]
  (nearest, margin) = (reach / camera.scale, 8.0 / camera.scale)
  [middle] + [at(-1.0, -1.0), at(1.0, -1.0), at(1.0, 1.0), at(-1.0, 1.0)].map(way => {
    x = center.x + way.x * max(meters(extent.width) / 2.0, nearest)
    y = center.y + way.y * max(meters(extent.height) / 2.0, nearest)
    place =
      at(min(max(x, margin), table_length - margin), min(max(y, margin), table_width - margin))
    Handle { part, grip: :corner(way), pixel: camera.to_screen(place) }
  })
}

// Posts are painted over slopes, and slopes over pools.
fn layer(form: Form) -> Int {
  match form {
    :patch(_, _) => 0
    :slope(_, _, _) => 1
    :post => 2
  }
}

// The selected piece can be caught by its handles even where it's covered.
fn handle_at(layout: Layout, selected: Part, camera: Camera, pixel: Vector) -> Handle? {
  handles = [selected, :marker(:tee), :marker(:cup)].flat_map(it => handles_of(layout, it, camera))
  if handles.min_by(it => it.pixel.distance_to(pixel)) is some(nearest)
      and nearest.pixel.distance_to(pixel) <= reach {
    return nearest
  }

  var top: Size? = none
  for index, piece in layout.pieces {
    is_higher = top is not some(below) or layer(piece.form) >= layer(layout.pieces[below].form)
    if is_higher and piece.outline().contains(camera.to_table(pixel)) { top = index }
  }

  Handle { part: :piece(try top), grip: :middle, pixel }
}

// `pointer` tells this finger from any other. `to` is none until the drag is more than a tap.
pub data Drag {
  pointer: Int,
  camera: Camera,
  held: Handle,
  before: Layout,
  from: Vector,
  to: Vector? = none,
}

pub fn grab(layout: Layout, selected: Part, pointer: Int, camera: Camera, pixel: Vector) -> Drag? {
  Drag {
    pointer,
    camera,
    held: try handle_at(layout, selected, camera, pixel),
    before: layout,
    from: pixel,
  }
}

pub fn Drag.move_to(edit self, pixel: Vector) {
  if @to is not none or @from.distance_to(pixel) > slack { @to = pixel }
}

// The layout as it would be if the drag ended here. A piece is resized about its center.
pub fn Drag.layout(self) -> Layout {
  to = @to else return @before
  shift = (@camera.to_table(to) - @camera.to_table(@from)) * F64(steps_a_meter)
  if @held.grip is :corner(way)
      and @held.part is :piece(index)
      and @before.pieces[index].form.extent() is some(extent) {
    resized = Extent {
      width: shifted(extent.width, 2.0 * way.x * shift.x, shortest_side, longest_side),
      height: shifted(extent.height, 2.0 * way.y * shift.y, shortest_side, longest_side),
    }

    return @before.reshaped(index, @before.pieces[index].form.resized(resized))
  }

  spot = @before.spot_of(@held.part)
  @before.moved(@held.part, Spot {
    x: shifted(spot.x, shift.x, 0, last_x),
    y: shifted(spot.y, shift.y, 0, last_y),
  })
}

// A drag that goes past a limit stops at it.
fn shifted(steps: Int, shift: F64, least: Int, most: Int) -> Int {
  (F64(steps) + shift).round().to_int_clamped(least, most)
}
