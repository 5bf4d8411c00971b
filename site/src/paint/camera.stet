// Where the table goes on a canvas. On one that's taller than it's wide, the table stands upright,
// so that a phone's player putts up the screen.
import ../rules/hole { table_length, table_width }
import ../rules/vector { Vector, at }

// `scale` is in pixels to the meter.
pub data Camera { center: Vector, scale: F64, is_upright: Bool }

pub const table_center = at(table_length / 2.0, table_width / 2.0)

pub fn Camera.new(width: F64, height: F64) -> Camera {
  Camera {
    center: at(width / 2.0, height / 2.0),
    scale: min(max(width, height) / table_length, min(width, height) / table_width),
    is_upright: height > width,
  }
}

pub fn Camera.to_screen(self, place: Vector) -> Vector {
  offset = (place - table_center) * @scale
  @center + if @is_upright { at(offset.y, -offset.x) } else { offset }
}

pub fn Camera.to_table(self, pixel: Vector) -> Vector {
  offset = (pixel - @center) / @scale
  table_center + if @is_upright { at(-offset.y, offset.x) } else { offset }
}
