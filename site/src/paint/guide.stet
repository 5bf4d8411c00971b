// What the green shows of a putt that's being aimed.
import browser
import ../rules/ball { Ball }
import ../rules/profile { forecast_length }
import ../rules/shot { Aim, strongest }
import ../rules/vector { Vector, at }
import ./camera { Camera }
import ./colors
import ./sprites
import ./surface { Pen, disc, line, ring }

const dot_spacing = 0.17

pub fn paint_forecast(pen: Pen, camera: Camera, path: [Ball]) {
  size = sprites.ball_radius(camera)
  var next_dot = dot_spacing
  for ball in path {
    if ball.distance < next_dot { continue }
    next_dot += dot_spacing
    radius = size * (0.46 - 0.24 * ball.distance / forecast_length)
    disc(pen, camera.to_screen(ball.place), radius + 1.2, "{colors.ink}a0")
    disc(pen, camera.to_screen(ball.place), radius, sprites.path_color(ball.footing()))
  }

  end = path[path.size - 1]
  if end.footing() == :sinking { sprites.paint_cross(pen, camera.to_screen(end.place)) }
}

// The putter is drawn further back for a stronger putt.
pub fn paint_putter(pen: Pen, camera: Camera, lie: Vector, aim: Aim) {
  ball = camera.to_screen(lie)
  size = sprites.ball_radius(camera)
  back = (ball - camera.to_screen(lie + aim.heading())) / camera.scale
  head = ball + back * size * (1.8 + 5.0 * F64(aim.strength) / F64(strongest))
  across = at(-back.y, back.x) * size * 1.7
  line(pen, [ball, head], "#ffffff40", size * 1.6)
  line(pen, [head - across, head + across], colors.ink, size + 2.5)
  line(pen, [head - across, head + across], "#dfe5ee", size)
  line(pen, [head - back * size * 0.3, head + back * size * 0.3], colors.ball_orange, 2.0)
}

// The ring shows where to go back to, to call the putt off.
pub fn paint_pull(pen: Pen, from: Vector, to: Vector) {
  line(pen, [from, to], "{colors.ink}55", 2.0)
  ring(pen, from, 12.0, "{colors.ink}80", 2.0)
  disc(pen, to, 4.0, "{colors.ink}a0")
}
