// The ball, its trail, the flag, and the marks on a shot. They're painted in pixels, so that they
// stay upright and lit from above whichever way the table is turned.
import browser
import ../rules/ball { Ball }
import ../rules/materials { Footing }
import ../rules/vector { Vector, at }
import ./camera { Camera }
import ./colors
import ./marks { Area, tag_area }
import ./surface {
  Pen, Surface, disc, fill, label, line, ring, set_font, trace_circle, trace_shape,
}

// On a small screen the ball is drawn larger than life, so that it can be seen.
pub fn ball_radius(camera: Camera) -> F64 { max(ball.radius * 1.15 * camera.scale, 5.5) }

pub fn paint_ball(pen: Pen, center: Vector, radius: F64) {
  disc(pen, center + at(0.25, 0.4) * radius, radius, "#00000045")
  shine = center - at(0.35, 0.4) * radius
  skin = pen.create_radial_gradient(shine.x, shine.y, 0, shine.x, shine.y, radius * 1.5)
  skin.add_color_stop(0, "#ffe2c4")
  skin.add_color_stop(0.35, colors.ball_orange)
  skin.add_color_stop(1, "#c93a0a")
  trace_circle(pen, center, radius)
  pen.fill_style = skin
  pen.fill()
  ring(pen, center, radius, "#4a1500", 1.0)
}

pub fn paint_marker(pen: Pen, center: Vector, radius: F64) {
  ring(pen, center, radius + 3.0, colors.ink, 5.0)
  ring(pen, center, radius + 3.0, colors.chalk, 2.5)
}

pub fn paint_cross(pen: Pen, center: Vector) {
  for (color, width) in [(colors.ink, 6.0), (colors.signal(:sinking), 3.0)] {
    for arm in [at(6.0, 6.0), at(6.0, -6.0)] {
      line(pen, [center - arm, center + arm], color, width)
    }
  }
}

// A cross where the ball sank, and a tag with the shot's title.
pub fn paint_fault(surface: Surface, place: Vector, text: Str, figure: Area? = none) {
  pen = surface.pen
  set_font(pen, 13, weight: 700)
  tag = tag_area(place, pen.measure_text(text).width + 18.0, surface.width, figure)
  paint_tag(pen, tag, text, colors.signal(:sinking), colors.ink)
  paint_cross(pen, place)
}

pub fn paint_tag(pen: Pen, area: Area, text: Str, color: Str, text_color: Str) {
  height = area.bottom - area.top
  pen.begin_path()
  pen.round_rect(area.left, area.top, area.right - area.left, height, height / 2.0)
  fill(pen, color)
  label(pen, text, area.center() + at(0.0, 0.5), text_color)
}

pub fn path_color(footing: Footing) -> Literal {
  if footing == :firm { colors.chalk } else { colors.signal(footing) }
}

// A line through a path that's white where the ground was firm, and amber where the ball bogged.
pub fn paint_path(pen: Pen, path: [Ball], width: F64, position: fn(Ball) -> Vector) {
  points = path.map(ball => position(ball))
  line(pen, points, "{colors.ink}70", width + 2.5)
  var start = 0
  for end in 1..path.size {
    footing = path[start].footing()
    if end < path.size - 1 and path[end].footing() == footing { continue }
    line(pen, points[start..end + 1], path_color(footing), width)
    start = end
  }
}

pub fn paint_flag(pen: Pen, camera: Camera, cup: Vector, clock: F64) {
  foot = camera.to_screen(cup)
  height = max(0.7 * camera.scale, 34.0)
  top = foot - at(0.0, height)
  line(pen, [foot, foot + at(0.55, 0.2) * height], "#00000030", 2.5)

  var upper = List<Vector>(), lower = List<Vector>()
  for step in 0..=8 {
    share = F64(step) / 8.0
    middle =
      top + at(0.55 * share, 0.17 + 0.05 * share * (5.0 * share - 4.0 * clock).sin()) * height
    upper.push(middle - at(0.0, 0.17 * (1.0 - share) * height))
    lower.push(middle + at(0.0, 0.17 * (1.0 - share) * height))
  }

  trace_shape(pen, upper + lower.reversed())
  fill(pen, "#ff4757")
  line(pen, [foot, top], colors.chalk, 2.5)
}
