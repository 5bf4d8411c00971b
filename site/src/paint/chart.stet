// The strip's chart. Each stretch of ground is a column, colored by what it does at each speed, so
// a good shot is a curve that stays out of the red.
import browser
import ../rules/ball { Ball }
import ../rules/materials { Band, speed_text, top_speed }
import ../rules/profile { Profile, Stretch }
import ../rules/shot { too_fast_for_cup }
import ../rules/vector { Vector, at }
import ./colors
import ./marks { Area, area_around, cross_area, figure_area }
import ./sprites
import ./surface { Pen, Surface, fill, label, line, set_font, stroke, trace_shape }

const ribbon_height = 17.0
const faint = "#b9aec8"

// The box that the curve is plotted in, in pixels, and the distance at its right edge.
pub data Axes { left: F64, right: F64, top: F64, bottom: F64, length: F64 }

pub fn Axes.new(width: F64, height: F64, length: F64) -> Axes {
  Axes { left: 40.0, right: max(width - 16.0, 41.0), top: 4.0, bottom: height - 36.0, length }
}

fn Axes.x(self, distance: F64) -> F64 { @left + (@right - @left) * distance / @length }
fn Axes.y(self, speed: Int) -> F64 { @bottom + (@top - @bottom) * F64(speed) / F64(top_speed) }

pub fn Axes.point(self, ball: Ball) -> Vector { at(@x(ball.distance), @y(ball.speed)) }
pub fn Axes.distance_at(self, x: F64) -> F64 { (x - @left) / (@right - @left) * @length }

// `fault` is the stretch that `paint_fault` will label, if there is one.
pub fn paint_ground(pen: Pen, axes: Axes, profile: Profile, fault: Stretch?) {
  paint_grid(pen, axes)
  for stretch in profile.stretches {
    for band in stretch.material.bands() { paint_band(pen, axes, stretch, band) }
    paint_thresholds(pen, axes, stretch, is_labeled: stretch != fault)
    paint_ribbon(pen, axes, stretch)
  }

  if profile.stretches.last() is some(last) { paint_far_rail(pen, axes, last.to) }
  for (from, to) in profile.cups { paint_cup(pen, axes, from, to) }
}

fn paint_grid(pen: Pen, axes: Axes) {
  set_font(pen, 11, weight: 500)
  for speed in 0..=6 by 2 {
    y = axes.y(speed * 1000)
    line(pen, [at(axes.left, y), at(axes.right, y)], "#ffffff16", 1.0)
    label(
      pen,
      if speed == 6 { "6 m/s" } else { "{speed}" },
      at(axes.left - 7.0, y),
      faint,
      align: :right,
    )
  }

  for meter in 0..=axes.length.to_int_clamped(0, 200) by axes.meters_between_labels() {
    label(pen, "{meter} m", at(axes.x(F64(meter)), axes.bottom + ribbon_height + 12.0), faint)
  }
}

// Slopes can keep a ball rolling round a made hole for much farther than any shot on the course.
fn Axes.meters_between_labels(self) -> Int {
  steps: List<Int> = if @length <= 25.0 { [1, 2] } else { [5, 10, 20, 50] }
  steps.first_where(step => @x(F64(step)) - @left >= 40.0) else steps[steps.size - 1]
}

fn paint_band(pen: Pen, axes: Axes, stretch: Stretch, band: Band) {
  (left, right) = (axes.x(stretch.from), axes.x(stretch.to))
  (top, bottom) = (axes.y(band.below), axes.y(band.from))
  opacity = match band.footing {
    :firm => "1a"
    :bogging => "70"
    :sinking => "78"
  }

  pen.begin_path()
  pen.rect(left, top, right - left, bottom - top)
  fill(pen, "{colors.signal(band.footing)}{opacity}")
  if band.footing == :sinking { hatch(pen, at(left, top), at(right, bottom)) }
}

// This fills the current path with stripes, so that red isn't the only sign of danger.
fn hatch(pen: Pen, top_left: Vector, bottom_right: Vector) {
  height = bottom_right.y - top_left.y
  pen.save()
  pen.clip()
  pen.begin_path()
  var x = top_left.x - height
  while x < bottom_right.x {
    pen.move_to(x, bottom_right.y)
    pen.line_to(x + height, top_left.y)
    x += 8.0
  }

  stroke(pen, "{colors.ink}38", 2.0)
  pen.restore()
}

fn threshold(sinking: Band) -> Int {
  if sinking.from == 0 { sinking.below } else { sinking.from }
}

// The second is for a stretch that's too narrow for the first.
fn threshold_labels(sinking: Band) -> List<Text> {
  speed = speed_text(threshold(sinking))
  ["sinks {if sinking.from == 0 { "under" } else { "from" }} {speed}", speed]
}

fn sinking_band(stretch: Stretch) -> Band? {
  stretch.material.bands().first_where(it => it.footing == :sinking)
}

// The speed at which the ball sinks is written at the bottom of the red.
fn Axes.label_row(self, sinking: Band) -> F64 { @y(sinking.from) - 8.0 }

fn paint_thresholds(pen: Pen, axes: Axes, stretch: Stretch, is_labeled: Bool) {
  band = sinking_band(stretch) else return
  (left, right, y) = (axes.x(stretch.from), axes.x(stretch.to), axes.y(threshold(band)))
  line(pen, [at(left, y), at(right, y)], colors.signal(:sinking), 1.5)
  if not is_labeled { return }
  set_font(pen, 11)
  label_to_fit(pen, threshold_labels(band), left, right, axes.label_row(band), colors.chalk)
}

// The threshold that was broken is written however narrow its stretch is, and over all else.
pub fn paint_fault(surface: Surface, axes: Axes, stretch: Stretch, ball: Ball, title: Str) {
  (pen, place) = (surface.pen, axes.point(ball))
  set_font(pen, 11)
  (text, figure) =
    broken_threshold(axes, stretch, place, surface.width, it => pen.measure_text(it).width)
  sprites.paint_fault(surface, place, title, figure: figure)
  set_font(pen, 11)
  sprites.paint_tag(pen, figure, text, colors.ink, colors.chalk)
}

// The label's text and its area. It only has its words if they fit, and are clear of the cross.
fn broken_threshold(
  axes: Axes,
  stretch: Stretch,
  place: Vector,
  canvas_width: F64,
  width_of: fn(Str) -> F64,
) -> (Text, Area) {
  band = sinking_band(stretch) else panic("nothing sinks in turf")
  [words, figure] = threshold_labels(band) else panic("a threshold has two labels")
  (left, right) = (axes.x(stretch.from), axes.x(stretch.to))
  middle = at((left + right) / 2.0, axes.label_row(band))
  whole = area_around(middle, width_of(words) + 8.0, 14.0)
  if left <= whole.left and not whole.overlaps(cross_area(place)) { return (words, whole) }
  (figure, figure_area(area_around(middle, width_of(figure) + 8.0, 14.0), place, canvas_width))
}

fn paint_ribbon(pen: Pen, axes: Axes, stretch: Stretch) {
  (left, right) = (axes.x(stretch.from), axes.x(stretch.to))
  pen.fill_style = colors.body(stretch.material)
  pen.fill_rect(left, axes.bottom + 2.0, right - left, ribbon_height)
  if stretch.tilt != :level { paint_wedge(pen, axes, stretch) }

  name = stretch.material.label
  choices: List<Text> = match stretch.tilt {
    :level => [name]
    else => ["{name}, {stretch.tilt.name}", stretch.tilt.name]
  }

  set_font(pen, 11, weight: 700)
  label_to_fit(pen, choices, left, right, axes.bottom + 2.5 + ribbon_height / 2.0, colors.ink)
}

fn paint_wedge(pen: Pen, axes: Axes, stretch: Stretch) {
  (left, right) = (axes.x(stretch.from), axes.x(stretch.to))
  (top, bottom) = (axes.bottom + 2.0, axes.bottom + 2.0 + ribbon_height)
  peak = if stretch.tilt == :downhill { left } else { right }
  trace_shape(pen, [at(left, bottom), at(peak, top), at(right, bottom)])
  fill(pen, "#f4ffc070")
}

fn label_to_fit(pen: Pen, choices: [Text], left: F64, right: F64, y: F64, color: Str) {
  text = choices.first_where(it => pen.measure_text(it).width + 4.0 < right - left) else return
  label(pen, text, at((left + right) / 2.0, y), color)
}

// The ground ahead only stops short of the axis's end where it meets a rail.
fn paint_far_rail(pen: Pen, axes: Axes, distance: F64) {
  if distance > axes.length - 0.1 { return }
  x = axes.x(distance) + 2.0
  line(pen, [at(x, axes.top + 2.0), at(x, axes.bottom + ribbon_height)], colors.wood, 4.0)
  set_font(pen, 11, weight: 500)
  label_to_fit(pen, ["rail"], x + 4.0, min(x + 34.0, axes.right), axes.bottom + 11.0, colors.wood)
}

// The cup is a slot that's as tall as the speeds that drop into it.
fn paint_cup(pen: Pen, axes: Axes, from: F64, to: F64) {
  (left, right) = (axes.x(from), axes.x(to))
  top = axes.y(too_fast_for_cup)
  pen.begin_path()
  pen.rect(left, top, right - left, axes.bottom - top)
  fill(pen, "#0e0b10")
  stroke(pen, colors.chalk, 1.0)
  set_font(pen, 11)
  label(pen, "cup", at((left + right) / 2.0, top - 8.0), colors.chalk)
}

pub fn paint_curve(pen: Pen, axes: Axes, path: [Ball]) {
  sprites.paint_path(pen, path, 2.5, ball => axes.point(ball))

  // A bounce is marked, since it would otherwise be a drop in speed with no cause.
  for ball in path {
    if not ball.has_just_bounced { continue }
    point = axes.point(ball)
    line(pen, [point - at(0.0, 13.0), point + at(0.0, 7.0)], colors.wood, 3.0)
  }
}

pub fn paint_cursor(pen: Pen, axes: Axes, ball: Ball) {
  point = axes.point(ball)
  line(pen, [at(point.x, axes.top), at(point.x, axes.bottom)], "#ffffff50", 1.0)
  sprites.paint_ball(pen, point, 5.5)
}
