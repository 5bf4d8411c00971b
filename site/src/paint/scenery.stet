// The parts of a hole that never move. Everything here is painted in meters.
import browser
import math { pi, tau }
import ../rules/hole { Hole, Patch, Slope, table_length, table_width }
import ../rules/outline { Outline }
import ../rules/shot { cup_radius }
import ../rules/vector { Vector, at }
import ./camera { Camera, table_center }
import ./colors
import ./surface { Pen, Surface, disc, fill, line, ring, scatter, stroke, trace_shape }

const rail_width = 0.17

pub fn use_meters(pen: Pen, camera: Camera) {
  pen.translate(camera.center.x, camera.center.y)
  pen.scale(camera.scale, camera.scale)
  if camera.is_upright { pen.rotate(-pi / 2.0) }
  pen.translate(-table_center.x, -table_center.y)
}

pub fn clip_to(pen: Pen, outline: Outline) {
  trace_shape(pen, outline.points)
  pen.clip()
}

pub fn paint(surface: Surface, hole: Hole) {
  pen = surface.pen
  pen.save()
  use_meters(pen, Camera(surface.width, surface.height))
  paint_rails(pen, hole.fairway)
  clip_to(pen, hole.fairway)
  paint_turf(pen)
  for patch in hole.patches { paint_patch(pen, patch) }
  for i, slope in hole.slopes { paint_slope(pen, slope, hole.slopes[i + 1..]) }
  shade_edge(pen, hole.fairway, "#06210f", 0.2, 0.07)
  for post in hole.posts { paint_post(pen, post) }
  ring(pen, hole.tee, 0.2, "#ffffff55", 0.025)
  paint_cup(pen, hole.cup)
  pen.restore()
}

// The turf covers the inner half of each stroke, which leaves the rail outside the fairway.
fn paint_rails(pen: Pen, fairway: Outline) {
  trace_shape(pen, fairway.points)
  stroke(pen, "#00000030", 2.0 * rail_width + 0.16)
  stroke(pen, "#7a4a26", 2.0 * rail_width)
  stroke(pen, colors.wood, 2.0 * rail_width - 0.05)
  stroke(pen, "#ecc48c", rail_width + 0.02)
  stroke(pen, "#a56d38", 0.07)
}

// The mown stripes are a meter wide, so they double as a ruler.
fn paint_turf(pen: Pen) {
  pen.fill_style = colors.body(:turf)
  pen.fill_rect(0, 0, table_length, table_width)
  pen.fill_style = "#ffffff10"
  for meter in 0..10 by 2 { pen.fill_rect(meter, 0, 1, table_width) }

  pen.begin_path()
  for i in 0..2400 {
    root = at(scatter(i, 1) * table_length, scatter(i, 2) * table_width)
    pen.move_to(root.x, root.y)
    pen.line_to(root.x + 0.04 * scatter(i, 3) - 0.02, root.y - 0.04)
  }

  stroke(pen, "#0b3d1c22", 0.012)
}

// Strokes of shrinking width build up a shadow that's deepest at the edge.
fn shade_edge(pen: Pen, outline: Outline, color: Str, depth: F64, strength: F64) {
  trace_shape(pen, outline.points)
  pen.global_alpha = strength
  for layer in 1..=8 { stroke(pen, color, 2.0 * depth * (F64(layer) / 8.0).powi(2)) }
  pen.global_alpha = 1
}

fn paint_patch(pen: Pen, patch: Patch) {
  pen.save()
  trace_shape(pen, patch.outline.points)
  stroke(pen, "#10240f38", 0.08)
  pen.clip()
  fill(pen, colors.body(patch.material))
  if patch.material == :turf { paint_turf(pen) }
  if patch.material.hardens() { paint_swirls(pen, patch) }
  if patch.material.is_gel() { paint_bubbles(pen, patch) }
  shade_edge(pen, patch.outline, colors.shade(patch.material), 0.4, 0.09)
  if patch.material != :turf { paint_gloss(pen, patch.outline) }
  pen.restore()
}

fn middle(outline: Outline) -> Vector { outline.top_left.part_way_to(outline.bottom_right, 0.5) }

// A pool that hardens looks stirred, and a gel has bubbles, so they differ by more than color.
fn paint_swirls(pen: Pen, patch: Patch) {
  points = patch.outline.points
  for i in 0..18 {
    start = (scatter(i, 4) * F64(points.size)).to_int_clamped(0, points.size - 1)
    share = 0.12 + 0.8 * F64(i) / 18.0
    swirl = List.filled_by(14 + i % 7 * 2, step => {
      middle(patch.outline).part_way_to(points[(start + step) % points.size], share)
    })

    line(pen, swirl, "{colors.shade(patch.material)}22", 0.09)
    line(pen, swirl.map(point => point - at(0.04, 0.04)), "#ffffff60", 0.04)
  }
}

fn paint_bubbles(pen: Pen, patch: Patch) {
  size = patch.outline.bottom_right - patch.outline.top_left
  for i in 0..(size.x * size.y * 7.0).to_int_clamped(0, 400) {
    center = patch.outline.top_left + at(scatter(i, 5) * size.x, scatter(i, 6) * size.y)
    radius = 0.015 + 0.06 * scatter(i, 7).powi(3)
    disc(pen, center + at(0.03, 0.04), radius, "{colors.shade(patch.material)}38")
    ring(pen, center, radius, "#ffffff70", 0.012)
    disc(pen, center - at(0.35, 0.35) * radius, radius * 0.25, "#ffffffc0")
  }
}

// The edge is painted again a little way toward the shadows, where only its lit side shows.
fn paint_gloss(pen: Pen, outline: Outline) {
  trace_shape(pen, outline.points.map(point => point + at(0.09, 0.08)))
  stroke(pen, "#ffffff66", 0.045)
}

fn clip_out(pen: Pen, outline: Outline) {
  trace_shape(pen, outline.points)
  pen.rect(0, 0, table_length, table_width)
  pen.clip(:evenodd)
}

// A slope only shows where it pulls, which isn't under one that's in front of it.
fn paint_slope(pen: Pen, slope: Slope, in_front: [Slope]) {
  downhill = slope.pull.direction() else return
  center = middle(slope.outline)
  half_run = (slope.outline.bottom_right - center).dot(at(downhill.x.abs(), downhill.y.abs()))
  pen.save()
  clip_to(pen, slope.outline)
  for other in in_front { clip_out(pen, other.outline) }
  pen.translate(center.x, center.y)
  pen.rotate(downhill.angle())

  light = pen.create_linear_gradient(-half_run, 0, half_run, 0)
  light.add_color_stop(0, "#f4ffc050")
  light.add_color_stop(1, "#03200f70")
  pen.fill_style = light
  pen.fill_rect(-half_run, -table_length, 2.0 * half_run, 2.0 * table_length)

  // The arrows reach the corners of the largest slope, and a long one has more of them.
  columns = (half_run / 0.8).to_int_clamped(1, 9)
  for row in -12..=12 {
    for column in -columns..=columns {
      tip = at(F64(column) * half_run / (F64(columns) + 2.0 / 3.0) + 0.06, F64(row) * 0.6)
      line(pen, [tip - at(0.12, 0.13), tip, tip - at(0.12, -0.13)], "#ffffff70", 0.04)
    }
  }

  pen.restore()
}

fn paint_post(pen: Pen, post: Outline) {
  trace_shape(pen, post.points.map(point => point + at(0.04, 0.06)))
  fill(pen, "#06210f55")
  for (share, color) in [
    (1.0, "#7a4a26"),
    (0.88, colors.wood),
    (0.6, "#ecc48c"),
    (0.22, colors.wood),
  ] {
    trace_shape(pen, post.points.map(point => middle(post).part_way_to(point, share)))
    fill(pen, color)
  }
}

fn paint_cup(pen: Pen, cup: Vector) {
  disc(pen, cup, cup_radius + 0.22, "#ffffff14")
  disc(pen, cup, cup_radius + 0.02, colors.chalk)
  disc(pen, cup, cup_radius, "#3a2f2a")
  disc(pen, cup + at(0.012, 0.02), cup_radius - 0.025, "#0e0b10")
}
