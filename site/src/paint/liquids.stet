// How the pools move: on their own, under a passing ball, and over a sunken one. Each mark is
// worked out from the time alone, so there's nothing to keep between frames. It's all painted in
// meters.
import browser
import math { pi }
import ../rules/ball { Ball, ticks_a_second }
import ../rules/hole { Hole, Patch }
import ../rules/shot { Shot }
import ../rules/vector { Vector, at, toward }
import ./camera { Camera }
import ./colors
import ./scenery { clip_to, use_meters }
import ./surface { Pen, disc, line, ring, scatter }

const mark_spacing = 0.12
const seconds_to_heal = 1.8

pub fn paint(pen: Pen, camera: Camera, hole: Hole, shot: Shot?, seconds: F64, clock: F64) {
  pen.save()
  use_meters(pen, camera)
  clip_to(pen, hole.fairway)
  for patch in hole.patches {
    if patch.material == :turf { continue }
    pen.save()
    clip_to(pen, patch.outline)
    paint_blips(pen, hole, patch, clock)
    if shot is some(latest) { paint_wake(pen, patch, latest, seconds) }
    pen.restore()
  }

  pen.restore()
}

// Now and then a bubble reaches the top, which shows that a pool is liquid.
fn paint_blips(pen: Pen, hole: Hole, patch: Patch, clock: F64) {
  size = patch.outline.bottom_right - patch.outline.top_left
  for i in 0..6 {
    cycles = clock / 3.2 + scatter(i, 8)
    (round, share) = (cycles.to_int_clamped(0, 1_000_000_000) * 6 + i, cycles.floor_mod(1.0))
    center = patch.outline.top_left + at(scatter(round, 9) * size.x, scatter(round, 10) * size.y)
    if hole.ground_at(center).material != patch.material { continue }
    pen.global_alpha = 0.45 * (1.0 - share) * min(1.0, share * 8.0)
    paint_ripple(pen, center, 0.3 * share.sqrt(), colors.shade(patch.material))
  }
}

fn paint_ripple(pen: Pen, center: Vector, radius: F64, shade: Str) {
  ring(pen, center + at(0.012, 0.015), radius, shade, 0.022)
  ring(pen, center, radius, "#ffffff", 0.016)
}

fn paint_wake(pen: Pen, patch: Patch, shot: Shot, seconds: F64) {
  var marks = 0
  for tick, ball in shot.path_by(seconds) {
    if ball.distance < F64(marks) * mark_spacing { continue }
    marks += 1
    healed = (seconds - F64(tick) / F64(ticks_a_second)) / seconds_to_heal
    if healed >= 1.0 or ball.ground.material != patch.material { continue }
    pen.global_alpha = 1.0 - healed * healed
    paint_mark(pen, ball, marks, healed)
  }

  if shot.ending == :sunk and shot.last().ground.material == patch.material {
    paint_crater(pen, shot.last(), (seconds - shot.seconds()) / seconds_to_heal)
  }
}

fn paint_mark(pen: Pen, ball: Ball, index: Int, healed: F64) {
  shade = colors.shade(ball.ground.material)
  if ball.footing() != :firm {
    ring(pen, ball.place, 0.14 + 0.1 * healed, "#ffffff70", 0.03)
    disc(pen, ball.place, 0.14 * (1.0 - healed), "{shade}90")
  } else if ball.ground.material.hardens() {
    paint_cracks(pen, ball, index, shade)
  } else if index % 3 == 0 {
    pen.global_alpha = 0.6 * (1.0 - healed).powi(2)
    paint_ripple(pen, ball.place, 0.08 + 0.45 * healed.sqrt(), shade)
  }
}

// The pool sets into a crust that's wider under a faster ball, and the crust cracks.
fn paint_cracks(pen: Pen, ball: Ball, index: Int, shade: Str) {
  reach = 0.1 + F64(ball.speed) / 14_000.0
  disc(pen, ball.place, reach * 0.85, "#ffffff58")
  for side in 0..2 {
    var crack: List<Vector> = [ball.place]
    for joint in 0..3 {
      swerve = 1.7 * (scatter(index, 11 + side * 3 + joint) - 0.5)
      angle = ball.heading.angle() + pi * (F64(side) - 0.5) + swerve
      crack.push(
        crack[joint] + toward(angle) * reach * (0.2 + 0.3 * scatter(index, 20 + joint + side))
      )
    }

    line(pen, crack, shade, 0.016)
  }
}

fn paint_crater(pen: Pen, ball: Ball, healed: F64) {
  if not (0.0 <= healed < 1.0) { return }
  shade = colors.shade(ball.ground.material)
  pen.global_alpha = 1.0 - healed
  disc(pen, ball.place, 0.2 * (1.0 - healed), shade)
  for wave in 1..=3 {
    paint_ripple(pen, ball.place, 0.1 + 0.27 * F64(wave) * healed.sqrt(), shade)
  }
}
