// What becomes of the ball once it has stopped rolling. `since` is the seconds since it stopped.
import browser
import math { pi, tau }
import ../rules/ball { Ball }
import ../rules/materials { Material }
import ../rules/vector { Vector, at, toward }
import ./camera { Camera }
import ./colors
import ./sprites { ball_radius, paint_ball }
import ./surface { Pen, disc, label, line, scatter, set_font }

// By this many seconds after a shot ends, everything that it set moving is still.
pub const seconds_to_settle = 2.0

pub const seconds_to_sink = 0.7
const seconds_to_return = 0.6

// The ball goes under, and is then lobbed back to its lie with its penalty.
pub fn paint_sinking(pen: Pen, camera: Camera, ball: Ball, lie: Vector, since: F64) {
  (from, to, radius) = (camera.to_screen(ball.place), camera.to_screen(lie), ball_radius(camera))
  if ball.ground.material.is_gel() { paint_splash(pen, camera, ball, since / seconds_to_sink) }
  if since < seconds_to_sink {
    // A gel gives way all at once, where cornstarch takes its time.
    depth = since / seconds_to_sink * if ball.ground.material.is_gel() { 4.0 } else { 1.0 }
    if depth < 1.0 { paint_ball(pen, from, radius * (1.0 - depth * depth)) }
    return
  }

  share = min(1.0, (since - seconds_to_sink) / seconds_to_return)
  height = (share * pi).sin()
  place = from.part_way_to(to, share) - at(0.0, 0.6 * camera.scale * height)
  paint_ball(pen, place, radius * (1.0 + 0.5 * height))
  if since < seconds_to_settle {
    set_font(pen, 17, weight: 800)
    label(pen, "+1", place - at(-1.0, radius + 13.0), colors.ink)
    label(pen, "+1", place - at(0.0, radius + 14.0), colors.chalk)
  }
}

fn paint_splash(pen: Pen, camera: Camera, ball: Ball, share: F64) {
  if share >= 1.0 { return }
  for i in 0..18 {
    throw =
      toward(ball.heading.angle() + 3.6 * (scatter(i, 30) - 0.5)) * (0.3 + 0.8 * scatter(i, 31))
    lift = at(0.0, 0.4 * camera.scale * (share * pi).sin() * scatter(i, 32))
    drop = camera.to_screen(ball.place + throw * share.sqrt()) - lift
    radius = camera.scale * (0.03 + 0.05 * scatter(i, 33)) * (1.0 - share * share)
    disc(pen, drop, radius + 1.0, colors.shade(ball.ground.material))
    disc(pen, drop, radius, colors.body(ball.ground.material))
  }
}

pub fn paint_holing(pen: Pen, camera: Camera, ball: Ball, cup: Vector, since: F64) {
  depth = min(1.0, since / 0.25)
  place = camera.to_screen(ball.place.part_way_to(cup, depth))
  paint_ball(pen, place, ball_radius(camera) * (1.0 - 0.3 * depth))
  paint_sprinkles(pen, camera.to_screen(cup), camera.scale, since / seconds_to_settle)
}

fn paint_sprinkles(pen: Pen, cup: Vector, scale: F64, share: F64) {
  if share >= 1.0 { return }
  pen.global_alpha = 1.0 - share.powi(4)
  for i in 0..70 {
    spread =
      toward(tau * scatter(i, 40)) * (0.3 + 1.6 * scatter(i, 41)) * (1.0 - (1.0 - share).powi(5))
    middle = cup + (spread + at(0.0, 1.9 * share * share - 1.2 * share)) * scale
    half = toward(tau * scatter(i, 42) + 9.0 * share) * scale * 0.05
    color = colors.body(Material.all[1 + i % (Material.all.size - 1)])
    line(pen, [middle - half, middle + half], color, scale * 0.045)
  }

  pen.global_alpha = 1
}
