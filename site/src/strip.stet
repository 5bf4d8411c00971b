// The strip beneath the green, which plots the ball's speed against the ground that it crosses.
import browser
import ./current
import ./on_show
import ./paint/chart { Axes }
import ./paint/surface { Surface }
import ./playback
import ./rules/ball { Ball }
import ./rules/materials { speed_text }
import ./rules/profile { Stretch }
import ./rules/shot { Aim, Shot }

// The distance that the pointer is over.
var pointed_at: F64? = none

// The distance that the keys have stepped to, unless the pointer has moved over the strip since.
var stepped_to: F64? = none

// The moment of the shot that the player is looking at, which the green marks too.
pub live inspected: Ball? = if on_show.phase != :rolling
    and (@stepped_to else @pointed_at) is some(distance) {
  on_show.profile?.ball_at(distance)
} else {
  none
}

// The moment that the strip's cursor, its readout and the legend all show.
pub live cursor: Ball? = on_show.rolling_ball else @inspected else match on_show.phase {
  some(:aiming) => on_show.profile?.ball_at(0.0)
  else => on_show.profile?.end()
}

fn point(event: PointerEvent) {
  length = on_show.profile?.length else return
  @pointed_at = Axes(event.width, event.height, length).distance_at(event.x)
  stop_stepping()
}

// A step is a tenth of a meter, which is as fine as the readout.
pub fn step(tenths: Int) {
  if on_show.phase != :rolling and @cursor is some(ball) {
    @stepped_to = ((ball.distance * 10.0).round() + F64(tenths)) / 10.0
  }
}

pub fn stop_stepping() { @stepped_to = none }

// A shot's review has to begin where it ended, wherever the keys had got to before.
task forget_steps {
  restart on on_show.phase, current.open_hole, current.moved_to

  stop_stepping()
}

// A failed curve stays on the strip to compare with, for as long as the line is the same.
fn is_being_retried(shot: Shot, aim: Aim) -> Bool {
  shot.ending == :sunk and shot.path[0].heading == aim.heading()
}

fn paint(blank: Surface) {
  attempt = on_show.attempt else return
  profile = on_show.profile else return
  pen = blank.pen
  axes = Axes(blank.width, blank.height, profile.length)
  has_sunk = attempt.phase == :reviewing and attempt.verdict?.ending == :sunk
  fault: Stretch? = if has_sunk { profile.last_stretch() } else { none }
  chart.paint_ground(pen, axes, profile, fault)

  if attempt.phase == :aiming
      and attempt.latest is some(shot)
      and is_being_retried(shot, attempt.aim) {
    pen.global_alpha = 0.3
    chart.paint_curve(pen, axes, profile.shared_part(shot.path))
    pen.global_alpha = 1
  }

  if attempt.phase == :rolling and attempt.latest is some(shot) {
    chart.paint_curve(pen, axes, shot.path_by(playback.seconds_since_strike))
  } else {
    chart.paint_curve(pen, axes, profile.path)
  }

  if @cursor is some(ball) { chart.paint_cursor(pen, axes, ball) }
  if fault is some(stretch) and attempt.verdict is some(verdict) {
    chart.paint_fault(blank, axes, stretch, profile.end(), verdict.title)
  }
}

fn readout(ball: Ball) -> Text {
  ground = ball.ground.material.label.lower_ascii()
  "{ball.distance.to_fixed(1)} m · {speed_text(ball.speed)} m/s · {ball.footing().name} on {ground}"
}

pub view Strip() {
  <figure class="panel strip">
    <figcaption>
      <strong>
        if on_show.phase == :aiming { "Along your line" } else { "Your shot" }
      </strong>
      if @cursor is some(ball) { <span class="readout">{readout(ball)}</span> }
    </figcaption>
    <canvas
      id="strip"
      role="img"
      aria-label="The ball's speed, against the ground that it crosses"
      on.mount={await surface.animate(element, (blank, _) => paint(blank))}
      on.pointerdown={point(event)}
      on.pointermove={point(event)}
      on.pointerleave={@pointed_at = none}
    ></canvas>
  </figure>
}
