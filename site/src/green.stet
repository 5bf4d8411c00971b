// The green, as the player sees it from above.
import browser
import ./activity
import ./aiming
import ./board { Board, Pointer }
import ./mover
import ./on_show
import ./paint/camera { Camera }
import ./paint/endings
import ./paint/guide
import ./paint/liquids
import ./paint/sprites
import ./paint/surface { Pen, Surface }
import ./playback
import ./putting
import ./rules/shot { Shot }
import ./strip

live description = if on_show.play.is_holed {
  "The ball is in the cup."
} else {
  material = on_show.play.hole.ground_at(on_show.play.lie).material
  distance = on_show.play.distance_to_cup()
  "The ball is on {material.label.lower_ascii()}, {distance.to_fixed(1)} m from the cup."
}

fn paint(blank: Surface, seconds_open: F64) {
  pen = blank.pen
  camera = Camera(blank.width, blank.height)
  is_calm = Window.matches_media("(prefers-reduced-motion: reduce)")
  clock = if is_calm { 0.0 } else { seconds_open }
  liquids.paint(
    pen, camera, on_show.play.hole, on_show.latest, playback.seconds_since_strike, clock,
  )
  if on_show.latest is some(shot) { paint_trail(blank, camera, shot) }
  if on_show.phase == :aiming { paint_aim(pen, camera) }
  if strip.inspected is some(ball) {
    sprites.paint_marker(pen, camera.to_screen(ball.place), sprites.ball_radius(camera))
  }

  sprites.paint_flag(pen, camera, on_show.play.hole.cup, clock)
  paint_ball(pen, camera, is_calm)
}

// The last shot stays on the green, faintly, while the next is aimed.
fn paint_trail(blank: Surface, camera: Camera, shot: Shot) {
  blank.pen.global_alpha = if on_show.phase == :aiming { 0.35 } else { 1.0 }
  path = shot.path_by(playback.seconds_since_strike)
  sprites.paint_path(blank.pen, path, 2.0, ball => camera.to_screen(ball.place))
  has_gone_under = playback.seconds_since_strike > shot.seconds() + endings.seconds_to_sink
  if has_gone_under and on_show.verdict is some(verdict) and verdict.ending == :sunk {
    sprites.paint_fault(blank, camera.to_screen(shot.last().place), verdict.title)
  }

  blank.pen.global_alpha = 1
}

fn paint_aim(pen: Pen, camera: Camera) {
  guide.paint_forecast(pen, camera, on_show.profile.path)
  guide.paint_putter(pen, camera, on_show.play.lie, on_show.aim)
  if activity.now is :pulling(pull) { guide.paint_pull(pen, pull.from, pull.to) }
}

fn paint_ball(pen: Pen, camera: Camera, is_calm: Bool) {
  if on_show.phase == :reviewing and on_show.latest is some(shot) and shot.ending != :at_rest {
    since = if is_calm {
      endings.seconds_to_settle
    } else {
      playback.seconds_since_strike - shot.seconds()
    }

    if shot.ending == :sunk {
      endings.paint_sinking(pen, camera, shot.last(), on_show.play.lie, since)
    } else {
      endings.paint_holing(pen, camera, shot.last(), on_show.play.hole.cup, since)
    }
  } else {
    place = on_show.rolling_ball?.place else on_show.play.lie
    sprites.paint_ball(pen, camera.to_screen(place), sprites.ball_radius(camera))
  }
}

fn press(pointer: Pointer) {
  if activity.is_placing {
    mover.choose_place(pointer.camera.to_table(pointer.pixel))
  } else {
    aiming.start_pull(pointer.id, pointer.pixel, pointer.camera)
  }
}

pub view Green(children: view()) {
  <Board
    layout={on_show.layout}
    paint={paint}
    aria-label={@description}
    class.ready={putting.can_putt}
    class.placing={activity.is_placing}
    class.pulling={activity.now is :pulling(_)}
    on.press={press(value)}
    on.move={aiming.move_pull(value.id, value.pixel)}
    on.release={aiming.release_pull(value.id)}
  >
    children()
  </Board>
}
