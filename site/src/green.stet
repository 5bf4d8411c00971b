// The green, as the player sees it from above.
import browser
import ./activity
import ./aiming
import ./board { Board, Pointer }
import ./mover
import ./on_show
import ./paint/camera { Camera }
import ./paint/endings
import ./paint/guide
import ./paint/liquids
import ./paint/sprites
import ./paint/surface { Pen, Surface }
import ./playback
import ./putting
import ./rules/attempt { Attempt }
import ./rules/layout { Layout }
import ./rules/play { Play }
import ./rules/shot { Shot }
import ./strip

fn describe(play: Play) -> Text {
  if play.is_holed { return "The ball is in the cup." }
  material = play.hole.ground_at(play.lie).material
  distance = play.distance_to_cup()
  "The ball is on {material.label.lower_ascii()}, {distance.to_fixed(1)} m from the cup."
}

fn paint(blank: Surface, seconds_open: F64) {
  attempt = on_show.attempt else return
  pen = blank.pen
  camera = Camera(blank.width, blank.height)
  is_calm = Window.matches_media("(prefers-reduced-motion: reduce)")
  clock = if is_calm { 0.0 } else { seconds_open }
  liquids.paint(
    pen, camera, attempt.play.hole, attempt.latest, playback.seconds_since_strike, clock,
  )
  if attempt.latest is some(shot) { paint_trail(blank, camera, attempt, shot) }
  if attempt.phase == :aiming { paint_aim(pen, camera, attempt) }
  if strip.inspected is some(ball) {
    sprites.paint_marker(pen, camera.to_screen(ball.place), sprites.ball_radius(camera))
  }

  sprites.paint_flag(pen, camera, attempt.play.hole.cup, clock)
  paint_ball(pen, camera, attempt, is_calm)
}

// The last shot stays on the green, faintly, while the next is aimed.
fn paint_trail(blank: Surface, camera: Camera, attempt: Attempt, shot: Shot) {
  blank.pen.global_alpha = if attempt.phase == :aiming { 0.35 } else { 1.0 }
  path = shot.path_by(playback.seconds_since_strike)
  sprites.paint_path(blank.pen, path, 2.0, ball => camera.to_screen(ball.place))
  has_gone_under = playback.seconds_since_strike > shot.seconds() + endings.seconds_to_sink
  if has_gone_under and attempt.verdict is some(verdict) and verdict.ending == :sunk {
    sprites.paint_fault(blank, camera.to_screen(shot.last().place), verdict.title)
  }

  blank.pen.global_alpha = 1
}

fn paint_aim(pen: Pen, camera: Camera, attempt: Attempt) {
  if on_show.profile is some(profile) { guide.paint_forecast(pen, camera, profile.path) }
  guide.paint_putter(pen, camera, attempt.play.lie, attempt.aim)
  if activity.now is :pulling(pull) { guide.paint_pull(pen, pull.from, pull.to) }
}

fn paint_ball(pen: Pen, camera: Camera, attempt: Attempt, is_calm: Bool) {
  if attempt.phase == :reviewing and attempt.latest is some(shot) and shot.ending != :at_rest {
    since = if is_calm {
      endings.seconds_to_settle
    } else {
      playback.seconds_since_strike - shot.seconds()
    }

    if shot.ending == :sunk {
      endings.paint_sinking(pen, camera, shot.last(), attempt.play.lie, since)
    } else {
      endings.paint_holing(pen, camera, shot.last(), attempt.play.hole.cup, since)
    }
  } else {
    place = on_show.rolling_ball?.place else attempt.play.lie
    sprites.paint_ball(pen, camera.to_screen(place), sprites.ball_radius(camera))
  }
}

fn press(pointer: Pointer) {
  if activity.is_placing {
    mover.choose_place(pointer.camera.to_table(pointer.pixel))
  } else {
    aiming.start_pull(pointer.id, pointer.pixel, pointer.camera)
  }
}

pub view Green(layout: Layout, play: Play, children: view()) {
  <Board
    layout={layout}
    paint={paint}
    aria-label={describe(play)}
    class.ready={putting.can_putt}
    class.placing={activity.is_placing}
    class.pulling={activity.now is :pulling(_)}
    on.press={press(value)}
    on.move={aiming.move_pull(value.id, value.pixel)}
    on.release={aiming.release_pull(value.id)}
  >
    children()
  </Board>
}
