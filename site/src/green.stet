// The green, as the player sees it from above. One canvas has the scenery, and another above it has
// everything that moves.
import browser
import ./game
import ./paint/camera { Camera }
import ./paint/guide
import ./paint/pieces
import ./paint/scenery
import ./paint/surface { Surface }
import ./rules/vector { at }
import ./strip

live description = if game.play.is_holed {
  "The ball is in the cup."
} else {
  material = game.play.hole.ground_at(game.play.lie).material
  distance = game.play.distance_to_cup()
  "The ball is on {material.label.lower_ascii()}, {distance.to_fixed(1)} m from the cup."
}

// The scenery is costly, so it's only painted again for another hole or another size.
fn keep_scenery(canvas: HTMLCanvasElement) {
  var painted: (Int, (F64, F64, F64))? = none
  loop {
    wanted = (Int(game.number), surface.size_of(canvas))
    if painted != wanted and surface.blank(canvas) is some(blank) {
      scenery.paint(blank, game.play.hole)
      painted = wanted
    }

    _ = await Window.next_frame()
  }
}

fn animate(canvas: HTMLCanvasElement) {
  loop {
    now = await Window.next_frame()
    if surface.blank(canvas) is some(blank) { paint(blank, now / 1000.0) }
  }
}

fn paint(blank: Surface, clock: F64) {
  pen = blank.pen
  camera = Camera(blank.width, blank.height)
  if game.latest is some(shot) {
    pen.global_alpha = if game.phase == :aiming { 0.3 } else { 1.0 }
    pieces.paint_path(
      pen,
      shot.path_by(game.seconds_since_strike),
      2.5,
      ball => camera.to_screen(ball.place),
    )
    pen.global_alpha = 1
  }

  if game.phase == :aiming { guide.paint_forecast(pen, camera, game.profile.path) }
  if game.phase == :aiming { guide.paint_putter(pen, camera, game.play.lie, game.aim) }
  if game.pull is some(pull) { guide.paint_pull(pen, pull.from, pull.to) }
  if strip.inspected is some(ball) {
    pieces.paint_marker(pen, camera.to_screen(ball.place), pieces.ball_radius(camera))
  }

  pieces.paint_flag(pen, camera, game.play.hole.cup, clock)
  if game.latest is some(shot) and game.verdict is some(verdict) and verdict.ending == :sunk {
    pieces.paint_fault(blank, camera.to_screen(shot.last().place), verdict.title)
  }

  if not game.play.is_holed {
    place = game.rolling_ball?.place else game.play.lie
    pieces.paint_ball(pen, camera.to_screen(place), pieces.ball_radius(camera))
  }
}

fn press(event: PointerEvent) {
  if event.button != 0 { return }
  game.start_pull(event.id, at(event.x, event.y), Camera(event.width, event.height))
}

// A button that's let go in another window is never reported.
task drop_pull {
  loop {
    await Window.wait_for(["blur"])
    game.cancel_pull()
  }
}

pub view Green() {
  <div class="green">
    <canvas id="scenery" aria-hidden="true" on.mount={await keep_scenery(element)}></canvas>
    <canvas
      id="green"
      role="img"
      aria-label={@description}
      class.ready={game.can_putt}
      class.pulling={game.pull is not none}
      on.mount={await animate(element)}
      on.pointerdown={press(event)}
      on.pointermove={game.move_pull(event.id, at(event.x, event.y))}
      on.pointerup={game.release_pull(event.id)}
      on.pointercancel={game.cancel_pull()}
    ></canvas>
  </div>
}
