// The green as it's being edited. The scenery is the same as in play, with handles painted over it.
import browser
import ./activity
import ./drag { handles_of }
import ./editor
import ./green { Scenery }
import ./long_press
import ./paint/camera { Camera }
import ./paint/colors
import ./paint/sprites
import ./paint/surface { Surface, disc, stroke, trace_shape }
import ./rules/vector { at }

live outlines = editor.layout.pieces.map(piece => piece.outline())

fn animate(canvas: HTMLCanvasElement) {
  loop {
    _ = await Window.next_frame()
    if surface.blank(canvas) is some(blank) { paint(blank) }
  }
}

fn paint(blank: Surface) {
  pen = blank.pen
  camera = Camera(blank.width, blank.height)

  // Every piece has a faint outline, so that one which is covered or outside the rails isn't lost.
  for index, outline in @outlines {
    trace_shape(pen, outline.points.map(point => camera.to_screen(point)))
    if editor.selected == :piece(index) {
      stroke(pen, colors.ink, 4.0)
      stroke(pen, colors.chalk, 2.0)
    } else {
      stroke(pen, "{colors.chalk}40", 1.0)
    }
  }

  sprites.paint_flag(pen, camera, editor.layout.cup.place(), 0.0)
  sprites.paint_ball(pen, camera.to_screen(editor.layout.tee.place()), sprites.ball_radius(camera))
  for handle in handles_of(editor.layout, editor.selected, camera) {
    if handle.grip == :middle {
      sprites.paint_marker(pen, handle.pixel, 9.0)
    } else {
      disc(pen, handle.pixel, 7.5, colors.ink)
      disc(pen, handle.pixel, 5.5, colors.chalk)
    }
  }
}

// A finger doesn't take the focus before it presses, as a mouse does. A number that's been typed
// would be lost when the press selected something else.
fn finish_typing(event: PointerEvent) {
  if event.touch { Window.focus("green") }
}

fn press(event: PointerEvent) {
  if event.button != 0 { return }
  editor.start_drag(event.id, at(event.x, event.y), Camera(event.width, event.height))
}

pub view Plot() {
  // A button that's let go in another window is never reported.
  task drop_drag {
    loop {
      await Window.wait_for(["blur"])
      activity.drop_pointer()
    }
  }

  <div class="green">
    <Scenery/>
    <canvas
      id="green"
      class="ready"
      role="img"
      tabindex="0"
      aria-label="Your hole, with {editor.layout.pieces.size.with_noun("piece")}"
      on.mount={await animate(element)}
      on.pointerenter={finish_typing(event)}
      on.pointerdown={press(event)}
      on.pointermove={editor.move_drag(event.id, at(event.x, event.y))}
      on.pointerup={editor.release_drag(event.id)}
      on.pointercancel={activity.drop_pointer()}
      on.contextmenu={if not long_press.absorb(event) { activity.drop_pointer() }}
    ></canvas>
  </div>
}
