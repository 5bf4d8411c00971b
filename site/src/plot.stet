// The green as it's being edited. The scenery is the same as in play, with handles painted over it.
import browser
import ./board { Board }
import ./drag { handles_of }
import ./editor
import ./paint/camera { Camera }
import ./paint/colors
import ./paint/sprites
import ./paint/surface { Surface, disc, stroke, trace_shape }

live outlines = editor.layout.pieces.map(piece => piece.outline())

fn paint(blank: Surface) {
  pen = blank.pen
  camera = Camera(blank.width, blank.height)

  // Every piece has a faint outline, so that one which is covered or outside the rails isn't lost.
  for index, outline in @outlines {
    trace_shape(pen, outline.points.map(point => camera.to_screen(point)))
    if editor.selected == :piece(index) {
      stroke(pen, colors.ink, 4.0)
      stroke(pen, colors.chalk, 2.0)
    } else {
      stroke(pen, "{colors.chalk}40", 1.0)
    }
  }

  sprites.paint_flag(pen, camera, editor.layout.cup.place(), 0.0)
  sprites.paint_ball(pen, camera.to_screen(editor.layout.tee.place()), sprites.ball_radius(camera))
  for handle in handles_of(editor.layout, editor.selected, camera) {
    if handle.grip == :middle {
      sprites.paint_marker(pen, handle.pixel, 9.0)
    } else {
      disc(pen, handle.pixel, 7.5, colors.ink)
      disc(pen, handle.pixel, 5.5, colors.chalk)
    }
  }
}

// A finger doesn't take the focus before it presses, as a mouse does. A number that's been typed
// would be lost when the press selected something else.
fn finish_typing(event: PointerEvent) {
  if event.touch { Window.focus("green") }
}

pub view Plot() {
  <Board
    layout={editor.layout}
    paint={(blank, _) => paint(blank)}
    class="ready"
    aria-label="Your hole, with {editor.layout.pieces.size.with_noun("piece")}"
    on.pointerenter={finish_typing(event)}
    on.press={editor.start_drag(value.id, value.pixel, value.camera)}
    on.move={editor.move_drag(value.id, value.pixel)}
    on.release={editor.release_drag(value.id)}
  />
}
