// The table as the browser meets it, in play and in the editor. One canvas has the scenery, and
// another above it has everything that moves, and hears the pointer.
import browser
import ./activity
import ./paint/camera { Camera }
import ./paint/scenery
import ./paint/surface { Surface }
import ./rules/layout { Layout }
import ./rules/vector { Vector, at }

// A mouse, a pen or a finger on the board. `id` tells one finger from another.
pub data Pointer { id: Int, pixel: Vector, camera: Camera }

fn pointer_of(event: PointerEvent) -> Pointer {
  Pointer { id: event.id, pixel: at(event.x, event.y), camera: Camera(event.width, event.height) }
}

const left_button = 0

// A pen has one of these too, on its barrel.
const right_button = 2

// A browser asks for its menu both at a right click, which calls a drag off, and when a finger or a
// pen rests, which mustn't.
fn hear_menu(menu: PointerEvent) {
  is_long_press = menu.touch or (menu.pen and menu.button != right_button)
  if is_long_press { menu.prevent_default() } else { activity.drop_pointer() }
}

pub view Board(
  layout: Layout,
  paint: later nonblocking fn(Surface, F64),
  on.press: Pointer,
  on.move: Pointer,
  on.release: Pointer,
  children: view(),
  ...canvas,
) {
  // The scenery is costly, so it's only painted again for another layout or another size.
  fn keep_scenery(canvas: HTMLCanvasElement) {
    var painted: (Layout, (F64, F64, F64))? = none
    loop {
      wanted = (layout, surface.size_of(canvas))
      if painted != wanted and surface.blank(canvas) is some(blank) {
        scenery.paint(blank, layout.hole())
        painted = wanted
      }

      _ = await Window.next_frame()
    }
  }

  // A button that's let go in another window is never reported.
  task drop_on_blur {
    loop {
      await Window.wait_for(["blur"])
      activity.drop_pointer()
    }
  }

  <div class="green">
    <canvas id="scenery" aria-hidden="true" on.mount={await keep_scenery(element)}></canvas>
    <canvas
      id="green"
      role="img"
      tabindex="0"
      on.mount={await surface.animate(element, paint)}
      on.pointerdown={if event.button == left_button { on.press(pointer_of(event)) }}
      on.pointermove={on.move(pointer_of(event))}
      on.pointerup={on.release(pointer_of(event))}
      on.pointercancel={activity.drop_pointer()}
      on.contextmenu={hear_menu(event)}
      ...
    ></canvas>
    children()
  </div>
}
