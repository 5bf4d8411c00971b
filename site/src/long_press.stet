// A browser asks for its menu both at a right click, which calls a drag off, and when a finger or a
// pen rests, which mustn't.

// A pen has one of these too, on its barrel.
const right_button = 2

// Keeps the menu shut for a long press, and returns whether this was one.
pub fn absorb(menu: PointerEvent) -> Bool {
  is_long_press = menu.touch or (menu.pen and menu.button != right_button)
  if is_long_press { menu.prevent_default() }
  is_long_press
}
