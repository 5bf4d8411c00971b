// What the keys and the toolbar do.
import browser
import widgets/shortcuts { Command }
import ./activity
import ./aiming
import ./current
import ./dialogs { Dialog }
import ./editor
import ./game
import ./putting
import ./sound
import ./strip

pub type Action =
  | turn(degrees: Int)
  | strengthen(steps: Int)
  | putt
  | step(tenths: Int)
  | call_off
  | restart
  | switch_mode
  | undo
  | toggle_sound
  | show(Dialog)

pub const undo_keys = "mod+z"

pub const all: List<Command<Action>> = [
  Command { id: :turn(-1), label: "Turn left", keys: "left" },
  Command { id: :turn(1), label: "Turn right", keys: "right" },
  Command { id: :turn(-10), label: "Turn left by 10°", keys: "shift+left" },
  Command { id: :turn(10), label: "Turn right by 10°", keys: "shift+right" },
  Command { id: :strengthen(1), label: "Harder", keys: "up" },
  Command { id: :strengthen(-1), label: "Softer", keys: "down" },
  Command { id: :putt, label: "Putt", keys: "space" },
  Command { id: :step(-1), label: "Step back along the strip", keys: "," },
  Command { id: :step(1), label: "Step on along the strip", keys: "." },
  Command {
    id: :call_off,
    label: "Call off a drag, stepping, Move ball or Show me",
    keys: "escape",
  },
  Command { id: :restart, label: "Restart the hole", keys: "r" },
  Command { id: :switch_mode, label: "Edit or play your hole", keys: "e" },
  Command { id: :undo, label: "Undo an edit", keys: undo_keys },
  Command { id: :show(:scorecard), label: "Scorecard", keys: "s" },
  Command { id: :toggle_sound, label: "Sound on or off", keys: "m" },
  Command { id: :show(:help), label: "How to play", keys: "?" },
]

const while_editing =
  all.filter(it => it.id is :call_off | :switch_mode | :undo | :toggle_sound | :show(_))

var listener = shortcuts.Listener()

pub fn run(action: Action) {
  match action {
    :turn(degrees) => aiming.turn(degrees)
    :strengthen(steps) => aiming.strengthen(steps)
    :putt => putting.press_putt()
    :step(tenths) => strip.step(tenths)
    :call_off => {
      activity.call_off()
      strip.stop_stepping()
    }
    :restart => game.restart_hole()
    :switch_mode => editor.switch_mode()
    :undo => editor.undo()
    :toggle_sound => sound.toggle()
    :show(dialog) => dialogs.show(dialog)
  }
}

pub fn press(event: KeyEvent) {
  action = action_for(event) else return

  // A key that's held down goes on aiming or stepping, but it mustn't go on spending strokes.
  if not event.repeat or action is :turn(_) | :strengthen(_) | :step(_) { run(action) }
}

fn action_for(event: KeyEvent) -> Action? {
  if belongs_to_focused_control(event) { return none }
  @listener.press(event, if current.is_editing { while_editing } else { all })
}

fn belongs_to_focused_control(event: KeyEvent) -> Bool {
  focused = document.active_element else return false
  if event.key == " " {
    focused.matches("button:enabled")
  } else {
    event.key.starts_with("Arrow") and focused.matches("input:enabled")
  }
}

pub view Tool(label: Str, command: Action, children: view(), ...button) {
  <button class="ghost icon" aria-label={label} data-tip={label} on.click={run(command)} ...>
    children()
  </button>
}
