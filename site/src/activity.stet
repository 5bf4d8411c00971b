// What the player is busy with. It's only ever one thing, and this file knows how to call each off.
import ./current
import ./drag { Drag }
import ./pull { Pull }
import ./replay
import ./rules/attempt { Attempt }
import ./rules/placing { Refusal }

// Placing is choosing where to move the ball, and has the reason that the last choice wouldn't do.
// Watching is Show me, which plays an attempt of its own. Dragging is done in the editor.
pub type Activity =
  | idle
  | pulling(Pull)
  | placing(refusal: Refusal?)
  | watching(Attempt)
  | dragging(Drag)

pub var now: Activity = :idle

pub live is_placing = @now is :placing(_)
pub live is_watching = @now is :watching(_)
pub live allows_a_putt = @now is :idle | :pulling(_)

pub fn begin(next: Activity) {
  call_off()
  @now = next
}

// This is for an activity that has moved on or finished, so it puts nothing back.
pub fn advance(next: Activity) { @now = next }

pub fn call_off() {
  match replace(edit @now, :idle) {
    :idle | :dragging(_) => {}
    :pulling(pull) => current.put_aim_back(pull.aim_before)
    :placing(_) => Window.focus("green")
    :watching(_) => replay.stop()
  }
}

// Calls off only what a pointer is holding, so that letting go does nothing.
pub fn drop_pointer() {
  if @now is :pulling(_) | :dragging(_) { call_off() }
}
