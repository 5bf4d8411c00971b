// What the player can do to a hole of their own. Each edit is saved as it's made.
import extra/undo { History }
import widgets/toasts
import ./activity
import ./current
import ./drag { Drag, grab }
import ./game
import ./my_holes
import ./paint/camera { Camera }
import ./rules/flaw { Flaw, flaw_in }
import ./rules/layout { Layout, Part, blank, max_pieces }
import ./rules/made { Change, MadeHole, Name }
import ./rules/piece { Form, Piece, Spot }
import ./rules/shelf { HoleId }
import ./rules/vector { Vector }

var history = History<MadeHole>.new(max_steps: Int(u32.max_value()))
var chosen: Part = :marker(:tee)

live dragging: Drag? = if activity.now is :dragging(held) { held } else { none }

// The open hole, apart from its par, and the same as it was after the last edit in this tab.
live version: (HoleId?, Name?, Layout?) =
  (current.made_id, current.made?.name, current.made?.layout)

var version_edited: (HoleId?, Name?, Layout?)? = none

// A drag shows as it goes, and is saved as one edit when it's let go.
pub live layout: Layout = @dragging?.layout() else current.made?.layout else blank
pub live flaw: Flaw? = if current.made is some(hole) { flaw_in(hole.layout) } else { none }
pub live can_undo = current.is_editing and @history.can_undo()

// Undo can take away the piece that was chosen.
pub live selected: Part = if @chosen is :piece(index) and index >= @layout.pieces.size {
  :marker(:tee)
} else {
  @chosen
}

// Undo mustn't reach into another hole, or erase what another tab has done to this one.
task forget_edits {
  restart on @version

  if @version_edited != @version {
    @history.clear()
    cancel_drag()
    @chosen = :marker(:tee)
  }
}

pub fn switch_mode() {
  id = current.made_id else return
  activity.call_off()
  if not current.is_editing { return game.go_to(:editing(id)) }
  if @flaw is some(flaw) {
    return toasts.show("This hole can't be played yet. {flaw.reason()}", kind: :error)
  }

  game.go_to(:playing(id))
}

fn save(change: Change) {
  cancel_drag()
  :editing(id) = current.open_hole else return
  my_holes.apply(id, change)
  @version_edited = @version
}

// A change that changes nothing isn't a step to undo.
fn take_step(change: Change) {
  before = copy current.made else return
  save(change)
  if current.made != before { @history.record(before) }
}

pub fn undo() {
  var earlier = copy current.made else return
  if @can_undo and @history.undo(edit earlier) { save(:go_back_to(earlier)) }
}

pub fn select(part: Part) { @chosen = part }
pub fn rename(name: Name) { take_step(:rename(name)) }
pub fn move(to: Spot) { take_step(:lay_out(@layout.moved(@selected, to))) }

pub fn add(form: Form) {
  added = @layout.adding(Piece { center: Spot { x: 100, y: 50 }, form })
    else return toasts.show("A hole can't have more than {max_pieces} pieces.", kind: :error)

  take_step(:lay_out(added))
  select(:piece(added.pieces.size - 1))
}

pub fn reshape(index: Size, form: Form) { take_step(:lay_out(@layout.reshaped(index, form))) }

pub fn remove(index: Size) {
  take_step(:lay_out(@layout.without(index)))
  select(:marker(:tee))
}

pub fn bring_to_front(index: Size) {
  take_step(:lay_out(@layout.brought_to_front(index)))
  select(:piece(@layout.pieces.size - 1))
}

pub fn start_drag(pointer: Int, pixel: Vector, camera: Camera) {
  if @dragging is not none { return }
  if grab(@layout, @selected, pointer, camera, pixel) is some(held) {
    activity.begin(:dragging(held))
  }

  select(@dragging?.held.part else :marker(:tee))
}

pub fn move_drag(pointer: Int, pixel: Vector) {
  var held = copy @dragging else return
  if held.pointer != pointer { return }
  held.move_to(pixel)
  activity.advance(:dragging(held))
}

pub fn release_drag(pointer: Int) {
  if @dragging?.pointer == pointer { take_step(:lay_out(copy @layout)) }
}

fn cancel_drag() {
  if @dragging is not none { activity.call_off() }
}
