// Moving the ball: its buttons, and the fields for typing where it goes.
import ./activity
import ./current
import ./game
import ./rules/piece { meters }
import ./rules/placing { refusal_at, spot_nearest }
import ./rules/vector { Vector, at }

live can_move_ball = current.own is some(attempt)
  and attempt.kind is not :round(_)
  and attempt.phase != :rolling
  and not activity.is_watching

// A place is only being chosen for a ball that can be moved.
tested claim if activity.is_placing { @can_move_ball }

fn start_placing() {
  if not @can_move_ball { return }

  // On a phone the button is below the green, which has been scrolled away to reach it.
  Window.scroll_into_view("course")
  activity.begin(:placing(none))
  Window.focus("green")
}

// A place that's refused leaves the player choosing.
pub fn choose_place(to: Vector) {
  claim never uses Storage.set

  if not activity.is_placing { return }
  hole = current.own?.play.hole else return
  spot = spot_nearest(to) else return activity.advance(:placing(:off_fairway))
  if refusal_at(hole, spot.place()) is some(refusal) {
    activity.advance(:placing(refusal))
  } else {
    game.go_to(current.open_hole, ball_at: spot)
  }
}

pub view MoveButtons() {
  <div class="move-buttons">
    <button class="small" disabled={not @can_move_ball} on.click={start_placing()}>
      "Move ball"
    </button>
    if current.moved_to is not none {
      <button class="small" on.click={game.go_to(current.open_hole)}>"Back to the tee"</button>
    }
  </div>
}

pub view Mover(lie: Vector) {
  var x: F64? = spot_nearest(lie)?.place().x
  var y: F64? = spot_nearest(lie)?.place().y
  live refusal = if activity.now is :placing(latest) { latest } else { none }
  live typed = if (@x, @y) is (some(across), some(down)) { some(at(across, down)) } else { none }

  // The browser would refuse a number that's between two steps.
  <form
    class="panel mover"
    aria-label="Where to put the ball"
    novalidate
    on.submit={if @typed is some(place) { choose_place(place) }}
  >
    <p role="status" class.danger={@refusal is not none}>
      {@refusal?.reason() else "Click or tap the green, or type the place."}
    </p>
    <div class="row">
      <label>"X (m)" <input type="number" step={meters(1)} value={edit @x}/></label>
      <label>"Y (m)" <input type="number" step={meters(1)} value={edit @y}/></label>
      <button class="primary" disabled={@typed is none}>"Move"</button>
      <button type="button" on.click={activity.call_off()}>"Cancel"</button>
    </div>
  </form>
}
