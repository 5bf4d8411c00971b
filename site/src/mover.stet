// The buttons that move the ball, and the fields for typing where it goes.
import ./activity
import ./current
import ./game
import ./rules/piece { meters }
import ./rules/placing { spot_nearest }
import ./rules/vector { at }

pub view MoveButtons() {
  <div class="move-buttons">
    <button class="small" disabled={not game.can_move_ball} on.click={game.start_placing()}>
      "Move ball"
    </button>
    if game.moved_to is not none {
      <button class="small" on.click={game.go_to(current.open_hole)}>"Back to the tee"</button>
    }
  </div>
}

pub view Mover() {
  var x: F64? = spot_nearest(game.play.lie)?.place().x
  var y: F64? = spot_nearest(game.play.lie)?.place().y
  live refusal = if activity.now is :placing(latest) { latest } else { none }
  live typed = if (@x, @y) is (some(across), some(down)) { some(at(across, down)) } else { none }

  // The browser would refuse a number that's between two steps.
  <form
    class="panel mover"
    aria-label="Where to put the ball"
    novalidate
    on.submit={if @typed is some(place) { game.move_ball(place) }}
  >
    <p role="status" class.danger={@refusal is not none}>
      {@refusal?.reason() else "Click or tap the green, or type the place."}
    </p>
    <div class="row">
      <label>"X (m)" <input type="number" step={meters(1)} value={edit @x}/></label>
      <label>"Y (m)" <input type="number" step={meters(1)} value={edit @y}/></label>
      <button class="primary" disabled={@typed is none}>"Move"</button>
      <button type="button" on.click={activity.call_off()}>"Cancel"</button>
    </div>
  </form>
}
