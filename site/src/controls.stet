// The sliders and the button, for a player who wants an exact putt or has no pointer.
import ./aiming
import ./mover { MoveButtons }
import ./putting
import ./rules/attempt { Kind }
import ./rules/materials { speed_text }
import ./rules/shot { Aim, strongest, weakest }

// On a phone the green may have been scrolled away, and giving it the focus brings it back.
fn putt() {
  putting.press_putt()
  Window.focus("green")
}

pub view Controls(aim: Aim, kind: Kind) {
  live strength = "{speed_text(aim.speed())} m/s"

  <section class="panel controls" aria-label="Your putt">
    <label for="line">"Line"</label>
    <input
      id="line"
      type="range"
      min="-180"
      max="180"
      aria-valuetext="{aim.line} degrees"
      disabled={not putting.can_putt}
      value={aim.line}
      on.input={aiming.set_aim(Aim { ..aim, line: value })}
    />
    <span class="reading">"{aim.line}°"</span>
    <label for="strength">"Strength"</label>
    <input
      id="strength"
      type="range"
      min={weakest}
      max={strongest}
      aria-valuetext={@strength}
      disabled={not putting.can_putt}
      value={aim.strength}
      on.input={aiming.set_aim(Aim { ..aim, strength: value })}
    />
    <span class="reading">{@strength}</span>
    <button
      class="primary"
      disabled={not putting.can_putt or putting.has_just_putted}
      on.click={putt()}
    >
      "Putt"
    </button>
    if kind is not :round(_) { <MoveButtons/> }
  </section>
}
