// The sliders and the button, for a player who wants an exact putt or has no pointer.
import ./game
import ./mover { MoveButtons }
import ./rules/materials { speed_text }
import ./rules/shot { Aim, strongest, weakest }

// On a phone the green may have been scrolled away, and giving it the focus brings it back.
fn putt() {
  game.press_putt()
  Window.focus("green")
}

pub view Controls() {
  live strength = "{speed_text(game.aim.speed())} m/s"

  <section class="panel controls" aria-label="Your putt">
    <label for="line">"Line"</label>
    <input
      id="line"
      type="range"
      min="-180"
      max="180"
      aria-valuetext="{game.aim.line} degrees"
      disabled={not game.can_putt}
      value={game.aim.line}
      on.input={game.set_aim(Aim { ..game.aim, line: value })}
    />
    <span class="reading">"{game.aim.line}°"</span>
    <label for="strength">"Strength"</label>
    <input
      id="strength"
      type="range"
      min={weakest}
      max={strongest}
      aria-valuetext={@strength}
      disabled={not game.can_putt}
      value={game.aim.strength}
      on.input={game.set_aim(Aim { ..game.aim, strength: value })}
    />
    <span class="reading">{@strength}</span>
    <button class="primary" disabled={not game.can_putt or game.has_just_putted} on.click={putt()}>
      "Putt"
    </button>
    if game.kind is not :round(_) { <MoveButtons/> }
  </section>
}
