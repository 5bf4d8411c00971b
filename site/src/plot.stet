// The green as it's being edited.
import ./green { Scenery }

pub view Plot() {
  <div class="green">
    <Scenery/>
    <canvas id="green" role="img" tabindex="0" aria-label="Your hole"></canvas>
  </div>
}
