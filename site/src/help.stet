// The dialog that explains the game.
import widgets/dialog
import widgets/shortcuts
import ./commands
import ./rules/profile { forecast_length }

pub view Help(on.close) {
  <dialog.Dialog class="help" aria-label="How to play" on.close={on.close()}>
    <h2 tabindex="-1" autofocus>"How to play"</h2>
    <p>
      "Cornstarch and custard harden under a fast ball, and swallow a slow one. Gels hold a slow "
      "ball, and give way to a fast one. In between, the ball bogs down and loses speed quickly."
    </p>
    <p>
      "Drag back on the green and let go, or use the sliders. You're shown the first "
      "{forecast_length} m of the shot, and the rest is up to you. A sunken ball goes back to where "
      "it last rested, for one penalty stroke."
    </p>
    <p>
      "The strip plots the ball's speed against the ground that it crosses. It bogs down in the "
      "amber, and sinks in the red. Point at the strip, or step along it with the keys, to find "
      "that moment on the green."
    </p>
    <p>
      "Make holes of your own under My holes. Hole one out to earn its par, and you can send a "
      "friend its link. None of that counts toward your round."
    </p>
    <p>
      "To work on one putt in practice or on a made hole, press Move ball, under Putt. Then click "
      "or tap the green, or type the place. Restart returns there until you go Back to the tee. A "
      "moved ball sets no best score and earns no par."
    </p>
    <shortcuts.Sheet commands={commands.all}/>
    <footer class="row"><button class="primary end" on.click={on.close()}>"Close"</button></footer>
  </dialog.Dialog>
}
