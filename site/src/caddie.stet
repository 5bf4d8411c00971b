// The caddie says how to begin, and then how each shot went.
import ./activity
import ./on_show
import ./rules/materials { Footing, Material }

table commentary(material: Material, footing: Footing) -> Str {
  _                       | :sinking => "Going under…"
  _                       | :bogging => "Bogging down…"
  :turf                   | :firm    => "Rolling…"
  :cornstarch or :custard | :firm    => "Skimming…"
  _                       | :firm    => "Gliding…"
}

pub view Caddie() {
  <section class="panel caddie ending-{on_show.verdict?.ending.name else "none"}" role="status">
    if on_show.verdict is some(verdict) {
      <h2>{verdict.title}</h2>
      <p>{verdict.detail}</p>
      if not verdict.advice.is_empty() { <p class="advice">{verdict.advice}</p> }
    } else if on_show.rolling_ball is some(ball) {
      <h2>{commentary(ball.ground.material, ball.footing())}</h2>
    } else if activity.is_watching {
      <h2>"How the par was made"</h2>
    } else {
      <h2>"Your putt"</h2>
      <p>
        "Drag back anywhere on the green, and let go. The farther you pull, the faster the ball."
      </p>
      <p class="advice">"Keep its speed out of the red in the strip."</p>
    }
  </section>
}
