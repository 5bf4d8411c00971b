// The panel that comes up over the green once the ball has dropped.
import ./commands
import ./current
import ./game
import ./putting
import ./rules/attempt { Attempt }
import ./rules/course { HoleNumber }
import ./rules/made { highest_par }

pub view Holed(attempt: Attempt) {
  // Its button takes the focus, so a second Space for a tap-in would press that.
  <div
    class="holed"
    on.keydown={if event.key == " " and putting.has_just_putted { event.prevent_default() }}
  >
    if attempt.verdict is some(verdict) { <strong>{verdict.title}</strong> }
    match (attempt.kind, attempt.is_holed_from_tee()) {
      (:round(number) | :practice(number), true) => <GoOn after={number}/>
      (:round(_) | :practice(_), false) => <PlayAgain note="A moved ball sets no best score."/>
      (:made_hole, true) => <PlayAgain note={news_of_par(attempt.par, current.made?.par?.strokes)}/>
      (:made_hole, false) => <PlayAgain note="A moved ball earns no par."/>
    }
  </div>
}

// `before` is the par that the try began with.
fn news_of_par(before: Int?, now: Int?) -> Text? {
  par = now else return "It takes {highest_par} strokes or fewer to earn a par."
  if par == before { none } else { "The par is now {par}." }
}

view PlayAgain(note: Text?) {
  if note is some(text) { <p>{text}</p> }
  <button class="primary" autofocus on.click={game.restart_hole()}>"Play again"</button>
}

view GoOn(after: HoleNumber) {
  if current.shown_card.next_after(after) is some(next) {
    <button class="primary" autofocus on.click={game.start_hole(next)}>"Next hole"</button>
  } else {
    <button class="primary" autofocus on.click={commands.run(:show(:scorecard))}>
      "See your round"
    </button>
  }
}
