import icons { Icon }
import widgets/dialog
import widgets/toasts
import widgets/tooltips
import ./caddie { Caddie }
import ./controls { Controls }
import ./game
import ./green { Green }
import ./legend { Legend }
import ./rules/course { HoleNumber, hole_count }
import ./scorecard { Scorecard }
import ./scores
import ./sound
import ./strip { Strip }

var shows_scorecard = false

view Page() {
  <div class="page dark" on.keydown.escape={game.cancel_pull()}>
    <header>
      <h1>"Golf on " <em>"Cornstarch"</em></h1>
      <Holes/>
      <div class="tools">
        <button
          class="ghost icon"
          aria-label="Scorecard"
          data-tip="Scorecard"
          on.click={@shows_scorecard = true}
        >
          <Icon name={icons.clipboard_list}/>
        </button>
        <button
          class="ghost icon"
          aria-label="Sound"
          data-tip="Sound"
          aria-pressed={sound.is_on}
          on.click={sound.toggle()}
        >
          <Icon name={if sound.is_on { icons.volume_2 } else { icons.volume_x }}/>
        </button>
      </div>
    </header>
    <main>
      <div class="course">
        <HoleHeading/>
        <Green>
          if game.play.is_holed { <Holed/> }
        </Green>
        <Strip/>
      </div>
      <aside>
        <Caddie/>
        <Controls/>
        <Legend/>
      </aside>
    </main>
    if @shows_scorecard { <Scorecard on.close={@shows_scorecard = false}/> }
    <dialog.ConfirmDialog/>
    <toasts.ToastList/>
    <tooltips.Tooltips/>
  </div>
}

fn standing(number: HoleNumber) -> Literal {
  strokes = scores.card.round.get(number) else return "unplayed"
  if strokes <= course.hole(number).par { "within-par" } else { "over-par" }
}

view Holed() {
  <div class="holed">
    if game.verdict is some(verdict) { <strong>{verdict.title}</strong> }
    if scores.card.next_after(game.number) is some(next) {
      <button class="primary" autofocus on.click={game.start_hole(next)}>"Next hole"</button>
    } else {
      <button class="primary" autofocus on.click={@shows_scorecard = true}>"See your round"</button>
    }
  </div>
}

view Holes() {
  <nav class="holes" aria-label="Holes">
    for number in 1..=hole_count {
      <button
        class="plain {standing(number)}"
        aria-label="Hole {number}"
        aria-current={if number == game.number { "step" } else { "false" }}
        on.click={if number != game.number { game.start_hole(number) }}
      >
        "{number}"
      </button>
    }
  </nav>
}

view HoleHeading() {
  <div class="hole-heading">
    <hgroup>
      <h2>"{game.number}. {game.play.hole.name}"</h2>
      <p>{game.play.hole.tip}</p>
    </hgroup>
    <dl class="tally">
      <div><dt>"Par"</dt><dd>"{game.play.hole.par}"</dd></div>
      <div><dt>"Strokes"</dt><dd>"{game.strokes}"</dd></div>
      <div><dt>"Sunk"</dt><dd>"{game.play.penalties}"</dd></div>
    </dl>
    <button
      class="ghost icon"
      aria-label="Restart hole"
      data-tip="Restart hole"
      on.click={game.start_hole(game.number)}
    >
      <Icon name={icons.rotate_ccw}/>
    </button>
  </div>
}
