import icons { Icon }
import ./caddie { Caddie }
import ./controls { Controls }
import ./game
import ./green { Green }
import ./legend { Legend }
import ./rules/course { hole_count }
import ./strip { Strip }

view Page() {
  <div class="page dark" on.keydown.escape={game.cancel_pull()}>
    <header>
      <h1>"Golf on " <em>"Cornstarch"</em></h1>
      <Holes/>
    </header>
    <main>
      <div class="course">
        <HoleHeading/>
        <Green/>
        <Strip/>
      </div>
      <aside>
        <Caddie/>
        <Controls/>
        <Legend/>
      </aside>
    </main>
  </div>
}

view Holes() {
  <nav class="holes" aria-label="Holes">
    for number in 1..=hole_count {
      <button
        class="plain"
        aria-label="Hole {number}"
        aria-current={if number == game.number { "step" } else { "false" }}
        on.click={if number != game.number { game.start_hole(number) }}
      >
        "{number}"
      </button>
    }
  </nav>
}

view HoleHeading() {
  <div class="hole-heading">
    <hgroup>
      <h2>"{game.number}. {game.play.hole.name}"</h2>
      <p>{game.play.hole.tip}</p>
    </hgroup>
    <dl class="tally">
      <div><dt>"Par"</dt><dd>"{game.play.hole.par}"</dd></div>
      <div><dt>"Strokes"</dt><dd>"{game.strokes}"</dd></div>
      <div><dt>"Sunk"</dt><dd>"{game.play.penalties}"</dd></div>
    </dl>
    <button class="ghost icon" aria-label="Restart hole" on.click={game.start_hole(game.number)}>
      <Icon name={icons.rotate_ccw}/>
    </button>
  </div>
}
