import icons { Icon }
import widgets/dialog
import widgets/toasts
import widgets/tooltips
import ./activity
import ./bookmark
import ./caddie { Caddie }
import ./commands { Tool }
import ./controls { Controls }
import ./current
import ./dialogs
import ./game
import ./green { Green }
import ./heading { HoleHeading }
import ./help { Help }
import ./hole_list { HoleList }
import ./holed { Holed }
import ./inspector { Inspector, Palette }
import ./legend { Legend }
import ./mover { Mover }
import ./my_holes
import ./on_show
import ./plot { Plot }
import ./putting
import ./replay
import ./rules/attempt { Attempt }
import ./rules/card { Card }
import ./rules/course { HoleNumber, hole_count }
import ./rules/made
import ./rules/play { Play }
import ./rules/shelf { Shelf }
import ./scorecard { Scorecard }
import ./scores
import ./sound
import ./strip { Strip }

// Whatever the player does, and whenever, a ball is only putted by way of the hole's Attempt, and
// only starting a hole replaces that. Checking a par plays a ball of its own, which nobody sees.
claim never uses Play.putt except [Attempt.set_rolling, made.strokes_to_hole]
claim never uses Attempt.set_rolling except [Attempt.strike, Attempt.strike_off_the_card]
claim never uses Attempt.new except [current.attempt_at]
claim never uses Attempt.at_made except [current.attempt_at, replay.play_putts]
claim never uses Attempt.moved except [current.start]
claim never uses current.start except [game.go_to]

// The saved card only gains a stroke from a putt that the hole's Attempt is about to show.
claim never uses Card.count_putt except [Attempt.strike]
claim never uses Attempt.strike except [scores.strike]
claim never uses scores.strike except [current.strike]

// A shot only lands by being played back, and that's the only way for practice to set a best.
claim never uses Attempt.land except [current.land, replay.play_putts]
claim never uses current.land except [putting.play_back]
claim never uses Card.record_practice except [current.land]

// Nothing else can write to the browser's storage, and so get at the saved card.
claim never uses Storage.set except [
  scores.strike,
  scores.record_practice,
  scores.return_to_tee,
  scores.start_round,
  my_holes.add,
  my_holes.apply,
  my_holes.remove,
  bookmark.move_to,
  bookmark.move_to_made,
  sound.toggle,
]

// A lie is only given up once the player has agreed.
claim before Card.return_to_tee(_, _) { dialog.confirm returned true }

// Strokes only come off the card for a new round, once the last is over or the player has agreed.
claim before Card.start_round(_) {
  Card.is_complete returned true or dialog.confirm returned true
}

// A made hole is only deleted once the player has agreed.
claim before Shelf.remove(_, _) { dialog.confirm returned true }

live is_new_player = current.shown_card.bests.is_empty()
  and current.number == 1
  and current.own?.strokes() == 0
  and activity.now is not :pulling(_)

view Page() {
  <div class="page dark" on.keydown={commands.press(event)}>
    <header>
      <h1>"Golf on " <em>"Cornstarch"</em></h1>
      <Holes/>
      <div class="tools">
        <button class="ghost" aria-label="My holes" on.click={commands.run(:show(:my_holes))}>
          <Icon name={icons.pencil_ruler}/>
          <span>"My holes"</span>
        </button>
        <Tool label="Scorecard" command={:show(:scorecard)}>
          <Icon name={icons.clipboard_list}/>
        </Tool>
        <Tool label="Sound" command={:toggle_sound} aria-pressed={sound.is_on}>
          <Icon name={if sound.is_on { icons.volume_2 } else { icons.volume_x }}/>
        </Tool>
        <Tool label="How to play" command={:show(:help)}>
          <Icon name={icons.circle_question_mark}/>
        </Tool>
      </div>
    </header>
    <main>
      <div id="course" class="course">
        <HoleHeading/>
        if on_show.attempt is some(attempt) {
          <Green layout={attempt.layout} play={attempt.play}>
            if @is_new_player { <p class="first-hint">"Drag back anywhere, and let go"</p> }
            if attempt.play.is_holed and activity.now is :idle { <Holed attempt={attempt}/> }
          </Green>
          <Strip/>
          if activity.is_placing { <Mover lie={attempt.play.lie}/> }
        } else {
          <Plot/>
          <Palette/>
        }
      </div>
      <aside>
        if on_show.attempt is some(attempt) {
          <Caddie/>
          <Controls aim={attempt.aim} kind={attempt.kind}/>
          <Legend/>
        } else {
          <Inspector/>
        }
      </aside>
    </main>
    if dialogs.open == :scorecard { <Scorecard on.close={dialogs.close()}/> }
    if dialogs.open == :my_holes { <HoleList on.close={dialogs.close()}/> }
    if dialogs.open == :help { <Help on.close={dialogs.close()}/> }
    <dialog.ConfirmDialog/>
    <toasts.ToastList/>
    <tooltips.Tooltips/>
  </div>
}

fn standing(number: HoleNumber) -> Literal {
  strokes = current.shown_card.round.get(number) else return "unplayed"
  if strokes <= course.plan(number).par { "within-par" } else { "over-par" }
}

view Holes() {
  <nav class="holes" aria-label="Holes">
    for number in 1..=hole_count {
      <button
        class="plain {standing(number)}"
        aria-label="Hole {number}"
        aria-current={if number == current.number { "step" } else { "false" }}
        on.click={if number != current.number { game.start_hole(number) }}
      >
        "{number}"
      </button>
    }
  </nav>
}
