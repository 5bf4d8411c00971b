import icons { Icon }
import widgets/dialog
import widgets/toasts
import widgets/tooltips
import ./bookmark
import ./caddie { Caddie }
import ./commands
import ./controls { Controls }
import ./current
import ./editor
import ./game
import ./green { Green }
import ./help { Help }
import ./hole_list { HoleList }
import ./inspector { Inspector, Palette }
import ./legend { Legend }
import ./made_actions { MadeActions }
import ./mover { Mover }
import ./my_holes
import ./plot { Plot }
import ./rules/attempt { Attempt }
import ./rules/card { Card }
import ./rules/course { HoleNumber, hole_count }
import ./rules/made { highest_par, par_text }
import ./rules/play { Play }
import ./rules/shelf { Shelf }
import ./scorecard { Scorecard }
import ./scores
import ./sound
import ./strip { Strip }

// Whatever the player does, and whenever, a ball is only putted by way of the hole's Attempt, and
// only starting a hole replaces that. Checking a par plays a ball of its own, which nobody sees.
claim never uses Play.putt except [Attempt.set_rolling, made.strokes_to_hole]
claim never uses Attempt.set_rolling except [Attempt.strike, Attempt.strike_off_the_card]
claim never uses Attempt.new except [current.attempt_at]
claim never uses Attempt.at_made except [current.attempt_at, current.start_replay]
claim never uses Attempt.moved except [current.start]
claim never uses current.start except [game.go_to]

// The saved card only gains a stroke from a putt that the hole's Attempt is about to show.
claim never uses Card.count_putt except [Attempt.strike]
claim never uses Attempt.strike except [scores.strike]
claim never uses scores.strike except [current.strike]

// A shot only lands by being played back, and that's the only way for practice to set a best.
claim never uses Attempt.land except [game.roll_out]
claim never uses Card.record_practice except [current.land]

// Nothing else can write to the browser's storage, and so get at the saved card.
claim never uses Storage.set except [
  scores.strike,
  scores.record_practice,
  scores.return_to_tee,
  scores.start_round,
  my_holes.add,
  my_holes.apply,
  my_holes.remove,
  bookmark.move_to,
  bookmark.move_to_made,
  sound.toggle,
]

// A lie is only given up once the player has agreed.
claim before Card.return_to_tee(_, _) { dialog.confirm returned true }

// Strokes only come off the card for a new round, once the last is over or the player has agreed.
claim before Card.start_round(_) {
  Card.is_complete returned true or dialog.confirm returned true
}

// A made hole is only deleted once the player has agreed.
claim before Shelf.remove(_, _) { dialog.confirm returned true }

live is_new_player =
  game.card.bests.is_empty() and current.number == 1 and game.strokes == 0 and game.pull is none

view Page() {
  <div class="page dark" on.keydown={commands.press(event)}>
    <header>
      <h1>"Golf on " <em>"Cornstarch"</em></h1>
      <Holes/>
      <div class="tools">
        <button class="ghost" aria-label="My holes" on.click={commands.run(:show(:my_holes))}>
          <Icon name={icons.pencil_ruler}/>
          <span>"My holes"</span>
        </button>
        <Tool label="Scorecard" command={:show(:scorecard)}>
          <Icon name={icons.clipboard_list}/>
        </Tool>
        <Tool label="Sound" command={:toggle_sound} aria-pressed={sound.is_on}>
          <Icon name={if sound.is_on { icons.volume_2 } else { icons.volume_x }}/>
        </Tool>
        <Tool label="How to play" command={:show(:help)}>
          <Icon name={icons.circle_question_mark}/>
        </Tool>
      </div>
    </header>
    <main>
      <div id="course" class="course">
        <HoleHeading/>
        if current.is_editing {
          <Plot/>
          <Palette/>
        } else {
          <Green>
            if @is_new_player { <p class="first-hint">"Drag back anywhere, and let go"</p> }
            if game.play.is_holed and not current.is_replaying and not game.is_placing { <Holed/> }
          </Green>
          <Strip/>
          if game.is_placing { <Mover/> }
        }
      </div>
      <aside>
        if current.is_editing {
          <Inspector/>
        } else {
          <Caddie/>
          <Controls/>
          <Legend/>
        }
      </aside>
    </main>
    if commands.open_dialog == :scorecard { <Scorecard on.close={commands.close_dialog()}/> }
    if commands.open_dialog == :my_holes { <HoleList on.close={commands.close_dialog()}/> }
    if commands.open_dialog == :help { <Help on.close={commands.close_dialog()}/> }
    <dialog.ConfirmDialog/>
    <toasts.ToastList/>
    <tooltips.Tooltips/>
  </div>
}

fn standing(number: HoleNumber) -> Literal {
  strokes = game.card.round.get(number) else return "unplayed"
  if strokes <= course.plan(number).par { "within-par" } else { "over-par" }
}

view Holed() {
  // Its button takes the focus, so a second Space for a tap-in would press that.
  <div
    class="holed"
    on.keydown={if event.key == " " and game.has_just_putted { event.prevent_default() }}
  >
    if game.verdict is some(verdict) { <strong>{verdict.title}</strong> }
    if game.moved_to is not none {
      <p>
        if current.made is none {
          "A moved ball sets no best score."
        } else {
          "A moved ball earns no par."
        }
      </p>
      <button class="primary" autofocus on.click={game.restart_hole()}>"Play again"</button>
    } else if current.made is some(hole) {
      if hole.par is none {
        <p>"It takes {highest_par} strokes or fewer to earn a par."</p>
      }
      if hole.par is some(par) and par.strokes != current.attempt.par {
        <p>"The par is now {par.strokes}."</p>
      }
      <button class="primary" autofocus on.click={game.restart_hole()}>"Play again"</button>
    } else if current.number is some(number) and game.card.next_after(number) is some(next) {
      <button class="primary" autofocus on.click={game.start_hole(next)}>"Next hole"</button>
    } else {
      <button class="primary" autofocus on.click={commands.run(:show(:scorecard))}>
        "See your round"
      </button>
    }
  </div>
}

view Holes() {
  <nav class="holes" aria-label="Holes">
    for number in 1..=hole_count {
      <button
        class="plain {standing(number)}"
        aria-label="Hole {number}"
        aria-current={if number == current.number { "step" } else { "false" }}
        on.click={if number != current.number { game.start_hole(number) }}
      >
        "{number}"
      </button>
    }
  </nav>
}

data Billing { title: Text, tip: Text, par: Int? }

live billing: Billing = if current.number is some(number) {
  plan = course.plan(number)
  Billing { title: "{number}. {plan.name}", tip: plan.tip, par: plan.par }
} else {
  par = current.made?.par?.strokes
  tip = if editor.flaw is some(flaw) {
    flaw.reason()
  } else if current.is_editing {
    "Drag things about, or type where they go. Any change clears the par."
  } else if current.is_replaying {
    "These are the putts that made the par. They don't count for you."
  } else if game.moved_to is not none {
    "Restart returns to this place. A par only counts from the tee."
  } else if current.open_hole is :visiting(_) {
    "Its maker holed this in par. Can you? Drag back on the green, and let go."
  } else if par is none {
    "Hole out in {highest_par} strokes or fewer to earn a par, and a link to share."
  } else {
    "Copy the link, and challenge a friend to match your par."
  }

  Billing { title: current.made?.name else "", tip, par }
}

view HoleHeading() {
  <div class="hole-heading">
    <hgroup>
      <h2>
        {@billing.title}
        if game.kind is :practice(_) { " " <small>"Practice"</small> }
        if game.moved_to is not none { " " <small class="moved">"Ball moved"</small> }
      </h2>
      <p class="tip" class.danger={editor.flaw is not none}>{@billing.tip}</p>
      if game.verdict is some(verdict) and not verdict.advice.is_empty() {
        <p class="advice">{verdict.advice}</p>
      }
    </hgroup>
    <dl class="tally">
      <div><dt>"Par"</dt><dd>{par_text(@billing.par)}</dd></div>
      if not current.is_editing {
        <div><dt>"Strokes"</dt><dd>"{game.strokes}"</dd></div>
        <div><dt>"Sunk"</dt><dd>"{game.penalties}"</dd></div>
      }
    </dl>
    if current.is_editing {
      <Tool label="Undo" command={:undo} disabled={not editor.can_undo}>
        <Icon name={icons.undo_2}/>
      </Tool>
    } else {
      <Tool label="Restart hole" command={:restart}><Icon name={icons.rotate_ccw}/></Tool>
    }
    if current.made is some(hole) { <MadeActions hole={hole}/> }
  </div>
}

view Tool(label: Str, command: commands.Action, children: view(), ...button) {
  <button
    class="ghost icon"
    aria-label={label}
    data-tip={label}
    on.click={commands.run(command)}
    ...
  >
    children()
  </button>
}
