// The scorecard's dialog.
import fields
import extra/data_table
import widgets/dialog
import widgets/toasts
import ./current
import ./game
import ./rules/course { hole_count }
import ./scores

data Row { hole: Text, par: Int, strokes: Int?, best: Int? }
Row is fields.Fields

live rows = List.filled_by(hole_count, i => {
  hole = course.plan(i + 1)
  Row {
    hole: "{i + 1}. {hole.name}",
    par: hole.par,
    strokes: current.shown_card.round.get(i + 1).map(it => Int(it)),
    best: current.shown_card.bests.get(i + 1).map(it => Int(it)),
  }
})

action copy_result() {
  skip if running

  if await Clipboard.write("Golf on Cornstarch: {current.shown_card.summary()}") {
    toasts.show("Copied.", kind: :success)
  } else {
    toasts.show("This browser wouldn't copy it.", kind: :error)
  }
}

pub view Scorecard(on.close) {
  live columns = [
    data_table.column("hole", "Hole", sortable: false),
    data_table.column("par", "Par", sortable: false, numeric: true),
    data_table.column("strokes", "Strokes", sortable: false, numeric: true),
    data_table.column("best", "Best ever", sortable: false, numeric: true),
  ]
  live table = data_table.table(@rows, row => row.hole, @columns)

  action start_round() {
    skip if running

    if not current.shown_card.is_complete() {
      is_sure = await dialog.confirm(
        "Give up this round?",
        detail: "Your best score on each hole is kept.",
        accept: "Start again",
      )
      if not is_sure { return }
    }

    scores.start_round()
    game.start_hole(1)
    await on.close()
  }

  <dialog.Dialog class="scorecard" aria-label="Scorecard" on.close={on.close()}>
    <h2>
      if current.shown_card.is_complete() { "Round complete" } else { "Scorecard" }
    </h2>
    <p class="summary">{current.shown_card.summary()}</p>
    <data_table.Table table={@table} label="Scores" cards={false}/>
    <p class="muted">"A hole's first score in a round is final. Playing it again is practice."</p>
    <footer class="row">
      <button disabled={current.shown_card.round.is_empty()} on.click={copy_result()}>
        "Copy result"
      </button>
      <button disabled={not scores.card.has_a_stroke()} on.click={start_round()}>
        "New round"
      </button>
      <button class="primary end" autofocus on.click={on.close()}>"Close"</button>
    </footer>
  </dialog.Dialog>
}
