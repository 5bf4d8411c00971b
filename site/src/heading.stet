// The heading over the green: the hole's name and tip, the tally, and the hole's own buttons.
import icons { Icon }
import ./activity
import ./commands { Tool }
import ./current { OpenHole }
import ./editor
import ./made_actions { MadeActions }
import ./on_show
import ./rules/course
import ./rules/made { highest_par, par_text }

table made_hole_tip(open: OpenHole, is_replay: Bool, is_moved: Bool, has_par: Bool) -> Text {
  :editing(_)  | _    | _    | _     => "Drag things about, or type where they go. Any change clears the par."
  _            | true | _    | _     => "These are the putts that made the par. They don't count for you."
  _            | _    | true | _     => "Restart returns to this place. A par only counts from the tee."
  :visiting(_) | _    | _    | _     => "Its maker holed this in par. Can you? Drag back on the green, and let go."
  _            | _    | _    | false => "Hole out in {highest_par} strokes or fewer to earn a par, and a link to share."
  _            | _    | _    | true  => "Copy the link, and challenge a friend to match your par."
}

data Billing { title: Text, tip: Text, par: Int? }

live billing: Billing = if current.number is some(number) {
  plan = course.plan(number)
  Billing { title: "{number}. {plan.name}", tip: plan.tip, par: plan.par }
} else {
  par = current.made?.par?.strokes
  tip = editor.flaw?.reason() else made_hole_tip(
    current.open_hole,
    is_replay: activity.is_watching,
    is_moved: current.moved_to is not none,
    has_par: par is not none,
  )

  Billing { title: current.made?.name else "", tip, par }
}

pub view HoleHeading() {
  <div class="hole-heading">
    <hgroup>
      <h2>
        {@billing.title}
        if current.own?.kind is :practice(_) { " " <small>"Practice"</small> }
        if current.moved_to is not none { " " <small class="moved">"Ball moved"</small> }
      </h2>
      <p class="tip" class.danger={editor.flaw is not none}>{@billing.tip}</p>
      if on_show.verdict is some(verdict) and not verdict.advice.is_empty() {
        <p class="advice">{verdict.advice}</p>
      }
    </hgroup>
    <dl class="tally">
      <div><dt>"Par"</dt><dd>{par_text(@billing.par)}</dd></div>
      // A replay counts nothing, so these are always the player's own.
      if current.own is some(attempt) {
        <div><dt>"Strokes"</dt><dd>"{attempt.strokes()}"</dd></div>
        <div><dt>"Sunk"</dt><dd>"{attempt.play.penalties}"</dd></div>
      }
    </dl>
    if current.is_editing {
      <Tool label="Undo" command={:undo} disabled={not editor.can_undo}>
        <Icon name={icons.undo_2}/>
      </Tool>
    } else {
      <Tool label="Restart hole" command={:restart}><Icon name={icons.rotate_ccw}/></Tool>
    }
    if current.made is some(hole) { <MadeActions hole={hole}/> }
  </div>
}
