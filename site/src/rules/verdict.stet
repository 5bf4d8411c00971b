// What the player is told about a shot once it's over.
import ./materials { Material, speed_text }
import ./play { Play }
import ./safe_speeds { Span, has_harder, has_softer, safe_spans }
import ./shot { Aim, Ending, Line, Shot, Strength, is_over_cup, too_fast_for_cup }

pub data Verdict { ending: Ending, title: Text, detail: Text, advice: Text = "" }

spec fn is_safe(play: Play, line: Line, strength: Strength) -> Bool {
  Shot(play.hole, play.lie, Aim { line, strength }).ending != :sunk
}

// `play` is as the shot left it. A ball that was moved hasn't played the hole, so it has no score.
pub fn judge(play: Play, aim: Aim, shot: Shot, par: Int?, is_moved: Bool = false) -> Verdict {
  proved require if shot.ending == :sunk { identical(shot, Shot(play.hole, play.lie, aim)) }
  spec harder_is_safe = any other: Strength {
    other > aim.strength and is_safe(play, aim.line, other)
  }

  spec softer_is_safe = any other: Strength {
    other < aim.strength and is_safe(play, aim.line, other)
  }

  spec has_sunk = shot.ending == :sunk
  spec ground = shot.last().ground.material
  claim result.ending == shot.ending

  // A player who does as the title says has a safe putt to find.
  claim if result.title == "Too timid" { harder_is_safe }
  claim if result.title == "Too bold" { softer_is_safe }

  // The ground chooses between the two if both would do.
  claim (result.title == "Too timid")
    == (has_sunk and harder_is_safe and (ground is :cornstarch | :custard or not softer_is_safe))
  claim (result.title == "Too bold")
    == (has_sunk and softer_is_safe and (ground is :blue_gel | :berry_gel or not harder_is_safe))
  claim (result.title == "Wrong line")
    == (has_sunk and every other: Strength { not is_safe(play, aim.line, other) })

  match shot.ending {
    :sunk => sinking(play, aim, shot)
    :at_rest => resting(play, shot)
    :holed if is_moved => Verdict {
      ending: :holed,
      title: "Holed!",
      detail: "Holed in {play.strokes().with_noun("stroke")}, from where you put the ball.",
    }
    :holed => Verdict {
      ending: :holed,
      title: score_name(play.strokes(), par),
      detail: "Holed in {play.strokes().with_noun("stroke")}{par.map(it => ", on a par {it}") else ""}.",
    }
  }
}

fn sinking(play: Play, aim: Aim, shot: Shot) -> Verdict {
  ball = shot.last()
  ground = ball.ground.material.label.lower_ascii()
  fault = match ball.ground.material.response {
    :hardens(bogs_from, _) => "swallows anything under {speed_text(bogs_from)}"
    :yields(_, sinks_from) => "gives way from {speed_text(sinks_from)}"
    :steady => panic("nothing sinks in turf")
  }

  spans = safe_spans(play.hole, play.lie, aim.line)
  (title, caveat) = way_out(
    ball.ground.material,
    harder_is_safe: has_harder(spans, aim.strength),
    softer_is_safe: has_softer(spans, aim.strength),
  )

  place = "{ball.distance.to_fixed(1)} m{if shot.path.any(it => it.has_just_bounced) { ", after a bounce," } else { "" }}"
  Verdict {
    ending: :sunk,
    title,
    detail: "At {place} it was doing {speed_text(ball.speed)} m/s, and {ground} {fault}. One penalty stroke.",
    advice: caveat + safe_speeds_text(aim.line, spans),
  }
}

// The title, and why it isn't the one that the ground would suggest.
table way_out(ground: Material, harder_is_safe: Bool, softer_is_safe: Bool) -> (Str, Str) {
  _                       | false | false => ("Wrong line", "")
  :cornstarch or :custard | true  | _     => ("Too timid", "")
  :cornstarch or :custard | false | true  => ("Too bold", "No harder putt is safe on this line. ")
  _                       | _     | true  => ("Too bold", "")
  _                       | true  | false => ("Too timid", "No softer putt is safe on this line. ")
}

fn safe_speeds_text(line: Line, spans: [Span]) -> Text {
  if spans.is_empty() { return "No strength is safe at {line}°. Try another line." }
  "Safe at {line}°: {spans.map(span_text).join(", ")} m/s."
}

fn span_text(span: Span) -> Text {
  (from, to) = (speed_text(span.from * 100), speed_text(span.to * 100))
  if from == to { from } else { "{from} to {to}" }
}

fn resting(play: Play, shot: Shot) -> Verdict {
  Verdict {
    ending: :at_rest,
    title: "Safe on {shot.last().ground.material.label.lower_ascii()}",
    detail: "It rolled {shot.last().distance.to_fixed(1)} m, and lies {play.distance_to_cup().to_fixed(1)} m from the cup.",
    advice: close_call(play, shot),
  }
}

fn close_call(play: Play, shot: Shot) -> Text {
  if shot.path.first_where(ball => is_over_cup(ball, play.hole)) is some(ball) {
    return "It skipped the cup at {speed_text(ball.speed)} m/s, and only drops under {speed_text(too_fast_for_cup)}."
  }

  bogged = shot.path.first_where(ball => ball.footing() == :bogging) else return ""
  "It bogged down in {bogged.ground.material.label.lower_ascii()} at {bogged.distance.to_fixed(1)} m."
}

fn score_name(strokes: Int, any_par: Int?) -> Text {
  if strokes == 1 { return "Hole in one!" }
  par = any_par else return "Holed!"
  match strokes - par {
    -2 => "Eagle!"
    -1 => "Birdie!"
    0 => "Par"
    1 => "Bogey"
    2 => "Double bogey"
    else => "{(strokes - par).abs()} {if strokes > par { "over" } else { "under" }} par"
  }
}
