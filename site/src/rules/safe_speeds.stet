// The strengths that keep the ball up on one line, found by trying them all.
import ./hole { Hole }
import ./shot { Aim, Line, Shot, Strength, strongest, weakest }
import ./vector { Vector }

pub data Span { from: Strength, to: Strength } where from <= to

pub fn Span.has(self, strength: Int) -> Bool { @from <= strength <= @to }

spec fn covers(spans: [Span], strength: Int) -> Bool {
  any span in spans { span.has(strength) }
}

pub fn safe_spans(hole: Hole, lie: Vector, line: Line) -> List<Span> {
  claim every strength: Strength {
    covers(result, strength) == (Shot(hole, lie, Aim { line, strength }).ending != :sunk)
  }

  var spans = List<Span>()
  for strength in weakest..strongest + 1 {
    // The spans so far hold the safe strengths that have been tried, and no others.
    invariant every other: Strength {
      covers(spans, other)
        == (other < strength and Shot(hole, lie, Aim { line, strength: other }).ending != :sunk)
    }

    if Shot(hole, lie, Aim { line, strength }).ending != :sunk { add(edit spans, strength) }
  }

  spans
}

pub fn has_harder(spans: [Span], strength: Strength) -> Bool {
  claim result == any other: Strength { other > strength and covers(spans, other) }

  spans.any(span => span.to > strength)
}

pub fn has_softer(spans: [Span], strength: Strength) -> Bool {
  claim result == any other: Strength { other < strength and covers(spans, other) }

  spans.any(span => span.from < strength)
}

fn add(edit spans: List<Span>, strength: Strength) {
  claim every other: Int {
    covers(spans, other) == (other == strength or covers(old spans, other))
  }

  if spans.last() is some(last) and last.to == strength - 1 {
    spans[spans.size - 1].to = strength
  } else {
    spans.push(Span { from: strength, to: strength })
  }
}
