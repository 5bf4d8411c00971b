// The scorecard, as it's kept in the browser.
import storage
import ./rules/card { Card, Strokes }
import ./rules/course { HoleNumber }

live saved = storage.slot("card", Card())

pub live card = @saved.value

pub fn record(number: HoleNumber, strokes: Strokes) {
  @saved.change(it => it.record(number, strokes))
}

pub fn start_round() { @saved.change(it => it.start_round()) }
