// The scorecard, as it's kept in the browser.
import storage
import ./rules/attempt { Score }
import ./rules/card { Card }

live saved = storage.slot("card", Card())

pub live card = @saved.value

pub fn record(score: Score) { @saved.change(it => it.record(score)) }

pub fn start_round() { @saved.change(it => it.start_round()) }
