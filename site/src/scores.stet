// The scorecard, as it's kept in the browser.
import storage
import ./rules/attempt { Attempt, Score }
import ./rules/card { Card }
import ./rules/course { HoleNumber }
import ./rules/shot { Shot }

live saved = storage.slot("card", Card(), from_text: Card.from_saved)

pub live card = @saved.value

// Saves a putt, and returns the attempt as that leaves it.
pub fn strike(attempt: Attempt) -> (Attempt, Shot?) {
  @saved.change(it => {
    var struck = copy attempt
    shot = struck.strike(edit it)
    (struck, shot)
  })
}

pub fn record_practice(score: Score) { @saved.change(it => it.record_practice(score)) }

pub fn return_to_tee(number: HoleNumber) { @saved.change(it => it.return_to_tee(number)) }

pub fn start_round() { @saved.change(it => it.start_round()) }
