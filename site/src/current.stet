// The hole that's being played. Only a var's own file can change it, so these functions are all
// that a handler can do to it. None of them may wait, or put back an earlier copy.
import ./address
import ./bookmark
import ./my_holes
import ./rules/attempt { Attempt }
import ./rules/card { Card }
import ./rules/course { HoleNumber }
import ./rules/flaw { flaw_in }
import ./rules/link
import ./rules/made { MadeHole }
import ./rules/piece { Spot }
import ./rules/shelf { HoleId }
import ./rules/shot { Aim, Shot }
import ./scores

// A hole from a link is only visited, and is saved nowhere.
pub type OpenHole = course(HoleNumber) | editing(HoleId) | playing(HoleId) | visiting(MadeHole)

pub live linked: MadeHole? = if address.code is some(code) { link.hole_in(code) } else { none }

pub var open_hole = first_hole()

// The player's own attempt. Show me has another, and the editor has none.
pub var own = attempt_at(@open_hole)

pub live moved_to = @own?.moved_to

pub live is_editing = @open_hole is :editing(_)

// Which of the nine is open, if any is.
pub live number: HoleNumber? = if @open_hole is :course(open) { open } else { none }

// Which of My holes is open, if any is.
pub live made_id: HoleId? = if @open_hole is :editing(id) | :playing(id) { id } else { none }

// The hole that's open, unless it's one of the nine.
pub live made: MadeHole? = match @open_hole {
  :course(_) => none
  :editing(id) | :playing(id) => my_holes.shelf.get(id)
  :visiting(hole) => hole
}

// Another tab has played this hole, begun a new round, or changed or deleted the made hole.
pub live is_overtaken = match @open_hole {
  :course(_) => @own?.agrees_with(scores.card) != true
  :editing(_) => @made is none
  :playing(_) => @made?.layout != @own?.layout
  :visiting(_) => false
}

var card_before_putt = Card()

// The card to show. The saved one would give away how a rolling putt ends.
pub live shown_card = if @own is some(attempt)
    and attempt.phase == :rolling
    and attempt.kind is :round(_) {
  @card_before_putt
} else {
  scores.card
}

pub fn hole_on_the_course() -> OpenHole { :course(scores.card.hole_to_open(bookmark.number)) }

fn first_hole() -> OpenHole {
  if @linked is some(hole) { return :visiting(hole) }
  if address.code is none { bookmarked_hole() } else { hole_on_the_course() }
}

pub fn bookmarked_hole() -> OpenHole {
  marked = bookmark.made else return hole_on_the_course()
  nearest_to(if marked.is_editing { :editing(marked.id) } else { :playing(marked.id) })
}

// A made hole may have been deleted, or be unfit to play.
fn nearest_to(wanted: OpenHole) -> OpenHole {
  :editing(id) | :playing(id) = wanted else return wanted
  hole = my_holes.shelf.get(id) else return hole_on_the_course()
  if flaw_in(hole.layout) is none { wanted } else { :editing(id) }
}

fn attempt_at(open: OpenHole) -> Attempt? {
  match open {
    :course(number) => Attempt(number, scores.card)
    :editing(_) => none
    :playing(id) => Attempt.at_made(my_holes.shelf.get(id) else panic("it was just found"))
    :visiting(hole) => Attempt.at_made(hole)
  }
}

task keep_bookmark {
  restart on @open_hole

  match @open_hole {
    :course(number) => bookmark.move_to(number)
    :editing(id) | :playing(id) =>
      bookmark.move_to_made(bookmark.Made { id, is_editing: @is_editing })
    :visiting(_) => {}
  }
}

// If another tab has begun a new round, the hole is no longer practice, and its ball isn't moved.
pub fn start(wanted: OpenHole, ball_at: Spot?) {
  @open_hole = nearest_to(wanted)
  @own = attempt_at(@open_hole)
  if ball_at is some(spot) and @own?.moved(spot) is some(moved) { @own = moved }
  if @open_hole is not :visiting(_) { address.drop_link(can_go_back: true) }
}

pub fn take_aim(aim: Aim) {
  if edit @own is some(attempt) { attempt.take_aim(aim) }
}

// If the aim never changed, as after a click, the last shot stays under review.
pub fn put_aim_back(aim: Aim) {
  if @own?.aim != aim { take_aim(aim) }
}

pub fn strike() -> Shot? {
  if edit @own is some(attempt) and attempt.kind == :made_hole {
    return attempt.strike_off_the_card()
  }

  @card_before_putt = @shown_card
  (struck, shot) = scores.strike(try @own)
  @own = struck
  shot
}

pub fn land() {
  if edit @own is some(attempt) and attempt.land() is some(score) { scores.record_practice(score) }
  if @open_hole is :playing(id) and @own is some(attempt) and attempt.is_holed_from_tee() {
    my_holes.apply(id, :hole_out(attempt.layout, attempt.aims))
  }
}
