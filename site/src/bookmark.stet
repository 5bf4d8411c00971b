// The hole that the player was on. Each tab has its own, and a new tab goes by the latest.
import json { Json }
import storage
import ./rules/course { HoleNumber }
import ./rules/shelf { HoleId }

live in_this_tab = storage.slot<HoleNumber?>("hole", none, area: :session, shows_notice: false)
live in_any_tab = storage.slot<HoleNumber>("hole", 1, shows_notice: false)

pub live number = @in_this_tab.value else @in_any_tab.value

// A made hole is opened over the course, which keeps its own place.
pub data Made { id: HoleId, is_editing: Bool }
pub Made is Json

live made_in_this_tab = storage.slot<Made?>("made hole", none, area: :session, shows_notice: false)
live made_in_any_tab = storage.slot<Made?>("made hole", none, shows_notice: false)

pub live made: Made? = @made_in_this_tab.value
  else if @in_this_tab.value is none { @made_in_any_tab.value } else { none }

pub fn move_to(number: HoleNumber) {
  @in_this_tab.set(number)
  @in_any_tab.set(number)
  move_to_made(none)
}

pub fn move_to_made(made: Made?) {
  @made_in_this_tab.set(made)
  @made_in_any_tab.set(made)
}
