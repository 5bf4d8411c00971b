// The hole that the player was on. Each tab has its own, and a new tab goes by the latest.
import storage
import ./rules/course { HoleNumber }

live in_this_tab = storage.slot<HoleNumber?>("hole", none, area: :session, shows_notice: false)
live in_any_tab = storage.slot<HoleNumber>("hole", 1, shows_notice: false)

pub live number = @in_this_tab.value else @in_any_tab.value

pub fn move_to(number: HoleNumber) {
  @in_this_tab.set(number)
  @in_any_tab.set(number)
}
