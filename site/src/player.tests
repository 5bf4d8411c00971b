// What the page tests do and read, in a player's terms.
import test_tabs { BoundingBox, BrowserTab, TestColor, becomes_true, css, open_blank_tab, wait }
import ./rules/materials { Material }

pub fn open_game(
  width: Int = 1280,
  height: Int = 800,
  address: Str = "/",
  browser: Str = "tab",
) -> BrowserTab {
  load(open_blank_tab(browser: browser), width, height, address)
}

pub fn open_phone(width: Int = 390, height: Int = 800, address: Str = "/") -> BrowserTab {
  tab = open_blank_tab()
  tab.add_touch_screen()
  load(tab, width, height, address)
}

// Frames are few, since each has to be painted and the game doesn't depend on their rate.
fn load(tab: BrowserTab, width: Int, height: Int, address: Str) -> BrowserTab {
  tab.resize(width, height)
  tab.set_frame_rate(4)
  tab.visit(address)
  wait(500ms)
  tab
}

pub fn set_aim(tab: BrowserTab, line: Int, strength: Int) {
  tab.type("Line", "{line}")
  tab.type("Strength", "{strength}")
}

// This leaves the ball rolling.
pub fn strike(tab: BrowserTab, line: Int, strength: Int) {
  set_aim(tab, line, strength)
  tab.click("Putt")
}

pub fn putt(tab: BrowserTab, line: Int, strength: Int) {
  strike(tab, line, strength)
  wait_out_shot()
}

// Only a shot that's kept going by slopes takes longer.
const longest_shot = 7s

// Waits until a shot is over, or until it would have been if it hadn't been cut short.
pub fn wait_out_shot() { wait(longest_shot) }

// Waits only until the caddie has this title, for a test that cares about the moment.
pub fn comes_to(tab: BrowserTab, title: Str, within: Duration = longest_shot) -> Bool {
  becomes_true(within, () => tab.texts(css(".caddie h2")) == [title])
}

pub fn move_ball(tab: BrowserTab, x: F64, y: F64) {
  tab.click("Move ball")
  tab.type("X (m)", "{x}")
  tab.type("Y (m)", "{y}")
  tab.click("Move")
  wait(500ms)
}

// The hole's par, the strokes taken and the times that the ball has sunk.
pub fn tally(tab: BrowserTab) -> List<Text> { tab.texts(css(".tally dd")) }

pub fn shown_aim(tab: BrowserTab) -> List<Text> { tab.texts(css(".controls .reading")) }

pub fn lie(tab: BrowserTab) -> Text { tab.attribute(css("#green"), "aria-label") else "" }

// All that the page says of the try.
pub fn standing(tab: BrowserTab) -> List<Text> {
  tally(tab) + [lie(tab)] + shown_aim(tab) + tab.texts(css("hgroup, .caddie, .readout, .holed"))
}

// Where a place on the table is on a canvas of this size. This doesn't use the page's camera.
pub fn pixel_in(box: BoundingBox, x: F64, y: F64) -> (F64, F64) {
  scale = min(max(box.width, box.height) / 10.0, min(box.width, box.height) / 5.0)
  (across, down) = if box.height > box.width { (y - 2.5, 5.0 - x) } else { (x - 5.0, y - 2.5) }
  (box.width / 2.0 + across * scale, box.height / 2.0 + down * scale)
}

pub fn pixel_of(tab: BrowserTab, x: F64, y: F64) -> (F64, F64) {
  pixel_in(tab.bounding_box(css("#green")), x, y)
}

pub fn color_on(tab: BrowserTab, canvas: Str, x: F64, y: F64) -> TestColor {
  (across, down) = pixel_in(tab.bounding_box(css(canvas)), x, y)
  tab.color_at(css(canvas), across, down)
}

pub fn point(tab: BrowserTab, place: (F64, F64)) {
  (x, y) = pixel_of(tab, place.0, place.1)
  tab.point_at(css("#green"), x, y)
}

// A tab that's hidden hears that its window has lost the focus.
pub fn lose_focus(tab: BrowserTab) {
  tab.hide()
  tab.show()
}

pub fn tip(tab: BrowserTab) -> List<Text> { tab.texts(css(".tip")) }

pub fn is_orange(color: TestColor) -> Bool {
  color.r > 220 and 60 < color.g < 150 and color.b < 100
}

pub fn shows_ball_at(tab: BrowserTab, x: F64, y: F64) -> Bool {
  is_orange(color_on(tab, "#green", x, y))
}

// The red of the cross and the tag that mark a sinking.
pub fn is_cross(color: TestColor) -> Bool { color == TestColor { r: 255, g: 93, b: 108, a: 255 } }

pub table plain_color(material: Material) -> (Int, Int, Int) {
  :turf       => (63, 157, 92)
  :cornstarch => (244, 239, 228)
  :custard    => (248, 203, 77)
  :blue_gel   => (63, 180, 234)
  :berry_gel  => (217, 70, 143)
}

pub fn heading(tab: BrowserTab) -> List<Text> { tab.texts(css(".hole-heading h2")) }

// A hole's strokes in this round and at best, as the scorecard shows them.
pub fn on_card(tab: BrowserTab, number: Int) -> List<Text> {
  tab.click("Scorecard")
  row = tab.texts(css(".scorecard tbody tr:nth-child({number}) > *"))
  tab.click("Close")
  row[2..]
}

pub fn is_in_view(tab: BrowserTab, part: Str, width: Int, height: Int) -> Bool {
  box = tab.bounding_box(css(part))
  box.x >= 0.0
    and box.y >= 0.0
    and box.x + box.width <= F64(width)
    and box.y + box.height <= F64(height)
}
