// What's in view on a small screen.
import test_tabs { BrowserTab, css, wait }
import ./maker { link_to }
import ./player { is_in_view, move_ball, open_game, open_phone, putt }
import ./rules/card { complete_round }
import ./rules/link { creme }
import ./rules/made { SavedHole }

with test_tabs

test "on a phone that's held sideways, the whole green and the whole strip are in view together" {
  tab = open_game(width: 800, height: 390)
  expect is_in_view(tab, "#green", 800, 390) and is_in_view(tab, ".strip", 800, 390)
  tab.click("Hole 3")
  putt(tab, 0, 50)
  expect is_in_view(tab, "#green", 800, 390) and is_in_view(tab, ".strip", 800, 390)
}

test "with touch they're both in view too, and the buttons are large enough for a finger" {
  (width, height) = each((800, 390), (844, 390), (667, 375), (360, 800), (360, 640), (320, 568))
  tab = open_phone(width: width, height: height)
  expect is_in_view(tab, "#green", width, height) and is_in_view(tab, ".strip", width, height)
  for (buttons, side) in [
    (".tools button", 44.0),
    (".hole-heading button", 44.0),
    (".holes button", 32.0),
  ] {
    expect tab.bounding_boxes(css(buttons)).all(box => min(box.width, box.height) >= side)
  }
}

// Phones, tablets and laptops, and windows on either side of where the layout changes.
const screens = [
  (320, 568), (360, 640), (390, 800), (430, 932), (768, 1024), (600, 545), (736, 545), (737, 545),
  (896, 544), (896, 545), (897, 545), (1280, 544), (1280, 600), (1280, 800),
]

// Buttons are larger with touch, so each screen is tried both ways.
fn open_on_device(has_touch: Bool, address: Str = "/") -> BrowserTab {
  if has_touch { open_phone(address: address) } else { open_game(address: address) }
}

test "either way up, any screen has the green and the strip in view, and large enough to use" {
  set_time_limit(120s)
  tab = open_on_device(each(false, true))

  // Hole 3 has the longest name and tip, and this putt on hole 1 gets the longest advice.
  if each(true, false) { tab.click("Hole 3") } else { putt(tab, -3, 60) }
  expect_to_fit_every_screen(tab, "#strip")
}

const long_named = SavedHole { ..creme, name: "Crème Brûlée with Extra Wobble" }

test "so does a made hole with a long name and all of its buttons, played or edited" {
  set_time_limit(120s)
  tab = open_on_device(each(false, true), address: link_to(long_named))
  if each(true, false) {
    putt(tab, 0, 25)
    expect_to_fit_every_screen(tab, "#strip")
  } else {
    tab.click("Keep a copy")
    tab.click("Edit")
    expect_to_fit_every_screen(tab, ".pieces")
  }
}

test "so does one whose ball has been moved, and Move ball brings its green and fields into view" {
  set_time_limit(120s)
  tab = open_on_device(each(false, true), address: link_to(long_named))
  move_ball(tab, 2.0, 2.5)
  putt(tab, 0, 25)
  if each(true, false) { return expect_to_fit_every_screen(tab, "#strip") }
  for (across, down) in screens {
    for (width, height) in [(across, down), (down, across)] {
      tab.resize(width, height)
      tab.click("Move ball")
      for part in ["#green", ".mover"] {
        expect (width, height, part, is_in_view(tab, part, width, height))
          == (width, height, part, true)
      }

      expect not tab.overflows_horizontally(css(".mover"))
      tab.press("escape")
    }
  }
}

fn expect_to_fit_every_screen(tab: BrowserTab, below: Str) {
  for (across, down) in screens {
    for (width, height) in [(across, down), (down, across)] {
      tab.resize(width, height)
      tab.scroll_by(css("html"), 0.0, -2000.0)
      for part in ["header", ".hole-heading", "#green", ".course > .panel"] {
        expect (width, height, part, is_in_view(tab, part, width, height))
          == (width, height, part, true)
      }

      (green, strip) = (tab.bounding_box(css("#green")), tab.bounding_box(css(below)))
      expect (width, height, min(green.width, green.height) >= 140.0) == (width, height, true)
      expect (width, height, below != "#strip" or strip.height >= 100.0) == (width, height, true)
      expect not green.overlaps(strip) and not tab.overflows_horizontally(css("html"))
    }
  }
}

test "on a sideways phone the scorecard opens with its title and total in view, and Close at hand" {
  (width, height) = each((800, 390), (568, 320))
  tab = open_game(width: width, height: height)
  if each(true, false) {
    tab.click("Scorecard")
  } else {
    tab.store(:local, "card", complete_round)
    tab.reload()
  }

  wait(500ms)
  for part in [".scorecard h2", ".scorecard .summary", ".scorecard .primary"] {
    expect (part, is_in_view(tab, part, width, height)) == (part, true)
  }

  expect tab.bounding_box(css(".scorecard h2")).y > tab.bounding_box(css(".scorecard")).y
  expect tab.is_focused("Close")
}
