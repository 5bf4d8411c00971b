import test_tabs { css, open_tab, wait }

with test_tabs

test "the first hole has cornstarch in the middle and turf at the tee" {
  tab = open_tab("/")
  wait(100ms)
  box = tab.bounding_box(css("#scenery"))
  expect tab.color_at(css("#scenery"), box.width * 0.45, box.height * 0.5).r > 200
  expect tab.color_at(css("#scenery"), box.width * 0.25, box.height * 0.5).r < 100
}
