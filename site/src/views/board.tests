import test_tabs { BrowserTab, css, open_tab, wait }

with test_tabs

// Zooms in twice, and puts the focus on the map.
fn zoom_in(tab: BrowserTab) {
  for _ in 0..2 { tab.click("Zoom in") }
  tab.focus(css("#map"))
  wait(1s)
}

fn is_in_sight(tab: BrowserTab, selector: Str) -> Bool {
  (frame, box) = (tab.bounding_box(css(".board")), tab.bounding_box(css(selector)))
  frame.x <= box.x <= frame.x + frame.width - box.width
    and frame.y <= box.y <= frame.y + frame.height - box.height
}

test "zoomed in, the map follows the keyboard's cursor to the edge of the sheet" {
  set_time_limit(120s)
  tab = open_tab("/")
  zoom_in(tab)
  width = tab.bounding_box(css("#map")).width.round()
  for _ in 0..40 { tab.press("right") }
  expect tab.texts(css(".place")) == ["N36"] and is_in_sight(tab, ".cursor")
  expect tab.bounding_box(css("#map")).width.round() == width
}
