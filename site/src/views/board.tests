import test_tabs { BrowserTab, css, open_tab, wait }
import ../steps { cells_of, drag, open_with, point }

with test_tabs

// Zooms in twice, and puts the focus on the map.
fn zoom_in(tab: BrowserTab) {
  for _ in 0..2 { tab.click("Zoom in") }
  tab.focus(css("#map"))
  wait(1s)
}

fn is_in_sight(tab: BrowserTab, selector: Str) -> Bool {
  (frame, box) = (tab.bounding_box(css(".board")), tab.bounding_box(css(selector)))
  frame.x <= box.x <= frame.x + frame.width - box.width
    and frame.y <= box.y <= frame.y + frame.height - box.height
}

test "zoomed in, the map follows the keyboard's cursor to the edge of the sheet" {
  set_time_limit(120s)
  tab = open_tab("/")
  zoom_in(tab)
  width = tab.bounding_box(css("#map")).width.round()
  for _ in 0..40 { tab.press("right") }
  expect tab.texts(css(".place")) == ["N36"] and is_in_sight(tab, ".cursor")
  expect tab.bounding_box(css("#map")).width.round() == width
}

// A sheet that's all floor, with an entrance at N19.
fn open_hall() -> BrowserTab {
  row = ".".repeat(36) + "/"
  open_with("{row.repeat(13)}{row[..18]}<{row[19..]}{row.repeat(12)}")
}

test "whatever the keys move is in sight after each press, in any direction and on any screen" {
  set_time_limit(120s)
  (screen, mover, keys, end, width, height) = each(
    ("Draw", ".cursor", "up left down right", "N19", 1500, 600),
    ("Play", ".party .token", "down right up left", "M19", 390, 800),
    ("Play", ".party .token", "w d s a", "N19", 900, 1000),
  )
  tab = open_hall()
  tab.resize(width, height)
  tab.click(screen)
  zoom_in(tab)
  zoomed_width = tab.bounding_box(css("#map")).width.round()
  for key in keys.words() {
    for _ in 0..13 {
      tab.press(key)
      expect is_in_sight(tab, mover)
    }
  }

  expect tab.texts(css(".place")) == [end]
  expect tab.bounding_box(css("#map")).width.round() == zoomed_width
}

test "a mouse that rests on the map doesn't take the cursor back when the map moves under it" {
  set_time_limit(120s)
  tab = open_with("")
  tab.click("Floor")
  zoom_in(tab)
  point(tab, "N22")
  tab.press("space")
  for _ in 0..4 {
    tab.press("right")
    wait(1s)
  }

  expect tab.texts(css(".place")) == ["N26"] and is_in_sight(tab, ".cursor")
  expect cells_of(tab, "#map .ground") == "N22 N23 N24 N25 N26"
}

test "the map stays still for the pointer, and for a step that's well in sight" {
  set_time_limit(120s)
  tab = open_hall()
  tab.click(each("Draw", "Play"))
  zoom_in(tab)
  before = tab.bounding_box(css("#map"))
  tab.press("right")
  drag(tab, "N20 N23")
  expect tab.texts(css(".place")) == ["N23"] and tab.bounding_box(css("#map")) == before
}
