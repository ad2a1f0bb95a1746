import test_tabs { css, open_tab }
import ../steps { cells_of, drag, hold, open_with, point }

with test_tabs

test "a dragged room is walled, numbered, and still there after a reload" {
  tab = open_with("")
  drag(tab, "B2 E6 C3")
  tab.reload()
  expect cells_of(tab, "#map .ground") == "B2 B3 C2 C3"
  expect tab.attribute(css("#map .walls"), "d")
    == "M40 40h40M40 40v40M80 40h40M120 40v40M40 120h40M40 80v40M120 80v40M80 120h40"
  expect tab.texts(css(".room-number")) == ["1"]
}

test "a key takes the chosen color, and moves when it's placed again" {
  tab = open_with("....")
  tab.click("Key")
  tab.click("jade")
  drag(tab, "A1")
  drag(tab, "A3")
  expect tab.count(css("#map .key")) == 1
  expect tab.count(css("#map [data-cell=A3] .key.lock-jade")) == 1
}

test "Shift fills a rectangle, and the right button erases" {
  tab = open_with("")
  tab.click("Water")
  tab.key_down("shift")
  drag(tab, "A1 B2")
  tab.key_up("shift")
  point(tab, "A2")
  tab.right_click(css("#map"))
  expect cells_of(tab, "#map .water") == "A1 B1 B2"
}

test "a stroke is one step to undo, and one that changes nothing is none" {
  tab = open_with("")
  tab.click("Floor")
  drag(tab, "A1 A2 A3")
  drag(tab, "A1 A2")
  tab.click("Undo")
  expect cells_of(tab, "#map .ground") == "" and tab.is_disabled("Undo")
  tab.click("Redo")
  expect cells_of(tab, "#map .ground") == "A1 A2 A3"
}

test "a touch that's interrupted, or joined by a second finger, paints nothing" {
  tab = open_with("")
  tab.finger_down(css("#map"), 60.0, 60.0)
  tab.finger_move(css("#map"), 100.0, 60.0)
  expect cells_of(tab, "#map .ground") == "B2 B3"
  if each(true, false) {
    tab.cancel_touch()
  } else {
    tab.finger_down(css("#map"), 400.0, 400.0, finger: 2)
  }

  expect cells_of(tab, "#map .ground") == "" and tab.is_disabled("Undo")
}

test "Undo doesn't erase what another tab has drawn" {
  first = open_with("")
  drag(first, "A1")
  drag(open_tab("/"), "A3")
  expect cells_of(first, "#map .ground") == "A1 A3" and first.is_disabled("Undo")
}

test "paint lands under the pointer when the map is zoomed in" {
  tab = open_with("")
  tab.click("Zoom in")
  drag(tab, "M18 M19")
  expect cells_of(tab, "#map .ground") == "M18 M19"
}

test "two quick dabs of paint don't zoom the map" {
  tab = open_with("")
  point(tab, "C3")
  tab.double_click(css("#map"))
  expect cells_of(tab, "#map .ground") == "C3" and tab.is_disabled("Zoom out")
}

test "each kind of water, and a room's number, is drawn in its place" {
  tab = open_with("~../.../..=")
  expect cells_of(tab, "#map .water") == "A1" and cells_of(tab, "#map .deep-water") == "C3"
  expect tab.attribute(css(".room-number"), "transform") == "translate(60 60)"
}
