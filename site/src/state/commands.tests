import test_tabs { css }
import ../steps { cells_of, drag, hold, open_with, point }

with test_tabs

test "a letter picks a tool, unless it's typed in a field" {
  tab = open_with("")
  tab.press("w")
  tab.type("Title", "dark")
  expect tab.attribute("Water", "aria-pressed") == "true"
}

test "a room and its entrance can be painted with the keyboard alone" {
  tab = open_with("")
  tab.focus(css("#map"))
  for key in "right space right down space right a left space".words() { tab.press(key) }
  expect cells_of(tab, "#map .ground") == "N20 N21 O20 O21"
  expect tab.count(css("#map [data-cell=O21] .entrance")) == 1
  tab.press("ctrl+z")
  expect tab.count(css("#map .entrance")) == 0 and tab.count(css(".room-number")) == 1
}

test "Escape or Undo in the middle of a drag takes it back, and the rest of it paints nothing" {
  tab = open_with("")
  drag(tab, "A1")
  hold(tab, "C1 D4")
  expect tab.texts(css(".place")) == ["4 × 2"]
  tab.press(each("escape", "ctrl+z"))
  point(tab, "F6")
  tab.pointer_up()
  expect cells_of(tab, "#map .ground") == "A1"
}

test "the party walks and searches by the keyboard" {
  tab = open_with("<.S/##.")
  tab.click("Play")
  for key in "d d s".words() { tab.press(key) }
  expect tab.texts(css(".place")) == ["A2"]
  tab.press("f")
  for key in "right down".words() { tab.press_in(css("#map"), key) }
  expect tab.texts(css(".place")) == ["B3"]
}

test "the shortcut for printing goes to the printouts" {
  tab = open_with("")
  tab.press("ctrl+p")
  expect tab.is_visible("Print this sheet")
}

test "help opens and closes" {
  tab = open_with("")
  tab.click("Help")
  expect tab.is_visible("Cancel a drag")
  tab.press("escape")
  expect not tab.is_visible("Cancel a drag")
}

test "the party can be brought in by another entrance with the keyboard alone" {
  tab = open_with("<.#<.")
  tab.click("Play")
  tab.press_in("The entrance at A4", "enter")
  tab.click("Players")
  expect tab.texts(css(".place")) == ["A4"] and cells_of(tab, "#map .ground") == "A4 A5"
  expect not tab.is_visible("The entrance at A4")
}
