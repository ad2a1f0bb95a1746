import test_tabs { css }
import ../steps { cells_of, drag, open_with, paint, show_printout }

with test_tabs

test "a key and treasure stay in their water, and a key that's moved leaves it behind" {
  tab = open_with("<~~~/.~~~")
  paint(tab, "Treasure", ["B4"])
  paint(tab, "Key", ["B3"])
  show_printout(tab, "Players' floor plan")
  expect cells_of(tab, ".drawing .water") == "A2 A3 A4 B2 B3 B4"
  tab.click("Draw")
  drag(tab, "B1")
  expect cells_of(tab, "#map .water") == "A2 A3 A4 B2 B3 B4"
  expect tab.count(css("#map [data-cell=B3]")) == 0 and tab.count(css("[data-cell=B1] .key")) == 1
}

test "each kind of stairs has its own tool, symbol, and name in the legend and the room list" {
  tab = open_with("../..")
  paint(tab, "Entrance", ["A1", "A2"])
  paint(tab, "Stairs down", ["B1", "B2"])
  tab.click("Print")
  expect tab.count(css(".drawing [data-cell^=A] .entrance")) == 2
  expect tab.count(css(".drawing [data-cell^=B] .stairs-down")) == 2
  expect tab.texts(css(".legend span")) == ["entrance", "stairs down"]
  expect tab.texts(css(".room-list p")) == ["2 entrances, stairs down."]
}

test "stairs up have their own tool, key, symbol and name" {
  tab = open_with("<>/..")
  paint(tab, "Stairs up", ["B1"])
  for key in ["f", "u"] { tab.press(key) }
  drag(tab, "B2")
  tab.reload()
  tab.click("Print")
  expect tab.count(css(".drawing [data-cell^=B] .stairs-up")) == 2
  expect tab.texts(css(".legend span")) == ["entrance", "stairs down", "stairs up"]
  expect tab.texts(css(".room-list p")) == ["Entrance, stairs down, stairs up."]
}
