import test_tabs { css, open_tab }
import ../rules/helpers { key_below }
import ../steps { cells_of, drag, hold, open_with, point, shown_level }

with test_tabs

test "each level has its own map and room numbers, and the check covers them all" {
  tab = open_with(key_below)
  expect tab.texts(css(".verdict")) == ["Every room and key can be reached."]
  expect tab.texts(css(".stages p")) == ["From the entrance 1 3", "With the gold key 2"]
  expect tab.texts(css(".panel h3")) == ["Level 1", "Level 2"]
  expect shown_level(tab) == "1" and tab.texts(css(".room-number")) == ["1", "2"]
  tab.click("Level 2")
  expect cells_of(tab, "#map .ground") == "A1 A2 A3 B1 B2 B3"
  expect tab.texts(css(".room-number")) == ["3"] and tab.count(css("#map .key")) == 1
}

test "a key that's painted moves from its level, and Undo and Redo show where it was painted" {
  tab = open_with(key_below)
  tab.click("Key")
  drag(tab, "B1")
  expect tab.texts(css(".place")) == ["B1 on level 1"]
  tab.click("Level 2")
  expect tab.count(css("#map .key")) == 0 and cells_of(tab, "#map .ground").ends_with("B3")
  for (button, keys) in [("Undo", 0), ("Redo", 1)] {
    tab.click("Level 2")
    tab.click(button)
    expect shown_level(tab) == "1" and tab.count(css("#map .key")) == keys
  }
}

test "Undo and Redo show the level of each change, but stay where they are for the title" {
  tab = open_with("../..")
  tab.click("Add a level")
  tab.type("Level name", "Cellar")
  tab.click("Add a level")
  tab.click("Notes for room 1")
  tab.type("Room name", "Hall")
  tab.click("Remove level 3")
  tab.type("Title", "Keep")
  tab.click("Level 2")
  var shown = List<Text>()
  for button in List.filled(6, "Undo") + List.filled(6, "Redo") {
    tab.click(button)
    shown.push("{shown_level(tab)}{tab.value("Level name")}")
  }

  expect shown.join(" ") == "2Cellar 3 1 2Cellar 2 1 2 2Cellar 3 1 2Cellar 2Cellar"
}

test "there are one to six levels, and blank ones are no problem" {
  tab = open_tab("/")
  expect tab.is_disabled("Remove level 1")
  for _ in 0..5 { tab.click("Add a level") }
  expect tab.is_disabled("Add a level") and shown_level(tab) == "6"
  expect cells_of(tab, "#map .ground") == ""
    and tab.is_visible("Every room and key can be reached.")
  tab.click("Remove level 6")
  expect tab.is_enabled("Add a level") and shown_level(tab) == "5"
}

test "pressing a problem or a room shows its level, and nothing is lit or ringed on another" {
  tab = open_with("<.G.>/>.#.g over ....U/U....")
  tab.click("Level 2")
  tab.click("Floor")
  drag(tab, "A5")
  expect tab.count(css(".verdict")) == 3 and tab.count(css(".stranded")) == 0
  tab.click("The stairs down at A5 on level 1 lead nowhere.")
  expect shown_level(tab) == "1" and tab.count(css(".stranded")) == 1
  expect cells_of(tab, ".chosen") == "A4 A5 B4 B5"
  tab.click("Level 2")
  expect cells_of(tab, ".chosen") == ""
  tab.click("Notes for room 1")
  expect shown_level(tab) == "1" and cells_of(tab, ".chosen") == "A1 A2 B1 B2"
}

test "the keyboard's cursor keeps its square on another level, and paints there" {
  tab = open_with("# over #")
  tab.click("Floor")
  for level in ["Level 1", "Level 2"] {
    tab.press_in(level, "enter")
    tab.focus(css("#map"))
    for key in "right space down space".words() { tab.press(key) }
  }

  expect cells_of(tab, "#map .ground") == "O21 P21"
  tab.click("Level 1")
  expect cells_of(tab, "#map .ground") == "N20 O20"
}

test "a stroke ends if another tab removes its level" {
  first = open_with("< over #")
  first.click("Level 2")
  hold(first, "C1 D2")
  open_tab("/").click("Remove level 2")
  point(first, "E5")
  first.pointer_up()
  expect shown_level(first) == "1" and cells_of(first, "#map .ground") == "A1"
}

test "Draw marks where stairs are waiting to be joined, until they are, and Print doesn't" {
  tab = open_with("<.G.>/>.#.g over ...../U....")
  expect tab.count(css(".awaited")) == 0
  tab.click("Level 2")
  expect cells_of(tab, ".awaited .square") == "A5" and tab.count(css(".awaited .stairs-up")) == 1
  tab.click("Stairs up")
  for label in ["A5", "A2"] { drag(tab, label) }
  expect tab.count(css(".awaited")) == 0
  tab.click("Level 1")
  expect cells_of(tab, ".awaited .square") == "A2" and tab.count(css(".awaited .stairs-down")) == 1
  tab.click("Print")
  expect tab.count(css(".awaited")) == 0
}
