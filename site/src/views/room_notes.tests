import test_tabs { css, open_tab }
import ../steps { cells_of, drag, open_with }

with test_tabs

test "each room is described from the map" {
  rooms = open_tab("/").texts(css(".rooms li"))
  expect rooms[0] == "1 Gatehouse 25 × 35 ft Entrance, 2 doors."
  expect rooms[1] == "2 Nave 45 × 35 ft 2 doors, gold door."
  expect rooms[4]
    == "5 Reliquary 20 × 15 ft Treasure, door. Needs the gold key. A secret door has to be found first."
  expect rooms[5] == "6 The Black Mere 60 × 55 ft Water, deep water, gold key, jade door."
}

test "a name goes to the room that's open, and is one step to undo" {
  tab = open_with("<.#..\n..#..")
  expect tab.texts(css(".facts")) == ["Entrance.", "Empty. Can't be reached."]
  tab.click("Notes for room 1")
  tab.type("Room name", "Great hall")
  tab.click("Notes for room 2")
  expect tab.value("Room name") == "" and cells_of(tab, ".chosen") == "A4 A5 B4 B5"
  tab.type("Room name", "Oubliette")
  expect tab.texts(css(".rooms strong")) == ["Great hall", "Oubliette"]
  tab.click("Undo")
  expect tab.texts(css(".rooms strong")) == ["Great hall", "Room 2"]
  expect tab.value("Room name") == ""
}

test "notes outlast a reload" {
  tab = open_with("..\n..")
  tab.click("Notes for room 1")
  tab.type("Room notes", "Two ghouls.")
  tab.reload()
  tab.click("Notes for room 1")
  expect tab.value("Room notes") == "Two ghouls."
}

test "the Select tool opens a room's notes from the map, and paints nothing" {
  tab = open_tab("/")
  tab.click("Select")
  drag(tab, "X31")
  expect tab.value("Room name") == "The Abbot's rest" and tab.is_disabled("Undo")
  expect tab.bounding_box("Room name").y < 800.0
}

test "a closet keeps its notes while its door is changed" {
  tab = open_with("<.+$\n..")
  tab.click("Notes for room 2")
  tab.type("Room name", "Hoard")
  for tool in ["Rock", "Secret door"] {
    tab.click(tool)
    drag(tab, "A3")
  }

  expect tab.texts(css(".rooms strong")) == ["Room 1", "Hoard"]
}

test "two rooms keep their own notes when the door between them is made a double one" {
  tab = open_tab("/")
  names = tab.texts(css(".rooms strong"))
  tab.click("Floor")
  drag(tab, "V31 V32")
  expect tab.is_visible("Crypt / The Abbot's rest")
  tab.reload()
  tab.click("Door")
  for label in ["V31", "V32"] { drag(tab, label) }
  expect tab.texts(css(".rooms strong")) == names
}
