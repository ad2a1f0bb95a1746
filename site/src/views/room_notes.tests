import test_tabs { BrowserTab, css, open_tab }
import ../steps { cells_of, drag, open_with, paint }

with test_tabs

test "each room is described from the map" {
  rooms = open_tab("/").texts(css(".rooms li"))
  expect rooms[0] == "1 Gatehouse 25 × 35 ft Entrance, 2 doors."
  expect rooms[1] == "2 Nave 45 × 35 ft 2 doors, gold door."
  expect rooms[4]
    == "5 Reliquary 20 × 15 ft Treasure, door. Needs the gold key. A secret door has to be found first."
  expect rooms[5] == "6 The Black Mere 60 × 55 ft Water, deep water, gold key, jade door."
}

test "a name goes to the room that's open, and is one step to undo" {
  tab = open_with("<.#../..#..")
  expect tab.texts(css(".facts")) == ["Entrance.", "Empty. Can't be reached."]
  tab.click("Notes for room 1")
  tab.type("Room name", "Great hall")
  tab.click("Notes for room 2")
  expect tab.value("Room name") == "" and cells_of(tab, ".chosen") == "A4 A5 B4 B5"
  tab.type("Room name", "Oubliette")
  expect tab.texts(css(".rooms strong")) == ["Great hall", "Oubliette"]
  tab.click("Undo")
  expect tab.texts(css(".rooms strong")) == ["Great hall", "Room 2"]
  expect tab.value("Room name") == ""
}

test "notes outlast a reload" {
  tab = open_with("../..")
  tab.click("Notes for room 1")
  tab.type("Room notes", "Two ghouls.")
  tab.reload()
  tab.click("Notes for room 1")
  expect tab.value("Room notes") == "Two ghouls."
}

test "the Select tool opens a room's notes from the map, and paints nothing" {
  tab = open_tab("/")
  tab.click("Select")
  drag(tab, "X31")
  expect tab.value("Room name") == "The Abbot's rest" and tab.is_disabled("Undo")
  expect tab.bounding_box("Room name").y < 800.0
}

test "a closet keeps its notes while its door is changed" {
  tab = open_with("<.+$/..")
  tab.click("Notes for room 2")
  tab.type("Room name", "Hoard")
  for tool in ["Rock", "Secret door"] { paint(tab, tool, ["A3"]) }
  expect tab.texts(css(".rooms strong")) == ["Room 1", "Hoard"]
}

test "two rooms keep their own notes when the door between them is made a double one" {
  tab = open_tab("/")
  names = tab.texts(css(".rooms strong"))
  paint(tab, "Floor", ["V31 V32"])
  expect tab.is_visible("Crypt / The Abbot's rest")
  tab.reload()
  paint(tab, "Door", ["V31", "V32"])
  expect tab.texts(css(".rooms strong")) == names
}

fn name_room(tab: BrowserTab, number: Int, name: Str, text: Str) {
  tab.click("Notes for room {number}")
  tab.type("Room name", name)
  tab.type("Room notes", text)
}

// Each room's number, name and notes, as they're printed.
fn printed_rooms(tab: BrowserTab) -> List<Text> {
  tab.click("Print")
  rooms = tab.texts(css(".room-list h3, .room-list .notes"))
  tab.click("Draw")
  rooms
}

test "a room keeps its notes when another is painted, and erased, where it once reached" {
  set_time_limit(120s)
  tab = open_with("")
  paint(tab, "Room", ["C3 E6"])
  name_room(tab, 1, "Throne room", "A cold seat.")
  paint(tab, "Room", ["C7 E12"])
  paint(tab, "Rock", ["C3 C6", "E3 E6"])
  expect printed_rooms(tab) == ["1. Throne room 30 × 15 ft", "A cold seat."]
  paint(tab, "Room", ["C1 E3"])
  expect printed_rooms(tab) == ["1. Room 1 15 × 15 ft", "2. Throne room 30 × 15 ft", "A cold seat."]
  tab.click("Rock")
  tab.key_down("shift")
  drag(tab, "C1 E3")
  tab.key_up("shift")
  tab.reload()
  expect printed_rooms(tab) == ["1. Throne room 30 × 15 ft", "A cold seat."]
}

const kitchen: List<Text> = ["1. Kitchen 15 × 15 ft", "Soup."]
const kitchen_and_lair: List<Text> = kitchen + ["2. Lair 15 × 15 ft", "Bones."]

// What's left of the lair is D7 and D8, which are now in an alcove of the kitchen.
fn with_lair_half_erased() -> BrowserTab {
  tab = open_with("")
  paint(tab, "Room", ["C3 E5", "C7 E9"])
  name_room(tab, 1, "Kitchen", "Soup.")
  name_room(tab, 2, "Lair", "Bones.")
  paint(tab, "Floor", ["D6"])
  paint(tab, "Rock", ["C7 C9 E9 E7"])
  tab
}

test "a room that's erased in two strokes leaves no notes next door, or in the file" {
  set_time_limit(120s)
  tab = with_lair_half_erased()
  expect printed_rooms(tab) == kitchen
  drag(tab, "D8 D6")
  expect printed_rooms(tab) == kitchen
  tab.click("Save")
  file = tab.downloads()[0].text()
  expect file.contains("Soup.") and not file.contains("Lair") and not file.contains("Bones.")
  for _ in 0..2 { tab.click("Undo") }
  expect printed_rooms(tab) == kitchen_and_lair
}

test "a half-erased room that's painted again has its notes, even after typing next door" {
  set_time_limit(120s)
  tab = with_lair_half_erased()
  if each(false, true) {
    tab.reload()
    name_room(tab, 1, "Kitchen", "Soup.")
  }

  paint(tab, "Room", ["C7 E9"])
  expect printed_rooms(tab) == kitchen_and_lair
}

test "rooms that are knocked together get their own names back when they're walled apart" {
  tab = open_with("<..#../...+../...#..")
  name_room(tab, 1, "Hall", "")
  name_room(tab, 2, "Cell", "")
  paint(tab, "Floor", ["A4 C4"])
  expect tab.texts(css(".rooms strong")) == ["Hall / Cell"]
  paint(tab, "Rock", ["A4 C4"])
  expect tab.texts(css(".rooms strong")) == ["Hall", "Cell"]
}

test "a room that's painted over a half-erased one has both notes, until they're walled apart" {
  set_time_limit(120s)
  tab = open_with("...#.../......./...#...")
  name_room(tab, 1, "Kitchen", "Soup.")
  name_room(tab, 2, "Lair", "Bones.")
  paint(tab, "Rock", ["A5 A7 C7 C5"])
  expect tab.texts(css(".rooms strong")) == ["Kitchen"]
  paint(tab, "Room", ["A1 C7"])
  expect tab.texts(css(".rooms strong, .rooms .size")) == ["Kitchen / Lair", "35 × 15 ft"]
  tab.click("Notes for room 1")
  expect tab.value("Room notes") == "Soup.\nBones."
  paint(tab, "Rock", ["A4 C4"])
  expect tab.texts(css(".rooms strong")) == ["Kitchen", "Lair"]
}

test "the only note of two joined rooms goes back to its own, or stays if that's too narrow" {
  set_time_limit(120s)
  tab = open_with("...#../...+../...#..")
  name_room(tab, 2, "Cell", "")
  paint(tab, "Floor", ["A4 C4"])
  expect tab.texts(css(".rooms strong")) == ["Cell"]
  paint(tab, "Rock", ["A4 C4"])
  expect tab.texts(css(".rooms strong")) == ["Room 1", "Cell"]
  tab.click("Undo")
  tab.key_down("shift")
  drag(tab, "A4 C5")
  tab.key_up("shift")
  expect tab.texts(css(".rooms strong, .rooms .size")) == ["Cell", "15 × 15 ft"]
}
