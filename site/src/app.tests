import test_tabs { css, open_blank_tab, open_tab }
import ./steps { cells_of, drag, open_with, paint, show_printout }

with test_tabs

test "the first visit shows the sample, with its rooms numbered" {
  tab = open_tab("/")
  expect tab.texts(css(".room-number")).join(" ") == "1 2 3 4 5 6 7 8 9 10"
  expect tab.count(css("[data-cell=E23] .locked.lock-gold")) == 1
}

test "the first dungeon in README.md goes as it says" {
  set_time_limit(120s)
  tab = open_tab("/")
  for control in ["New", "Blank sheet"] { tab.click(control) }
  paint(tab, "Room", ["B2 D5", "B7 D10", "F2 G5"])
  expect tab.texts(css(".room-number")) == ["1", "2", "3"]
  expect tab.is_visible("There's no way in. Paint an entrance.")
  for (tool, label) in [("Entrance", "C3"), ("Locked door", "C6"), ("Secret door", "E3")] {
    paint(tab, tool, [label])
  }

  paint(tab, "Key", ["C9"])
  expect tab.texts(css(".verdict")) == [
    "The gold key in room 2 can only be reached through its own door.",
    "Room 2 can't be reached.",
  ]
  drag(tab, "C2")
  expect tab.texts(css(".verdict")) == ["Every room and key can be reached."]
  tab.click("Notes for room 2")
  tab.type("Room name", "Vault")
  for control in ["Play", "Players"] { tab.click(control) }
  expect cells_of(tab, "#map .ground") == "B2 B3 B4 B5 C2 C3 C4 C5 C6 D2 D3 D4 D5"
  for (labels, place, news) in [
    ("C3 C9", "C5", "The door needs the gold key."),
    ("C5 C2", "C2", "Picked up the gold key."),
    ("C2 C9", "C9", "Unlocked the gold door."),
  ] {
    drag(tab, labels)
    expect tab.texts(css(".news, .place")) == [news, place]
  }

  show_printout(tab, "Full map")
  expect tab.texts(css(".room-list li"))[1] == "2. Vault 20 × 15 ft Gold door. Needs the gold key."
  expect cells_of(tab, ".ground").ends_with("D10 E3 F2 F3 F4 F5 G2 G3 G4 G5")
  tab.click("Players' floor plan")
  expect cells_of(tab, ".ground").ends_with("D10") and tab.is_visible("Print this sheet")
  expect tab.texts(css(".legend span")) == ["door", "entrance"]
}

test "a tunnel round the jade door opens the crypt from the start" {
  tab = open_tab("/")
  tab.click("Floor")
  drag(tab, "T24 T25 T26 T27 T28")
  expect tab.texts(css(".stages p"))[0] == "From the entrance 1 2 4 6 7 8 10"
}

test "the sample can be played to its last room" {
  set_time_limit(120s)
  tab = open_tab("/")
  tab.click("Play")
  drag(tab, "E3 E18 O18 O15 U15 U18 W18")
  drag(tab, "E22")
  drag(tab, "E22 E34")
  drag(tab, "H5")
  drag(tab, "H5 L5 L7 W7 W5")
  drag(tab, "Q24")
  drag(tab, "Q24 R24 R32 X32")
  expect tab.texts(css(".carried b")) == ["gold key", "ruby key", "jade key"]
  expect tab.texts(css(".here h2")) == ["10. The Abbot's rest"]
}

// This is in the form that was saved before there were stairs down, or things in water.
const old_save: Text = `{"title":"Old mill","dungeon":"<g~~~G.<\n..~^~#$.\nS#~~~",`
  + `"notes":[{"cell":{"x":6,"y":0},"name":"Loft","text":"Rats.","home":[]}],`
  + `"party":{"lamp":"candle","marker":{"x":1,"y":0},"trodden":[{"x":1,"y":0}],`
  + `"found":[{"x":0,"y":2}],"remembered":[{"x":4,"y":2}]}}`

test "a dungeon that an earlier version saved opens as it was, with its notes and its party" {
  tab = open_blank_tab()
  tab.store(:local, "adventure", old_save)
  tab.visit("/")
  expect tab.value("Title") == "Old mill" and tab.texts(css(".rooms strong")) == ["Room 1", "Loft"]
  expect cells_of(tab, "#map .water") == "A3 A4 A5 B3 B5 C3 C4 C5"
  expect tab.texts(css(".stages li:first-child b")) == ["1", "2"]
  tab.click("Play")
  expect tab.texts(css(".place")) == ["A2"] and tab.texts(css(".carried b")) == ["gold key"]
  expect tab.is_checked("The secret door at C1") and not tab.is_checked("The trap at B4")
  expect cells_of(tab, ".remembered") == "A1 A2 A3 A4 B1 B2 B3 B4 C1 C3 C5"
}

// This is in the form that was saved just before there were levels.
const one_level_save: Text = `{"title":"Keep","dungeon":"<>G.g\n..#.>",`
  + `"notes":[{"cell":{"x":3,"y":0},"name":"Cell","text":"","home":[]}],`
  + `"party":{"lamp":"torch","marker":{"x":1,"y":0},"trodden":[{"x":1,"y":0}],"found":[],"remembered":[]}}`

test "a dungeon from before there were levels opens as one, and its stairs down are no problem" {
  tab = open_blank_tab()
  tab.store(:local, "adventure", one_level_save)
  tab.visit("/")
  expect tab.texts(css("[aria-label=Levels] button")) == ["1"] and tab.value("Level name") == ""
  expect tab.texts(css(".rooms strong")) == ["Room 1", "Cell"]
  expect tab.texts(css(".verdict")) == [
    "The gold key in room 2 can only be reached through its own door.",
    "Room 2 can't be reached.",
  ]
  tab.click("Play")
  expect tab.texts(css(".place")) == ["A2"]
}

test "a damaged save is reported" {
  tab = open_blank_tab()
  tab.store(:local, "adventure", `{"dungeon":`)
  tab.visit("/")
  expect tab.is_visible("Your saved dungeon couldn't be read, so this is the sample.")
}

test "every screen fits a phone and a small laptop" {
  set_time_limit(120s)
  tab = open_tab("/")
  for width in [360, 900] {
    tab.resize(width, 700)
    for screen in ["Play", "Print", "Draw"] {
      tab.click(screen)
      expect not tab.overflows_horizontally(css("html"))
    }
  }
}

test "six levels with long names fit a phone and a small laptop" {
  set_time_limit(120s)
  name = "Undercroft".repeat(12)
  tab = open_with("<> over #U{" over #".repeat(4)}", names: List.filled(6, name[..]))
  for width in [360, 900] {
    tab.resize(width, 700)
    for control in ["Play", "Players", "Print", "Play", "Game master", "Print", "Draw"] {
      tab.click(control)
      expect not tab.overflows_horizontally(css("html"))
    }
  }
}

test "the page stands up to random use of a dungeon with levels" {
  set_time_limit(180s)
  open_with("<>G../..#.. over .U./>.g over ../U<").run_random_steps(60)
}

test "the page stands up to random use" {
  set_time_limit(180s)
  open_tab("/").run_random_steps(60)
}
