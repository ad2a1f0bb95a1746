import test_tabs { BrowserTab, css, open_tab }
import ../rules/helpers { key_below }
import ../steps { cells_of, drag, open_with, shown_level }

with test_tabs

fn play(dungeon: Str) -> BrowserTab {
  tab = open_with(dungeon)
  tab.click("Play")
  tab
}

fn marker(tab: BrowserTab) -> Text? { tab.attribute(css(".party"), "data-cell") }

test "dragging the party lights what's in range, and remembers the rest" {
  tab = play("<.........")
  tab.click("Players")
  tab.click("Candle 10 ft")
  drag(tab, "A1 A5")
  expect cells_of(tab, ".glow") == "A3 A4 A5 A6 A7"
  expect cells_of(tab, "#map .ground") == "A1 A2 A3 A4 A5 A6 A7"
  tab.click("Start over")
  expect cells_of(tab, "#map .ground") == "A1 A2 A3"
  tab.click("Undo")
  expect marker(tab) == "A5"
}

test "a locked door stops the party until it has the key" {
  tab = play("g<.G.")
  drag(tab, "A2 A5")
  expect marker(tab) == "A3" and tab.texts(css(".news")) == ["The door needs the gold key."]
  drag(tab, "A3 A1 A5")
  expect marker(tab) == "A5" and tab.texts(css(".carried b")) == ["gold key"]
  expect tab.texts(css(".news")) == ["Picked up the gold key. Unlocked the gold door."]
  tab.click("Undo")
  expect tab.count(css(".news")) == 0 and tab.is_visible("No keys yet.")
}

test "the players see a wall where a secret door is, until a search finds it" {
  tab = play("<S..")
  tab.click("Players")
  drag(tab, "A2")
  expect tab.texts(css(".news")) == ["The party knows no way there."]
  expect tab.attribute(css("#map .walls"), "d") == "M0 0h40M40 0v40M0 40h40M0 0v40"
  expect tab.count(css("#map .secret-door")) == 0
  tab.click("Search here")
  expect tab.count(css("#map .secret-door")) == 1 and tab.is_visible("Found a secret door!")
  tab.click("Search here")
  expect tab.is_visible("The search turns up nothing.")
}

test "the game master reveals a secret by clicking it, and can hide it again" {
  tab = play("<.S.")
  drag(tab, "A3")
  expect tab.is_checked("The secret door at A3")
  drag(tab, "A2")
  expect marker(tab) == "A2"
  tab.click("The secret door at A3")
  tab.click("Players")
  expect cells_of(tab, "#map .ground") == "A1 A2"
}

test "a secret door that's ticked goes on the players' map, though its wall is out of sight" {
  tab = play("S<.....")
  tab.click("Candle 10 ft")
  drag(tab, "A2 A7")
  tab.click("The secret door at A1")
  tab.click("Players")
  expect cells_of(tab, "#map .ground") == "A1 A2 A3 A4 A5 A6 A7"
}

test "a secret door that's hidden again is shut when it's next found" {
  tab = play("<.S.")
  tab.click("The secret door at A3")
  drag(tab, "A1 A3 A1")
  expect cells_of(tab, ".glow") == "A1 A2 A3 A4"
  for _ in 0..2 { tab.click("The secret door at A3") }
  expect cells_of(tab, ".glow") == "A1 A2 A3"
}

test "starting over hides the secrets again" {
  tab = play("<S.")
  tab.click("Search here")
  tab.click("Start over")
  tab.click("Players")
  expect cells_of(tab, "#map .ground") == "A1"
}

test "what a bright lamp showed is remembered under a dim one" {
  tab = play("<.........")
  tab.click("Players")
  drag(tab, "A1 A2")
  tab.click("Spell 60 ft")
  tab.click("Candle 10 ft")
  expect cells_of(tab, ".glow") == "A1 A2 A3 A4"
  expect cells_of(tab, "#map .ground") == "A1 A2 A3 A4 A5 A6 A7 A8 A9 A10"
}

test "the game master can bring the party in by another entrance" {
  tab = play("<.#<.")
  drag(tab, "A4")
  tab.click("Players")
  expect marker(tab) == "A4" and cells_of(tab, "#map .ground") == "A4 A5"
}

test "the players' view has no notes, numbers or list of secrets, even after a reload" {
  tab = open_tab("/")
  tab.click("Play")
  private = css(".here, .secrets, .room-number")
  expect tab.count(private) == 12
  expect tab.texts(css(".here")) == ["1. Gatehouse Wet footprints lead in. None lead out."]
  tab.click("Players")
  tab.reload()
  expect tab.count(private) == 0 and marker(tab) == "E3"
}

test "the game master's panel says where the party is, and when there are no notes or secrets" {
  tab = play("<....../..###..")
  expect tab.texts(css(".here h2, .here p, .secrets small"))
    == ["Room 1", "You have no notes for this room.", "There are no secret doors or traps."]
  drag(tab, "A1 A4")
  expect tab.texts(css(".here")) == ["Between rooms"]
  drag(tab, "A4 A6")
  expect tab.texts(css(".here h2")) == ["Room 2"]
}

test "a sprung trap can be hidden again once the party is off it, and then springs again" {
  tab = play("<^./...")
  tab.press("d")
  expect tab.texts(css(".news")) == ["Sprang a trap!"]
  expect tab.is_checked("The trap at A2") and tab.is_disabled("The trap at A2")
  tab.press("d")
  tab.click("The trap at A2")
  tab.click("Players")
  expect cells_of(tab, "#map .ground") == "A1 A2 A3 B1 B2 B3" and tab.count(css("#map .trap")) == 0
  tab.press("a")
  expect tab.texts(css(".news")) == ["Sprang a trap!"] and tab.count(css("#map .trap")) == 1
}

test "without an entrance, the page says what to do" {
  tab = play("....")
  expect tab.is_visible("The party has no way in. Go to Draw, and paint an entrance.")
  expect tab.is_disabled("Search here")
}

test "a press just beside the party drags it, and one further off doesn't" {
  tab = play("<.....")
  drag(tab, "A3 A5")
  expect marker(tab) == "A1"
  drag(tab, "B2 A4")
  expect marker(tab) == "A4"
}

test "the game master's map shows what the party has seen, opened and taken" {
  tab = play("<g+...+r")
  drag(tab, "A1 A6")
  expect tab.is_enabled("Undo")
  tab.click("Candle 10 ft")
  expect cells_of(tab, ".remembered") == "A1 A2 A3 A4 A5 A6 A7"
  expect cells_of(tab, ".glow") == "A4 A5 A6 A7"
  used = ["A2", "A3", "A7", "A8"].map(label => tab.count(css("#map .used[data-cell={label}]")))
  expect used == [1, 1, 0, 0]
}

test "whatever a click does on a square that can't be walked to, a control in the panel does too" {
  set_time_limit(120s)
  tab = play("<###{each(".", "~", "=", "+", "S", "G", "g", "<", ">", "U", "^", "*", "$")}")
  drag(tab, "A5")
  clicked = tab.stored(:local, "adventure")
  tab.click("Start over")
  for label in tab.texts(css(".panel label, .panel button")) {
    if label.ends_with(" at A5") { tab.press_in(label, "space") }
  }

  expect tab.stored(:local, "adventure") == clicked
}

test "stairs down neither start the party in a secret room, nor bring it there, nor print it" {
  tab = play("###.>/<.S../..###")
  expect marker(tab) == "B1" and not tab.has_text(css(".panel"), "A5")
  drag(tab, "A5")
  expect marker(tab) == "B1"
  tab.click("Print")
  for handout in ["Players' floor plan", "Players' map so far"] {
    tab.click(handout)
    expect cells_of(tab, ".ground") == "B1 B2 C1 C2"
    expect tab.texts(css(".legend span")) == ["entrance"]
  }
}

fn place(tab: BrowserTab) -> Text { tab.texts(css(".place")).join(" ") }

test "the party takes the stairs, and brings a key back up to its door" {
  tab = play(key_below)
  players = open_tab("/?window=players")
  expect not tab.is_visible("Take the stairs")
  drag(tab, "A1 A2")
  expect place(tab) == "A2 on level 1" and cells_of(players, "#map .ground") == "A1 A2 A3 B1 B2"
  tab.click("Take the stairs")
  expect place(tab) == "A2 on level 2" and shown_level(tab) == "2"
  expect cells_of(players, "#map .ground") == "A1 A2 A3 B1 B2 B3"
  expect players.count(css("#map .stairs-up, #map .key")) == 2 and marker(players) == "A2"
  drag(tab, "A2 B3 A2")
  tab.press("t")
  drag(tab, "A2 A4")
  expect place(tab) == "A4 on level 1" and tab.texts(css(".news")) == ["Unlocked the gold door."]
}

test "each level keeps what was seen, opened and found there, until Start over" {
  tab = play("<>+../..#.. over .U+../.^#..")
  tab.click("Players")
  for key in "d d d a a f".words() { tab.press(key) }
  expect tab.texts(css(".news")) == ["The search turns up nothing."]
  tab.press("t")
  expect cells_of(tab, "#map .ground") == "A1 A2 A3 B1 B2"
  expect tab.count(css("#map .door")) == 1 and tab.count(css("#map .used, #map .trap")) == 0
  tab.press("f")
  expect tab.texts(css(".news")) == ["Found a trap!"] and tab.count(css("#map .trap")) == 1
  tab.press("t")
  expect tab.count(css("#map .used[data-cell=A3]")) == 1 and tab.count(css("#map .trap")) == 0
  expect cells_of(tab, "#map .ground").contains("A4")
  tab.click("Start over")
  expect cells_of(tab, "#map .ground") == "A1 A2 A3 B1 B2"
  for key in "d t".words() { tab.press(key) }
  expect tab.count(css("#map .stairs-up")) == 1 and tab.count(css("#map .trap")) == 0
}

test "the party starts below if the entrance is, and stairs that aren't joined lead nowhere" {
  tab = play(".>/.U over <U/..")
  expect place(tab) == "A1 on level 2" and shown_level(tab) == "2"
  for key in "d t s t".words() { tab.press(key) }
  expect tab.texts(css(".news")) == ["The stairs lead nowhere."] and place(tab) == "B2 on level 1"
  tab.click("Players")
  expect place(tab) == "B2" and tab.count(css("[aria-label=Levels]")) == 0
  expect not tab.screen().lower_ascii().contains("level")
}

test "on another level, the game master can only reveal a secret or bring the party in" {
  tab = play("<>./.^. over .U./<.^")
  tab.press("d")
  before = tab.stored(:local, "adventure")
  tab.click("Level 2")
  expect tab.count(css(".party")) == 0 and cells_of(tab, ".glow") == ""
  expect tab.texts(css(".room-number")) == ["2"] and cells_of(tab, ".remembered") == ""
  expect tab.is_disabled("Search here") and tab.is_disabled("Take the stairs")
  for key in "d f t".words() { tab.press(key) }
  tab.press_in(css("#map"), "left")
  for labels in ["A2 A3", "A3"] { drag(tab, labels) }
  expect tab.stored(:local, "adventure") == before
  drag(tab, "B3")
  expect tab.is_checked("The trap at B3 on level 2") and tab.is_visible("Found a trap!")
  expect not tab.is_checked("The trap at B2 on level 1")
  drag(tab, "B1")
  expect place(tab) == "B1 on level 2" and marker(tab) == "B1"
  tab.click("The entrance at A1 on level 1")
  expect shown_level(tab) == "1" and marker(tab) == "A1"
}

test "the players see the party's level and its name, whichever the game master looks at" {
  tab = play("<>/.. over .U./..^")
  tab.click("Draw")
  for (level, name) in [("Level 1", "Gatehouse"), ("Level 2", "Vault")] {
    tab.click(level)
    tab.type("Level name", name)
  }

  tab.click("Play")
  expect shown_level(tab) == "1"
  tab.click("Level 2")
  drag(tab, "B3")
  expect tab.texts(css(".level-name")) == ["Vault"] and tab.is_visible("Found a trap!")
  tab.click("Players")
  expect tab.count(css(".news")) == 0
  screens = [tab, open_tab("/?window=players")]
  for screen in screens {
    expect screen.texts(css(".level-name")) == ["Gatehouse"]
    expect cells_of(screen, "#map .ground") == "A1 A2 B1 B2"
  }

  drag(tab, "A1 A2")
  tab.click("Take the stairs")
  for screen in screens { expect screen.texts(css(".level-name")) == ["Vault"] }
}

test "removing the party's level sends it back without its key, and one Undo restores it all" {
  tab = open_with(key_below)
  tab.click("Notes for room 3")
  tab.type("Room notes", "Damp.")
  tab.click("Play")
  for key in "d t d s".words() { tab.press(key) }
  tab.click("Draw")
  tab.click("Remove level 2")
  expect tab.texts(css(".verdict"))
    == ["The gold door at A3 has no key.", "Room 2 can't be reached."]
  tab.click("Play")
  expect place(tab) == "A1" and tab.is_visible("No keys yet.")
  tab.click("Undo")
  expect place(tab) == "B3 on level 2" and shown_level(tab) == "2"
  expect tab.texts(css(".carried b")) == ["gold key"] and tab.texts(css(".here p")) == ["Damp."]
  tab.click("Undo")
  tab.click("Undo")
  tab.click("Undo")
  expect place(tab) == "A2 on level 1" and shown_level(tab) == "1"
}

test "Ways in takes the party round outside, and a click on the map walks it there" {
  tab = play("<^g.<")
  tab.click("The entrance at A5")
  expect marker(tab) == "A5" and tab.count(css(".news")) == 0
  expect tab.is_visible("No keys yet.") and not tab.is_checked("The trap at A2")
  tab.click("Start over")
  drag(tab, "A5")
  expect marker(tab) == "A5"
  expect tab.texts(css(".news")) == ["Picked up the gold key. Sprang a trap!"]
}

test "Ways in shows the players nothing that lies between two entrances" {
  tab = play("<...</##.##/##.##/##$##")
  tab.click("The entrance at A5")
  tab.click("Players")
  expect cells_of(tab, "#map .ground") == "A1 A2 A3 A4 A5"
}

test "Ways in keeps the party's keys and lamp, and does nothing for the entrance that it's on" {
  tab = play("<g^.<")
  tab.click("The entrance at A1")
  expect tab.is_disabled("Undo")
  tab.click("Torch 20 ft")
  tab.press("d")
  tab.click("The entrance at A5")
  expect marker(tab) == "A5" and tab.texts(css(".carried b")) == ["gold key"]
  expect tab.texts(css(".lamps [aria-pressed=true]")) == ["Torch 20 ft"]
  tab.click("Search here")
  before = (tab.stored(:local, "adventure"), tab.screen())
  tab.click("The entrance at A5")
  expect (tab.stored(:local, "adventure"), tab.screen()) == before
}

test "a party that has moved remembers its first room after Ways in, and Undo takes it back there" {
  tab = play("<.#<./..#..")
  tab.press("s")
  tab.click("The entrance at A4")
  tab.click("Players")
  expect cells_of(tab, "#map .ground") == "A1 A2 A4 A5 B1 B2 B4 B5"
  tab.click("Undo")
  expect marker(tab) == "B1" and cells_of(tab, "#map .ground") == "A1 A2 B1 B2"
}
