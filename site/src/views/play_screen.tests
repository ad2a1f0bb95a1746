import test_tabs { BrowserTab, css, open_tab }
import ../steps { cells_of, drag, open_with }

with test_tabs

fn play(dungeon: Str) -> BrowserTab {
  tab = open_with(dungeon)
  tab.click("Play")
  tab
}

fn marker(tab: BrowserTab) -> Text? { tab.attribute(css(".party"), "data-cell") }

test "dragging the party lights what's in range, and remembers the rest" {
  tab = play("<.........")
  tab.click("Players")
  tab.click("Candle 10 ft")
  drag(tab, "A1 A5")
  expect cells_of(tab, ".glow") == "A3 A4 A5 A6 A7"
  expect cells_of(tab, "#map .ground") == "A1 A2 A3 A4 A5 A6 A7"
  tab.click("Start over")
  expect cells_of(tab, "#map .ground") == "A1 A2 A3"
  tab.click("Undo")
  expect marker(tab) == "A5"
}

test "a locked door stops the party until it has the key" {
  tab = play("g<.G.")
  drag(tab, "A2 A5")
  expect marker(tab) == "A3" and tab.texts(css(".news")) == ["The door needs the gold key."]
  drag(tab, "A3 A1 A5")
  expect marker(tab) == "A5" and tab.texts(css(".carried b")) == ["gold key"]
  expect tab.texts(css(".news")) == ["Picked up the gold key. Unlocked the gold door."]
  tab.click("Undo")
  expect tab.count(css(".news")) == 0 and tab.is_visible("No keys yet.")
}

test "the players see a wall where a secret door is, until a search finds it" {
  tab = play("<S..")
  tab.click("Players")
  drag(tab, "A2")
  expect tab.texts(css(".news")) == ["The party knows no way there."]
  expect tab.attribute(css("#map .walls"), "d") == "M0 0h40M40 0v40M0 40h40M0 0v40"
  expect tab.count(css("#map .secret-door")) == 0
  tab.click("Search here")
  expect tab.count(css("#map .secret-door")) == 1 and tab.is_visible("Found a secret door!")
  tab.click("Search here")
  expect tab.is_visible("The search turns up nothing.")
}

test "the game master reveals a secret by clicking it, and can hide it again" {
  tab = play("<.S.")
  drag(tab, "A3")
  expect tab.is_checked("The secret door at A3")
  drag(tab, "A2")
  expect marker(tab) == "A2"
  tab.click("The secret door at A3")
  tab.click("Players")
  expect cells_of(tab, "#map .ground") == "A1 A2"
}

test "a secret door that's ticked goes on the players' map, though its wall is out of sight" {
  tab = play("S<.....")
  tab.click("Candle 10 ft")
  drag(tab, "A2 A7")
  tab.click("The secret door at A1")
  tab.click("Players")
  expect cells_of(tab, "#map .ground") == "A1 A2 A3 A4 A5 A6 A7"
}

test "a secret door that's hidden again is shut when it's next found" {
  tab = play("<.S.")
  tab.click("The secret door at A3")
  drag(tab, "A1 A3 A1")
  expect cells_of(tab, ".glow") == "A1 A2 A3 A4"
  for _ in 0..2 { tab.click("The secret door at A3") }
  expect cells_of(tab, ".glow") == "A1 A2 A3"
}

test "starting over hides the secrets again" {
  tab = play("<S.")
  tab.click("Search here")
  tab.click("Start over")
  tab.click("Players")
  expect cells_of(tab, "#map .ground") == "A1"
}

test "what a bright lamp showed is remembered under a dim one" {
  tab = play("<.........")
  tab.click("Players")
  drag(tab, "A1 A2")
  tab.click("Spell 60 ft")
  tab.click("Candle 10 ft")
  expect cells_of(tab, ".glow") == "A1 A2 A3 A4"
  expect cells_of(tab, "#map .ground") == "A1 A2 A3 A4 A5 A6 A7 A8 A9 A10"
}

test "the game master can bring the party in by another entrance" {
  tab = play("<.#<.")
  drag(tab, "A4")
  tab.click("Players")
  expect marker(tab) == "A4" and cells_of(tab, "#map .ground") == "A4 A5"
}

test "the players' view has no notes, numbers or list of secrets, even after a reload" {
  tab = open_tab("/")
  tab.click("Play")
  private = css(".here, .secrets, .room-number")
  expect tab.count(private) == 12
  expect tab.texts(css(".here")) == ["1. Gatehouse Wet footprints lead in. None lead out."]
  tab.click("Players")
  tab.reload()
  expect tab.count(private) == 0 and marker(tab) == "E3"
}

test "without an entrance, the page says what to do" {
  tab = play("....")
  expect tab.is_visible("The party has no way in. Go to Draw, and paint an entrance.")
  expect tab.is_disabled("Search here")
}

test "a press just beside the party drags it, and one further off doesn't" {
  tab = play("<.....")
  drag(tab, "A3 A5")
  expect marker(tab) == "A1"
  drag(tab, "B2 A4")
  expect marker(tab) == "A4"
}

test "the game master's map shows what the party has seen, opened and taken" {
  tab = play("<g+...+r")
  drag(tab, "A1 A6")
  expect tab.is_enabled("Undo")
  tab.click("Candle 10 ft")
  expect cells_of(tab, ".remembered") == "A1 A2 A3 A4 A5 A6 A7"
  expect cells_of(tab, ".glow") == "A4 A5 A6 A7"
  used = ["A2", "A3", "A7", "A8"].map(label => tab.count(css("#map .used[data-cell={label}]")))
  expect used == [1, 1, 0, 0]
}

test "whatever a click does on a square that can't be walked to, a control in the panel does too" {
  set_time_limit(120s)
  tab = play("<###{each(".", "~", "=", "+", "S", "G", "g", "<", ">", "U", "^", "*", "$")}")
  drag(tab, "A5")
  clicked = tab.stored(:local, "adventure")
  tab.click("Start over")
  for label in tab.texts(css(".panel label, .panel button")) {
    if label.ends_with(" at A5") { tab.press_in(label, "space") }
  }

  expect tab.stored(:local, "adventure") == clicked
}

test "stairs down neither start the party in a secret room, nor bring it there, nor print it" {
  tab = play("###.>\n<.S..\n..###")
  expect marker(tab) == "B1" and not tab.has_text(css(".panel"), "A5")
  drag(tab, "A5")
  expect marker(tab) == "B1"
  tab.click("Print")
  for handout in ["Players' floor plan", "Players' map so far"] {
    tab.click(handout)
    expect cells_of(tab, ".ground") == "B1 B2 C1 C2"
    expect tab.texts(css(".legend span")) == ["entrance"]
  }
}
