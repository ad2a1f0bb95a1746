import test_tabs { BrowserTab, css, open_tab }
import ../steps { cells_of, drag, open_with }

with test_tabs

test "the full map lists each room with its notes" {
  tab = open_tab("/")
  tab.click("Print")
  rooms = tab.texts(css(".room-list li"))
  expect rooms.size == 10 and tab.count(css(".drawing .secret-door")) == 2
  expect rooms[8]
    == "9. Scriptorium 35 × 20 ft The last page of the chronicle is still wet. Jade key, ruby door. Needs the gold and ruby keys."
}

test "a stranded key is reported on paper too" {
  tab = open_with("<....G....g")
  tab.click("Print")
  expect tab.texts(css(".problem"))
    == ["The gold key at A11 can only be reached through its own door."]
}

test "each of two stranded keys is reported on paper" {
  tab = open_with("gG<Rr")
  tab.click("Print")
  expect tab.texts(css(".problem")) == [
    "The gold key in room 1 can only be reached through its own door.",
    "The ruby key in room 2 can only be reached through its own door.",
    "Rooms 1, 2 can't be reached.",
  ]
}

test "the floor plan has the whole layout, and the map so far has only what was seen" {
  tab = open_with("<g^G.$S..")
  tab.click("Print")
  tab.click("Players' floor plan")
  expect cells_of(tab, ".ground") == "A1 A2 A3 A4 A5 A6"
  expect tab.texts(css(".legend span")) == ["door", "entrance"]
  tab.click("Players' map so far")
  expect cells_of(tab, ".ground") == "A1 A2 A3 A4"
  expect tab.texts(css(".legend span")) == ["entrance", "gold door", "gold key"]
}

test "the handouts have what the party has found and seen in play" {
  tab = open_with("<S.+.")
  tab.click("Play")
  tab.click("Search here")
  drag(tab, "A1 A3")
  tab.click("Print")
  tab.click("Players' floor plan")
  expect cells_of(tab, ".ground") == "A1 A2 A3 A4 A5"
  tab.click("Players' map so far")
  expect cells_of(tab, ".ground") == "A1 A2 A3 A4"
}

// All the words, strokes and elements of a printout.
fn ink(tab: BrowserTab, choice: Str) -> (List<Text>, List<Text?>, Int) {
  tab.click("Print")
  tab.click(choice)
  paths = ["ground", "walls", "shade", "hatching"].map(layer => tab.attribute(css(".{layer}"), "d"))
  (tab.texts(css(".printout")), paths, tab.count(css(".printout *")))
}

test "a handout is the same whether a wall has a secret door or not" {
  choice = each("Players' floor plan", "Players' map so far")
  with_secret = ink(open_with("<..S~$\n...#.."), choice)
  expect with_secret == ink(open_with("<..\n..."), choice)
}

test "only the sheet goes to the printer, and the sample fits one page" {
  tab = open_tab("/")
  tab.click("Print")
  expect tab.is_visible("Print this sheet") and tab.is_visible("Undo")

  // This is the printable part of a page, by A4's width and Letter's height.
  tab.resize(703, 965)
  tab.set_printing(true)
  expect not tab.is_visible("Print this sheet") and not tab.is_visible("Undo")
  expect tab.bounding_box(css(".printout")).height <= 965.0
}

test "printing from the players' view begins with their own map" {
  tab = open_tab("/")
  tab.click("Play")
  tab.click("Players")
  tab.click("Print")
  expect tab.is_checked("Players' map so far") and tab.count(css(".secret-door")) == 0
}

test "each kind of stairs has its own tool, symbol, and name in the legend and the room list" {
  tab = open_with("..\n..")
  for (tool, labels) in [("Entrance", ["A1", "A2"]), ("Stairs down", ["B1", "B2"])] {
    tab.click(tool)
    for label in labels { drag(tab, label) }
  }

  tab.click("Print")
  expect tab.count(css(".drawing [data-cell^=A] .entrance")) == 2
  expect tab.count(css(".drawing [data-cell^=B] .stairs-down")) == 2
  expect tab.texts(css(".legend span")) == ["entrance", "stairs down"]
  expect tab.texts(css(".room-list p")) == ["2 entrances, stairs down."]
}
