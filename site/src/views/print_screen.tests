import test_tabs { BrowserTab, css, open_tab }
import ../rules/helpers { key_below }
import ../steps {
  cells_of, drag, open_in_another_browser, open_with, paint, put_on_paper, show_printout,
  texts_by_page,
}

with test_tabs

test "the full map lists each room with its notes" {
  tab = open_tab("/")
  tab.click("Print")
  rooms = tab.texts(css(".room-list li"))
  expect rooms.size == 10 and tab.count(css(".drawing .secret-door")) == 2
  expect rooms[8]
    == "9. Scriptorium 35 × 20 ft The last page of the chronicle is still wet. Jade key, ruby door. Needs the gold and ruby keys."
}

test "a stranded key is reported on paper too" {
  tab = open_with("<....G....g")
  tab.click("Print")
  expect tab.texts(css(".problem"))
    == ["The gold key at A11 can only be reached through its own door."]
}

test "each of two stranded keys is reported on paper" {
  tab = open_with("gG<Rr")
  tab.click("Print")
  expect tab.texts(css(".problem")) == [
    "The gold key in room 1 can only be reached through its own door.",
    "The ruby key in room 2 can only be reached through its own door.",
    "Rooms 1, 2 can't be reached.",
  ]
}

test "the floor plan has the whole layout, and the map so far has only what was seen" {
  tab = open_with("<g^G.$S..")
  show_printout(tab, "Players' floor plan")
  expect cells_of(tab, ".ground") == "A1 A2 A3 A4 A5 A6"
  expect tab.texts(css(".legend span")) == ["door", "entrance"]
  tab.click("Players' map so far")
  expect cells_of(tab, ".ground") == "A1 A2 A3 A4"
  expect tab.texts(css(".legend span")) == ["entrance", "gold door", "gold key"]
}

test "the handouts have what the party has found and seen in play" {
  tab = open_with("<S.+.")
  tab.click("Play")
  tab.click("Search here")
  drag(tab, "A1 A3")
  show_printout(tab, "Players' floor plan")
  expect cells_of(tab, ".ground") == "A1 A2 A3 A4 A5"
  tab.click("Players' map so far")
  expect cells_of(tab, ".ground") == "A1 A2 A3 A4"
}

// All the words, strokes and elements of a printout, and its frame.
fn ink(tab: BrowserTab, choice: Str) -> (List<Text>, List<Text?>, Int) {
  show_printout(tab, choice)
  paths = ["ground", "water", "ripples", "walls", "shade", "hatching"].map(
    layer => tab.attribute(css(".drawing .{layer}"), "d")
  )
  view_box = tab.attribute(css(".figure > svg"), "viewBox")
  (tab.texts(css(".printout")), paths + [view_box], tab.count(css(".printout *")))
}

test "a handout is the same whether a wall has a secret door or not" {
  choice = each("Players' floor plan", "Players' map so far")
  with_secret = ink(open_with("<..S~$/...#.."), choice)
  expect with_secret == ink(open_with("<../..."), choice)
}

test "a trap in a pool is water on the handouts, even from a file, and is in water once sprung" {
  home = open_with("<~~~/.~~~")
  before = ["Players' floor plan", "Players' map so far"].map(choice => (choice, ink(home, choice)))
  paint(home, "Trap", ["A3"])
  club = open_in_another_browser(home)
  for (choice, handout) in before {
    expect ink(home, choice) == handout and ink(club, choice) == handout
  }

  club.click("Play")
  club.click("Players")
  drag(club, "A1 A3")
  expect club.is_visible("Sprang a trap!") and club.count(css("#map [data-cell=A3] .trap")) == 1
  expect cells_of(club, "#map .water") == "A2 A3 A4 B2 B3 B4"
}

test "only the sheet goes to the printer, and the sample fits one page" {
  tab = open_tab("/")
  tab.click("Print")
  expect tab.is_visible("Print this sheet") and tab.is_visible("Undo")
  page_height = put_on_paper(tab, :a4_or_letter)
  expect not tab.is_visible("Print this sheet") and not tab.is_visible("Undo")
  expect tab.bounding_box(css(".printout")).height <= page_height
}

test "a blank title is saved and printed as Untitled dungeon" {
  tab = open_with("../..")
  tab.type("Title", "   ")
  tab.click("Save")
  expect tab.downloads()[0].name == "Untitled dungeon.json"
  expect texts_by_page(tab, "Full map", "h2") == [["Untitled dungeon"]]
}

test "without an entrance, neither of the players' printouts has a page, and each says why" {
  tab = open_with("../..")
  for choice in ["Players' floor plan", "Players' map so far"] {
    show_printout(tab, choice)
    expect tab.count(css(".printout")) == 0
    expect tab.is_visible("A players' map starts from an entrance, and there's none yet.")
  }
}

test "printing from the players' view begins with their own map" {
  tab = open_tab("/")
  tab.click("Play")
  tab.click("Players")
  tab.click("Print")
  expect tab.is_checked("Players' map so far") and tab.count(css(".secret-door")) == 0
}

// The level's heading on each page of a printout, or "" for a page that has none.
fn pages(tab: BrowserTab, choice: Str) -> List<Text> {
  texts_by_page(tab, choice, ".level").map(headings => headings.join(""))
}

test "the full map has a page for each level, with its number, name, problems and rooms" {
  tab = open_with("<>G../..#.. over .U./..gU over #", names: ["", "Vault"])
  expect pages(tab, "Full map") == ["Level 1", "Level 2: Vault", "Level 3"]
  (first, second, third) =
    ("article:first-of-type", "article:nth-of-type(2)", "article:last-of-type")
  expect tab.texts(css("{first} .room-number, {first} .problem")) == ["1", "2"]
  expect tab.texts(css("{second} .room-number, {second} .problem, {second} li h3"))
    == ["3", "The stairs up at B4 on level 2 lead nowhere.", "3. Room 3 15 × 10 ft"]
  expect cells_of(tab, "{second} .ground") == "A1 A2 A3 B1 B2 B3 B4"
  expect tab.count(css("{third} li")) == 0
}

test "a dungeon of one level has a level's heading only if that's named" {
  expect pages(open_with("<."), "Full map") == [""]
  expect pages(open_with("<.", names: ["Attic"]), "Full map") == ["Level 1: Attic"]
}

test "the map so far gains a page when the party takes the stairs" {
  tab = open_with(key_below)
  for (key, count) in [("d", 1), ("t", 2)] {
    tab.click("Play")
    tab.press(key)
    expect pages(tab, "Players' map so far").size == count
  }

  expect not tab.texts(css(".printout")).join(" ").lower_ascii().contains("level")
}

// What the button says for the full map, the floor plan and the map so far.
fn buttons(tab: BrowserTab) -> List<Text> {
  ["Full map", "Players' floor plan", "Players' map so far"].flat_map(choice => {
    show_printout(tab, choice)
    tab.texts(css(".panel button"))
  })
}

test "the button speaks of several sheets only if the chosen printout has several levels" {
  (one, several) = ("Print this sheet", "Print these sheets")
  expect buttons(open_with("<>")) == [one, one, one]
  expect buttons(open_with(".> over .U")) == [several, one, one]
  expect buttons(open_with(vault)) == [several, one, one]
  tab = open_with("<> over .U")
  expect buttons(tab) == [several, several, one]
  tab.click("Play")
  for key in ["d", "t"] { tab.press(key) }
  expect buttons(tab) == [several, several, several]
}

// All that the players are shown, on paper and on both screens.
fn shown_to_players(tab: BrowserTab) -> List<(List<Text>, List<Text?>, Int)> {
  var shown = ["Players' floor plan", "Players' map so far"].map(choice => ink(tab, choice))
  tab.click("Play")
  tab.click("Players")
  for screen in [tab, open_tab("/?window=players")] {
    paths = ["ground", "walls", "glow"].map(layer => screen.attribute(css("#map .{layer}"), "d"))
    shown.push((screen.texts(css("main")), paths, screen.count(css("main *"))))
  }

  shown
}

const vault = "<.S.>/..#.. over ###.U/###$."

test "a level behind a secret door leaves no trace in what the players are shown" {
  tab = open_with(vault, names: [each("", "Hall"), "Vault"])
  expect pages(tab, "Full map").size == 2 and pages(tab, "Players' floor plan").size == 1
  with_vault = shown_to_players(tab)
  tab.click("Draw")
  tab.click("Remove level 2")
  expect shown_to_players(tab) == with_vault
}

test "once its door is revealed, the floor plan has the level, and the map so far doesn't" {
  tab = open_with(vault, names: ["", "Vault"])
  tab.click("Play")
  tab.click("The secret door at A3 on level 1")
  expect pages(tab, "Players' floor plan") == ["", "Vault"]
  expect cells_of(tab, ".printout:last-of-type .ground") == "A4 A5 B4 B5"
  expect tab.count(css(".treasure")) == 0
  expect pages(tab, "Players' map so far") == [""]
}
