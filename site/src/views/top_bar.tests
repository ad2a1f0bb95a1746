import test_tabs { css, open_tab }
import ../steps { cells_of, drag, open_file, open_in_another_browser, open_with, shown_level }

with test_tabs

test "the untouched sample gives way to a blank sheet without a question, and Undo brings it back" {
  tab = open_tab("/")
  tab.click("New")
  tab.click("Blank sheet")
  expect cells_of(tab, "#map .ground") == "" and tab.value("Title") == ""
  tab.click("Undo")
  expect tab.value("Title") == "The Drowned Abbey"
}

test "work is replaced only after a question, even after a reload" {
  tab = open_tab("/")
  tab.type("Title", "My abbey")
  tab.reload()
  tab.click("New")
  tab.click("Blank sheet")
  (answer, title) = each(("Cancel", "My abbey"), ("Replace", ""))
  tab.click(answer)
  expect tab.value("Title") == title
}

test "a saved file opens in another browser" {
  home = open_with("<g.G")
  home.type("Title", "Barrow")
  club = open_in_another_browser(home)
  expect home.downloads()[0].name == "Barrow.json"
  expect club.value("Title") == "Barrow" and cells_of(club, "#map .ground") == "A1 A2 A3 A4"
}

test "any other file is refused, and the dungeon is kept" {
  tab = open_tab("/")
  open_file(tab, "other.json", each("", `{}`, `{"dungeon":"..?"}`).bytes)
  expect tab.is_visible("That isn't a dungeon that was saved from this page.")
  expect tab.value("Title") == "The Drowned Abbey"
}

test "dungeons can be rolled one after another" {
  tab = open_tab("/")
  var layouts = Set.of([cells_of(tab, "#map .ground")])
  for _ in 0..2 {
    tab.click("New")
    tab.click("Roll a random dungeon")
    expect layouts.add(cells_of(tab, "#map .ground"))
    expect tab.is_visible("Every room and key can be reached.")
  }
}

test "a file whose party and notes are far off the sheet can still be painted and played" {
  far = `{"x":9223372036854775807,"y":-9223372036854775807}`
  text = `{"dungeon":"<S.","notes":[{"cell":X}],"party":{"marker":X,"trodden":[X],"found":[X],"remembered":[X]}}`
  tab = open_tab("/")
  open_file(tab, "far.json", text.replace("X", far).bytes)
  drag(tab, "A4")
  tab.click("Play")
  tab.click("Search here")
  drag(tab, "A1 A3")
  tab.click("Players")
  expect cells_of(tab, "#map .ground") == "A1 A2 A3 A4"
}

test "six levels, a name and a party at the bottom outlast a reload, and Save and Open" {
  set_time_limit(120s)
  home = open_tab("/")
  for _ in 0..5 { home.click("Add a level") }
  home.type("Level name", "The Pit")
  drag(home, "C3 E5")
  home.click("Entrance")
  drag(home, "C3")
  expect home.texts(css(".room-number")) == ["11"]
  home.click("Play")
  home.click("The entrance at C3 on level 6")
  home.reload()
  club = open_in_another_browser(home)
  club.click("Play")
  for tab in [home, club] {
    expect tab.count(css("[aria-label=Levels] button")) == 6 and shown_level(tab) == "6"
    expect tab.texts(css(".level-name, .here h2, .place"))
      == ["The Pit", "C3 on level 6", "Room 11"]
  }

  club.click("New")
  club.click("The sample")
  expect club.texts(css(".place")) == ["E3"] and club.count(css("[aria-label=Levels]")) == 0
}
