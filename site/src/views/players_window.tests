import test_tabs { css, open_tab }
import ../steps { cells_of, hold, open_with }

test "the players' window follows a drag as it happens, and has no way to the full map"
    with test_tabs {
  master = open_with("<.+..S..")
  master.click("Play")
  address = master.attribute("Open a window for the players", "href") else panic("It's a link.")
  players = open_tab("/{address}")
  expect cells_of(players, "#map .ground") == "A1 A2 A3"
  hold(master, "A1 A4")
  expect cells_of(players, "#map .ground") == "A1 A2 A3 A4 A5"
  expect players.count(css("[role=tab], .panel")) == 0
}
