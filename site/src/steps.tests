// Steps that the page tests share.
import json
import test_tabs { BrowserTab, css, open_blank_tab }
import ./rules/adventure { Adventure }
import ./rules/helpers { at, drawn }
import ./rules/sheet { Cell }

// Opens the page with this dungeon saved in the browser.
pub fn open_with(dungeon: Str, names: [Str] = []) -> BrowserTab {
  var adventure = Adventure { dungeon: drawn(dungeon) }
  for level, name in names { adventure.name_level(level, name) }
  tab = open_blank_tab()
  tab.store(:local, "adventure", json.encode(adventure))
  tab.visit("/")
  tab
}

pub fn middle_of(label: Str) -> (F64, F64) {
  (F64(at(label).x * 40 + 20), F64(at(label).y * 40 + 20))
}

pub fn point(tab: BrowserTab, label: Str) {
  (x, y) = middle_of(label)
  tab.point_at(css("#map"), x, y)
}

// Presses on the first of these cells, moves through the others, and doesn't let go.
pub fn hold(tab: BrowserTab, labels: Str) {
  for index, label in labels.words().list() {
    point(tab, label)
    if index == 0 { tab.pointer_down() }
  }
}

pub fn drag(tab: BrowserTab, labels: Str) {
  hold(tab, labels)
  tab.pointer_up()
}

// The cells that a path on the page covers, as in "A1 A2".
pub fn cells_of(tab: BrowserTab, selector: Str) -> Text {
  path = tab.attribute(css(selector), "d") else panic("That isn't a path.")
  path.split('M')
    .list()[1..]
    .map(square => {
      corner = square.cut('h').0.words().list().filter_map(word => word.to_int())
      Cell { x: corner[0] / 40, y: corner[1] / 40 }.label()
    })
    .join(" ")
}

// The number of the level that the game master is looking at.
pub fn shown_level(tab: BrowserTab) -> Text {
  tab.texts(css("[aria-label=Levels] [aria-pressed=true]")).join(" ")
}
