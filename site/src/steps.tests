// Steps that the page tests share.
import json
import test_tabs { BrowserTab, css, open_blank_tab, open_tab }
import ./rules/adventure { Adventure }
import ./rules/helpers { at, drawn }
import ./rules/sheet { Cell }

// Opens the page with this dungeon saved in the browser.
pub fn open_with(dungeon: Str, names: [Str] = []) -> BrowserTab {
  var adventure = Adventure { dungeon: drawn(dungeon) }
  for level, name in names { adventure.name_level(level, name) }
  tab = open_blank_tab()
  tab.store(:local, "adventure", json.encode(adventure))
  tab.visit("/")
  tab
}

pub fn open_file(tab: BrowserTab, name: Str, contents: [u8]) {
  tab.add_file(name, "application/json", contents)
  tab.type(css("input[type=file]"), name)
}

// Saves this tab's dungeon, and opens the file in a browser that shares nothing with it.
pub fn open_in_another_browser(tab: BrowserTab) -> BrowserTab {
  tab.click("Save")
  (file, other) = (tab.downloads()[0], open_tab("/", browser: "club"))
  open_file(other, file.name, file.body)
  other
}

pub fn middle_of(label: Str) -> (F64, F64) {
  (F64(at(label).x * 40 + 20), F64(at(label).y * 40 + 20))
}

pub fn point(tab: BrowserTab, label: Str) {
  (x, y) = middle_of(label)
  tab.point_at(css("#map"), x, y)
}

// Presses on the first of these cells, moves through the others, and doesn't let go.
pub fn hold(tab: BrowserTab, labels: Str) {
  for index, label in labels.words().list() {
    point(tab, label)
    if index == 0 { tab.pointer_down() }
  }
}

pub fn drag(tab: BrowserTab, labels: Str) {
  hold(tab, labels)
  tab.pointer_up()
}

// Goes to Draw, and makes each of these strokes with the tool.
pub fn paint(tab: BrowserTab, tool: Str, strokes: [Str]) {
  tab.click("Draw")
  tab.click(tool)
  for labels in strokes { drag(tab, labels) }
}

// The cells that a path on the page covers, as in "A1 A2".
pub fn cells_of(tab: BrowserTab, selector: Str) -> Text {
  path = tab.attribute(css(selector), "d") else panic("That isn't a path.")
  path.split('M')
    .list()[1..]
    .map(square => {
      corner = square.cut('h').0.words().list().filter_map(word => word.to_int())
      Cell { x: corner[0] / 40, y: corner[1] / 40 }.label()
    })
    .join(" ")
}

// The number of the level that the game master is looking at.
pub fn shown_level(tab: BrowserTab) -> Text {
  tab.texts(css("[aria-label=Levels] [aria-pressed=true]")).join(" ")
}

pub fn show_printout(tab: BrowserTab, choice: Str) {
  tab.click("Print")
  tab.click(choice)
}

// For each page of a printout, the words of the elements there that match the selector.
pub fn texts_by_page(tab: BrowserTab, choice: Str, selector: Str) -> List<List<Text>> {
  show_printout(tab, choice)
  List.filled_by(
    tab.count(css(".printout")),
    index => tab.texts(css(".printout:nth-of-type({index + 1}) {selector}")),
  )
}

// The sides of the printable part of a sheet, in pixels. What fits the last fits A4 and Letter.
pub table PaperSize | short: Int | long: Int {
  a4                | 703        | 1031
  letter            | 725        | 965
  legal             | 725        | 1253
  a3                | 1031       | 1496
  a4_or_letter      | 703        | 965
}

// Lays the page out as a printer would, and returns the sheet's height.
pub fn put_on_paper(tab: BrowserTab, size: PaperSize, is_landscape: Bool = false) -> ignorable F64 {
  (width, height) = if is_landscape { (size.long, size.short) } else { (size.short, size.long) }
  tab.resize(width, height)
  tab.set_printing(true)
  F64(height)
}
