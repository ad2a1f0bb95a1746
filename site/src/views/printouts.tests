import test_tabs { BoundingBox, BrowserTab, css, open_tab }
import ../rules/dungeon { Dungeon }
import ../rules/helpers { at }
import ../rules/sheet { Cell }
import ../steps { PaperSize, open_with, paint, put_on_paper, show_printout, texts_by_page }

with test_tabs

// Opens a dungeon with a room between two opposite corners, and an entrance.
fn open_room(from: Str, to: Str, entrance: Str) -> BrowserTab {
  var dungeon = Dungeon.solid_rock()
  for cell in sheet.rectangle(at(from), at(to)) { dungeon.paint(cell, :floor) }
  dungeon.paint(at(entrance), :entrance)
  open_with("{dungeon}")
}

// What the margins say of a frame with these corners, which is its columns and then its rows.
fn names(from: Str, to: Str) -> List<Text> {
  (first, last) = (at(from), at(to))
  List.filled_by(last.x - first.x + 1, index => "{first.x + index + 1}")
    + List.filled_by(last.y - first.y + 1, index => "{Char(u8(65 + first.y + index))}")
}

expect names("G9", "I10") == ["9", "10", "G", "H", "I"]

// What the margins say on each page of a printout.
fn margins(tab: BrowserTab, choice: Str) -> List<List<Text>> {
  texts_by_page(tab, choice, ".margins text")
}

const cropped: List<Text> = ["Full map", "Players' floor plan"]

test "the frame has one square to spare on each side where the sheet has one" {
  (from, to, entrance, first, last) = each(
    ("H10", "L16", "I10", "G9", "M17"),
    ("A1", "B3", "A1", "A1", "C4"),
    ("Y34", "Z36", "Z36", "X33", "Z36"),
    ("A5", "Z6", "A5", "A4", "Z7"),
  )
  tab = open_room(from, to, entrance)
  for choice in cropped {
    expect margins(tab, choice) == [names(first, last)] and tab.is_visible("Print this sheet")
  }
}

test "the map so far, Draw, Play and the players' window keep the whole sheet" {
  tab = open_room("H10", "L16", "I10")
  expect margins(tab, "Players' map so far") == [names("A1", "Z36")]
  for screen in ["Draw", "Play", "Players"] {
    tab.click(screen)
    expect tab.texts(css("#map .margins text")) == names("A1", "Z36")
  }

  tab.visit("/?window=players")
  expect tab.texts(css("#map .margins text")) == names("A1", "Z36")
}

test "with nothing painted, the full map has the whole sheet" {
  expect margins(open_with("#"), "Full map") == [names("A1", "Z36")]
}

test "doors and water count as floor does, and the frame follows Undo while it's shown" {
  set_time_limit(120s)
  choice = cropped[each(0..cropped.size)]
  tab = open_room("H10", "L16", "I10")
  paint(tab, "Floor", ["J17 J25"])
  paint(tab, "Door", ["J26"])
  paint(tab, "Deep water", ["M12"])
  expect margins(tab, choice) == [names("G9", "N27")]
  tab.click("Undo")
  expect tab.texts(css(".margins text")) == names("G9", "M27")
}

test "every level has the same frame at the same size, so that the stairs line up" {
  set_time_limit(120s)
  tab = open_room("H10", "L16", "I10")
  paint(tab, "Stairs down", ["L16"])
  tab.click("Add a level")
  paint(tab, "Room", ["L16 T30"])
  paint(tab, "Stairs up", ["L16"])
  for choice in cropped {
    expect margins(tab, choice) == List.filled(2, names("G9", "U31"))
    expect tab.is_visible("Print these sheets")
    tab.set_printing(true)
    pages = tab.bounding_boxes(css(".printout"))
    (down, up) = (box(tab, ".drawing .stairs-down"), box(tab, ".drawing .stairs-up"))
    expect are_close(down.x, up.x) and are_close(down.width, up.width)
    expect are_close(bottom(down) - pages[0].y, bottom(up) - pages[1].y)
    tab.set_printing(false)
  }

  tab.click("Draw")
  tab.click("Add a level")
  expect margins(tab, "Full map") == List.filled(3, names("G9", "U31"))
  expect margins(tab, "Players' floor plan") == List.filled(2, names("G9", "U31"))
}

test "the floor plan's frame leaves no room for a secret door, room or level until it's revealed" {
  (plan, door, corner) = each(
    ("<.S", "The secret door at A3", "B4"),
    ("<.S../###..", "The secret door at A3", "C6"),
    ("<.S> over ###U../###.../###...", "The secret door at A3 on level 1", "D7"),
  )
  tab = open_with(plan)
  expect margins(tab, "Full map")[0] == names("A1", corner)
  expect margins(tab, "Players' floor plan") == [names("A1", "B3")]
  tab.click("Play")
  tab.click(door)
  expect margins(tab, "Players' floor plan") == margins(tab, "Full map")
}

test "a room that nothing leads to widens the full map's frame, but not the floor plan's" {
  tab = open_with("<.#../###..")
  expect margins(tab, "Full map") == [names("A1", "C6")]
  expect margins(tab, "Players' floor plan") == [names("A1", "B3")]
}

fn box(tab: BrowserTab, selector: Str) -> BoundingBox { tab.bounding_box(css(selector)) }

fn bottom(area: BoundingBox) -> F64 { area.y + area.height }

fn middle(area: BoundingBox) -> (F64, F64) {
  (area.x + area.width / 2.0, area.y + area.height / 2.0)
}

// Lengths on the page are rounded to a pixel.
fn are_close(a: F64, b: F64) -> Bool { (a - b).abs() < 1.0 }

fn is_inside(inner: BoundingBox, outer: BoundingBox) -> Bool {
  outer.x < inner.x < outer.x + outer.width - inner.width
    and outer.y < inner.y < outer.y + outer.height - inner.height
}

const pixels_per_mm = 96.0 / 25.4

// The whole sheet's squares are 4.9 mm on the full map, and 5.5 mm on the floor plan.
test "on paper, the map is centered in its space, and fills it or has squares of 25 mm" {
  set_time_limit(120s)
  (choice, from, to, columns, rows, tenths_of_mm) = each(
    ("Full map", "H10", "L16", 7, 5, 152),
    ("Full map", "A1", "B3", 3, 2, 250),
    ("Full map", "A5", "Z6", 2, 26, 49),
    ("Full map", "M1", "N36", 36, 2, 49),
    ("Players' floor plan", "H10", "L16", 7, 5, 172),
    ("Players' floor plan", "A1", "B3", 3, 2, 250),
    ("Players' floor plan", "A5", "Z6", 2, 26, 55),
    ("Players' floor plan", "M1", "N36", 36, 2, 67),
  )
  tab = open_room(from, to, from)
  show_printout(tab, choice)
  page_height = put_on_paper(tab, :a4_or_letter, is_landscape: choice != "Full map")
  (ground, paper, space) = (box(tab, ".ground"), box(tab, ".paper"), box(tab, ".figure"))
  square_mm = ground.width / F64(columns) / pixels_per_mm
  expect (square_mm * 10.0).round() == F64(tenths_of_mm) and square_mm <= 25.0
  expect (ground.width / F64(columns) - ground.height / F64(rows)).abs() < 0.01
  expect are_close(middle(paper).0, middle(space).0) and are_close(middle(paper).1, middle(space).1)
  expect are_close(space.width, box(tab, ".printout").width)
  expect box(tab, ".printout").height <= page_height
}

test "a square has the same name on paper as in Draw, and none of the ink is cut off" {
  set_time_limit(120s)
  choice = cropped[each(0..cropped.size)]
  (from, to, entrance) = each(("H10", "L16", "I10"), ("A1", "B3", "A1"), ("Y34", "Z36", "Z36"))
  tab = open_room(from, to, entrance)
  show_printout(tab, choice)
  put_on_paper(tab, :a4_or_letter, is_landscape: choice != "Full map")
  (x, y) = middle(box(tab, ".drawing .entrance"))
  expect are_close(middle(tab.bounding_box(css(".margins text", text: entrance[..1]))).1, y)
  expect are_close(middle(tab.bounding_box(css(".margins text", text: entrance[1..]))).0, x)
  for ink in tab.bounding_boxes(css(".walls, .hatching, .grid, .margins, .room-number")) {
    expect is_inside(ink, box(tab, ".paper")) and is_inside(ink, box(tab, ".figure > svg"))
  }
}

test "the grid covers just the frame" {
  tab = open_with("#/#/###<")
  show_printout(tab, "Full map")
  expect tab.attribute(css(".grid"), "d")
    == "M80 40v120M120 40v120M160 40v120M200 40v120M80 40h120M80 80h120M80 120h120M80 160h120"
}

// For each level of the full map, the width of its grid, and how far it is from the top of the page
// to the bottom of the legend.
fn measure_levels(tab: BrowserTab) -> List<(F64, F64)> {
  (grids, legends) = (tab.bounding_boxes(css(".grid")), tab.bounding_boxes(css(".legend")))
  pages = tab.bounding_boxes(css(".printout"))
  List.filled_by(pages.size, level => (grids[level].width, bottom(legends[level]) - pages[level].y))
}

// Whether each level's heading, map and legend fit the sheet in landscape, with maps of one size
// that's no smaller than in portrait.
fn fits_landscape(tab: BrowserTab, size: PaperSize) -> Bool {
  show_printout(tab, "Full map")
  put_on_paper(tab, size)
  upright = measure_levels(tab)
  page_height = put_on_paper(tab, size, is_landscape: true)
  turned = measure_levels(tab)
  turned.all(
    ((width, height)) => height <= page_height and width == turned[0].0 and width >= upright[0].0
  )
}

test "in landscape, the sample's heading, map and legend share a sheet" {
  expect fits_landscape(open_tab("/"), each(PaperSize.a4, PaperSize.letter))
}

test "in landscape, each of two levels fits its sheet, at the same size" {
  expect fits_landscape(open_with("<.>/... over ..U/..."), each(PaperSize.a4, PaperSize.letter))
}

// It has every symbol, for the longest legend.
const one_of_everything = "<>U+S^$~=/GRJCA..../grjca...."

test "on any paper, a map of any shape fits in landscape, with a long heading and a full legend" {
  set_time_limit(120s)
  extent = each("", "/{".".repeat(36)}", "/.".repeat(23), "{"/.".repeat(22)}/{".".repeat(36)}")
  tab = open_with("{one_of_everything}{extent} over .U", names: [
    "The Flooded Undercroft ".repeat(3),
  ])
  tab.type("Title", "The Drowned Abbey of Saint Wilgefortis under the Black Mere")
  for size in [PaperSize.a4, :letter, :legal, :a3] {
    expect fits_landscape(tab, size)
    tab.set_printing(false)
  }
}
