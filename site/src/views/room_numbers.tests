import test_tabs { BrowserTab, css }
import ../rules/helpers { crowded, scattered }
import ../rules/rooms
import ../steps { middle_of, open_with }

with test_tabs

const masters_maps: List<Text> = ["Draw", "Play", "Print"]

// The square that each room's number is on.
fn numbered_squares(tab: BrowserTab) -> List<Text?> {
  tab.texts(css(".room-number"))
    .map(number => tab.attribute(css(".room-number", text: number), "transform"))
}

fn on(label: Str) -> Text? {
  (x, y) = middle_of(label)
  "translate({x.to_fixed(0)} {y.to_fixed(0)})"
}

fn hides_a_symbol(tab: BrowserTab) -> Bool {
  symbols = tab.bounding_boxes(css(".drawing .symbol"))
  tab.bounding_boxes(css(".room-number")).any(number => symbols.any(it => it.overlaps(number)))
}

test "a number goes on water sooner than on a trap, and stays where it was on bare floor" {
  tab = open_with("<.#~~~/..+~*~/###~~~")
  for screen in masters_maps {
    tab.click(screen)
    expect tab.count(css(".drawing [data-cell=B5] .trap")) == 1 and not hides_a_symbol(tab)
    expect numbered_squares(tab) == [on("A2"), on("A5")]
  }
}

test "a closet shows both its number and what's in it" {
  set_time_limit(120s)
  (plan, symbol) = each(
    ("<.+g/..##", "[data-cell=A4] .key"),
    ("<.+>/..##", "[data-cell=A4] .stairs-down"),
    ("<+..#/##..#", "[data-cell=A1] .entrance"),
  )
  tab = open_with(plan)
  for screen in masters_maps {
    tab.click(screen)
    expect tab.texts(css(".room-number")) == ["1", "2"]
    expect tab.count(css(".drawing {symbol}")) == 1 and not hides_a_symbol(tab)
  }

  for handout in ["Players' floor plan", "Players' map so far"] {
    tab.click(handout)
    expect tab.count(css(".room-number")) == 0
  }
}

test "a number outside its room points to it, and the full map isn't cropped through it" {
  tab = open_with("<+..#/##..#")
  tab.click("Print")
  expect numbered_squares(tab) == [on("B1"), on("A3")]
  expect tab.attribute(css(".room-number path"), "d") == "M13 0L0 -20L0 -20L0 -20L-13 0z"
  (number, grid) = (tab.bounding_box(css(".outside")), tab.bounding_box(css(".grid")))
  expect grid.x < number.x and number.y + number.height < grid.y + grid.height
}

test "a number with no free square beside its room on the sheet goes in the margin" {
  tab = open_with("$$+/$$+/+++")
  tab.click("Print")
  expect numbered_squares(tab) == ["translate(20 -20)"]
  expect tab.attribute(css(".room-number path"), "d") == "M-13 0L0 20L0 20L0 20L13 0z"
}

test "on a crowded sheet, each room has a number that covers no symbol and no other number" {
  set_time_limit(120s)
  dungeon = scattered(each(0..4), 26, crowded)
  tab = open_with("{dungeon}")
  for screen in masters_maps {
    tab.click(screen)
    discs = tab.bounding_boxes(css(".room-number circle"))
    expect discs.size == rooms.find(dungeon).size
    symbols = tab.bounding_boxes(css(".drawing .symbol"))
    for disc in discs {
      expect (symbols + discs).count(other => other.overlaps(disc)) == 1
    }
  }
}
