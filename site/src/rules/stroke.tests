import ./helpers { at }

fn dragged(shape: Shape, labels: [Str]) -> Text {
  var stroke = Stroke(:floor, shape, at(labels[0]))
  for label in labels { stroke.drag_to(at(label)) }
  stroke.cells().map(cell => cell.label()).join(" ")
}

test "a rectangle can be drawn backward, and shrinks again" {
  expect dragged(:rectangle, ["C3", "A1", "B2"]) == "B2 B3 C2 C3"
}

test "a quick slanting stroke leaves no gaps" {
  expect dragged(:freehand, ["A1", "B5"]) == "A1 A2 A3 B3 B4 B5"
}

test "a single thing goes where the drag ends" {
  expect dragged(:single_cell, ["A1", "C4"]) == "C4"
}
