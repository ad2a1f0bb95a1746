import ./helpers { at }

// The frame by its corners, as in "G9 M17".
fn corners(labels: Str) -> Text {
  Frame { left, right, top, bottom } = around(labels.words().list().map(label => at(label)))
  "{Cell { x: left, y: top }.label()} {Cell { x: right, y: bottom }.label()}"
}

test corners {
  "H10 L16"     => "G9 M17"
  "L10 J26 H16" => "G9 M27"
  "N20"         => "M19 O21"
  "A1 B3"       => "A1 C4"
  "B2"          => "A1 C3"
  "C3"          => "B2 D4"
  "Z36 Y34"     => "X33 Z36"
  "A5 Z6"       => "A4 Z7"
  "A36 Z1"      => "A1 Z36"
  ""            => "A1 Z36"
}

test "cells on different levels share a frame" {
  expect around([at("H10"), at("T30", on: 2)]) == around([at("H10"), at("T30")])
}
