// Which screen is showing. A tab keeps its screen through a reload.
import json { Json }
import storage
import ./session

pub table Screen | label: Str {
  draw           | "Draw"
  play           | "Play"
  print          | "Print"
}

Screen is Json

live saved = storage.slot("screen", Screen.draw, area: :session)
pub live current = @saved.value

pub fn show(next: Screen) {
  session.end_step()
  @saved.set(next)
}
