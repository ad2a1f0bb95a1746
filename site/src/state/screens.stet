// Which screen is showing. A tab keeps this through a reload, which would otherwise show the whole
// map to any players who were watching.
import json { Json }
import storage
import ./session

pub table Screen | label: Str {
  draw           | "Draw"
  play           | "Play"
  print          | "Print"
}

Screen is Json

live saved = storage.slot("screen", Screen.draw, area: :session)
live saved_secrets = storage.slot("shows-secrets", true, area: :session)

pub live current = @saved.value

// Whether Play has the game master's map, and not the players'.
pub live shows_secrets = @saved_secrets.value

pub fn show(next: Screen) {
  session.end_step()
  @saved.set(next)
}

pub fn show_secrets(are_shown: Bool) { @saved_secrets.set(are_shown) }
