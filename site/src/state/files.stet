// Starting another adventure, and keeping one in a file.
import browser
import json
import widgets/dialog
import widgets/toasts
import ../rules/adventure { Adventure }
import ../rules/sample
import ./session

// The latest adventure that was opened or saved. It can be replaced without asking.
var untouched = sample.abbey()

pub action start(next: Adventure) {
  skip if running

  await replace_with(next)
}

pub action open(file: File) {
  queue if running

  text = (await Files.read_text(file)) else ""
  next = json.try_decode<Adventure>(text)
    else return toasts.show("That isn't a dungeon that was saved from this page.", kind: :error)

  await replace_with(next)
}

fn replace_with(next: Adventure) {
  if session.current != @untouched {
    detail = "This browser keeps one dungeon at a time. To keep this one, cancel and press Save."
    question = "Replace “{session.current.heading()}”?"
    if not await dialog.confirm(question, detail: detail, accept: "Replace", is_destructive: true) {
      return
    }
  }

  level = next.party.level(next.dungeon)
  session.change(level, it => it = copy next)
  session.show_level(level)
  @untouched = next
}

pub fn save() {
  Files.download(File([json.encode(session.current)], "{session.current.heading()}.json"))
  @untouched = session.current
}
