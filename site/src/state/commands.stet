// The keyboard's shortcuts.
import widgets/shortcuts { Command }
import ./painting { Tool }
import ./playing
import ./screens
import ./session

pub type Order =
  | undo
  | redo
  | cancel_drag
  | help
  | print
  | tool(Tool)
  | step(Int, Int)
  | search
  | take_stairs

pub var shows_help = false

const common: List<Command<Order>> = [
  Command { id: :undo, label: "Undo", keys: "mod+z" },
  Command { id: :redo, label: "Redo", keys: "mod+shift+z" },
  Command { id: :cancel_drag, label: "Cancel a drag", keys: "escape" },
  Command { id: :print, label: "Print", keys: "mod+p" },
  Command { id: :help, label: "Help", keys: "?" },
]

const in_play: List<Command<Order>> = [
  Command { id: :step(0, -1), label: "Walk north", keys: "w" },
  Command { id: :step(-1, 0), label: "Walk west", keys: "a" },
  Command { id: :step(0, 1), label: "Walk south", keys: "s" },
  Command { id: :step(1, 0), label: "Walk east", keys: "d" },
  Command { id: :search, label: "Search here", keys: "f" },
  Command { id: :take_stairs, label: "Take the stairs", keys: "t" },
]

const tools: List<Command<Order>> =
  Tool.all.map(tool => Command { id: Order.tool(tool), label: tool.label, keys: tool.shortcut })

pub live available: List<Command<Order>> = match screens.current {
  :draw => tools + common
  :play => in_play + common
  :print => common
}

pub fn obey(order: Order) {
  match order {
    :undo => session.step_back()
    :redo => session.step_forward()
    :cancel_drag => session.cancel_drag()
    :help => @shows_help = true
    :print => if screens.current == :print { Window.print() } else { screens.show(:print) }
    :tool(tool) => painting.choose_tool(tool)
    :step(across, down) => playing.step(across, down)
    :search => playing.search()
    :take_stairs => playing.take_stairs()
  }
}

pub fn close_help() { @shows_help = false }
