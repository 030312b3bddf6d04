// The keyboard's shortcuts.
import widgets/shortcuts { Command }
import ../rules/grid { Mark }
import ./editor
import ./painting { Tool }

pub type Order = pick(Mark) | wield(Tool) | resize(Int) | undo | redo | cancel | help

pub const all: List<Command<Order>> = [
  Command { id: :pick(:paint(:water)), label: "Paint water", keys: "1" },
  Command { id: :pick(:paint(:sand)), label: "Paint sand", keys: "2" },
  Command { id: :pick(:paint(:grass)), label: "Paint grass", keys: "3" },
  Command { id: :pick(:paint(:cliff)), label: "Paint cliff", keys: "4" },
  Command { id: :pick(:lock), label: "Lock cells as you painted them", keys: "l" },
  Command { id: :pick(:unlock), label: "Let strips cover cells again", keys: "u" },
  Command { id: :wield(:brush), label: "Brush freehand", keys: "b" },
  Command { id: :wield(:box), label: "Drag out a box", keys: "r" },
  Command { id: :wield(:fill), label: "Fill a painted area", keys: "f" },
  Command { id: :wield(:move), label: "Move the map once it's zoomed in", keys: "m" },
  Command { id: :resize(-1), label: "Smaller brush", keys: "[" },
  Command { id: :resize(1), label: "Larger brush", keys: "]" },
  Command { id: :undo, label: "Undo", keys: "mod+z" },
  Command { id: :redo, label: "Redo", keys: "mod+shift+z" },
  Command { id: :cancel, label: "Drop the stroke that's under way", keys: "escape" },
  Command { id: :help, label: "Help", keys: "?" },
]

pub var shows_help = false
var listener = shortcuts.Listener()

pub fn of(order: Order) -> Command<Order> {
  all.first_where(command => command.id == order) else panic("every button has a command")
}

pub fn press(event: KeyEvent) {
  if @listener.press(event, all) is some(order) { run(order) }
}

pub fn run(order: Order) {
  match order {
    :pick(mark) => painting.choose_mark(mark)
    :wield(tool) => painting.choose_tool(tool)
    :resize(change) => painting.set_diameter(painting.diameter + change)

    // In the middle of a drag, the latest thing to undo is that drag.
    :undo => if painting.is_painting { painting.cancel_stroke() } else { editor.step_back() }
    :redo => if not painting.is_painting { editor.step_forward() }
    :cancel => painting.cancel_stroke()
    :help => {
      painting.cancel_stroke()
      @shows_help = true
    }
  }
}

pub fn close_help() { @shows_help = false }
