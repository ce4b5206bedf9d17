// The keyboard's shortcuts.
import widgets/shortcuts { Command }
import ../rules/rock { Tool }
import ../visit

pub type Shortcut = pick_up(Tool) | undo | pause | hurry

pub const all: List<Command<Shortcut>> = [
  Command { id: :pick_up(:throat), label: "Carve a throat", keys: "1" },
  Command { id: :pick_up(:chamber), label: "Carve a chamber", keys: "2" },
  Command { id: :pick_up(:fill), label: "Fill with stone", keys: "3" },
  Command { id: :pick_up(:heat), label: "Lay hot rock", keys: "4" },
  Command { id: :pick_up(:gravel), label: "Lay wet gravel", keys: "5" },
  Command { id: :undo, label: "Undo a stroke", keys: "mod+z" },
  Command { id: :pause, label: "Pause or go on", keys: "p" },
  Command { id: :hurry, label: "Fast forward", keys: "f" },
]

pub fn run(shortcut: Shortcut) {
  match shortcut {
    :pick_up(tool) => visit.pick_up(tool)
    :undo => visit.undo()
    :pause => visit.toggle(:paused)
    :hurry => visit.toggle(:fast)
  }
}
