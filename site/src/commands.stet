// What the keys do.
import widgets/shortcuts { Command }
import ./controls { Pace, Tool }

pub type Action = choose(Tool) | toggle(Pace) | find_rally | follow | notebook | help

pub const all: List<Command<Action>> = [
  Command { id: :choose(:tickle), label: "Tickle a nose", keys: "1" },
  Command { id: :choose(:shade), label: "Move the shade", keys: "2" },
  Command { id: :choose(:antelope), label: "Lead antelope", keys: "3" },
  Command { id: :choose(:soothe), label: "Soothe a dog", keys: "4" },
  Command { id: :find_rally, label: "Find a rally", keys: "r" },
  Command { id: :follow, label: "Follow this pack", keys: "f" },
  Command { id: :toggle(:paused), label: "Pause", keys: "p" },
  Command { id: :toggle(:fast), label: "Hurry", keys: "h" },
  Command { id: :notebook, label: "Notebook", keys: "n" },
  Command { id: :help, label: "Show the rules", keys: "?" },
]

var listener = shortcuts.Listener()

pub fn press(event: KeyEvent) {
  chosen = @listener.press(event, all) else return
  match chosen {
    :choose(tool) => controls.choose(tool)
    :toggle(pace) => controls.toggle(pace)
    :find_rally => controls.find_rally()
    :follow => controls.toggle_following()
    :notebook => controls.toggle_notebook()
    :help => controls.show_help(true)
  }
}
