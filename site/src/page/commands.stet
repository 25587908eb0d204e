// What can be done by a button or by a key alike.
import widgets/shortcuts { Command }
import ./desk
import ./hand { Tool }
import ./studio

pub type Action = pick_up(Tool) | undo | redo | regrow | remove | escape

const all: List<Command<Action>> = [
  Command { id: :pick_up(:marker(:grid)), label: "Place a grid", keys: "g" },
  Command { id: :pick_up(:marker(:circle)), label: "Place a circle", keys: "c" },
  Command { id: :pick_up(:water(:shore)), label: "Draw the shoreline", keys: "s" },
  Command { id: :pick_up(:water(:river)), label: "Draw the river", keys: "r" },
  Command { id: :pick_up(:name), label: "Name a street, a lot or a park", keys: "t" },
  Command { id: :pick_up(:park), label: "Make a park, or build on one", keys: "p" },
  Command { id: :regrow, label: "Regrow", keys: "n" },
  Command { id: :undo, label: "Undo", keys: "mod+z" },
  Command { id: :redo, label: "Redo", keys: "mod+shift+z" },
  Command { id: :remove, label: "Remove what's selected", keys: "delete" },
  Command { id: :remove, label: "Remove what's selected", keys: "backspace" },
  Command { id: :escape, label: "Cancel", keys: "escape" },
]

var listener = shortcuts.Listener()

pub fn use_key(event: KeyEvent) {
  // The listener goes first, so that the browser doesn't act on the key either.
  wanted = @listener.press(event, all) else return
  if not desk.is_covered() { run(wanted) }
}

pub fn run(wanted: Action) {
  // In the middle of a drag, the only thing to do is to give it up.
  if hand.is_busy {
    if wanted is :escape | :undo { hand.abandon_gesture() }
    return
  }

  match wanted {
    :pick_up(tool) => {
      if desk.panel != :design { desk.open(:design) }
      hand.pick_up(tool)
    }
    :undo => studio.undo_change()
    :redo => studio.redo_change()
    :regrow => studio.regrow()
    :remove => hand.remove_selected()
    :escape => {
      hand.select(none)
      desk.look_up(none)
    }
  }
}
