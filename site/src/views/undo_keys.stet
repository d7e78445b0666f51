// The keys for Undo and Redo. A key never leaves a dialog, so the part editor listens for itself.
import widgets/shortcuts { Command }
import ../state

type Shortcut = undo | redo

var listener = shortcuts.Listener()

live commands = [
  Command { id: Shortcut.undo, label: "Undo", keys: "mod+z" },
  Command { id: Shortcut.redo, label: "Redo", keys: "mod+shift+z" },
]

pub fn press(key: KeyEvent) {
  shortcut = @listener.press(key, @commands) else return
  match shortcut {
    :undo => state.undo()
    :redo => state.redo()
  }
}
