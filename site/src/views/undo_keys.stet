// The keys for Undo and Redo, which nothing else listens for. They're heard at the window, since a
// key's handlers don't hear it from inside a dialog. They're also taken from the fields, where the
// browser has an undo of its own.
import browser
import widgets/shortcuts
import ../state

var is_undo_key_borrowed = false

// Waits for the next Ctrl+Z, which then undoes nothing in the game. A field does this while it has
// something of its own to put back. If the wait is stopped, the key goes back to the game.
pub fn borrow_undo_key() {
  @is_undo_key_borrowed = true
  on_exit(() => @is_undo_key_borrowed = false)
  await until not @is_undo_key_borrowed
}

pub fn listen() { window.on_keydown(key => press(key), capture: true) }

fn press(key: KeyboardEvent) {
  // A key comes twice if the button that had the focus has been disabled.
  if key.default_prevented or key.is_composing { return }
  pressed = KeyEvent {
    key: key.key,
    code: key.code,
    shift: key.shift_key,
    ctrl: key.ctrl_key,
    alt: key.alt_key,
    meta: key.meta_key,
  }

  match shortcuts.keys_of(pressed) else "" {
    "mod+z" => if @is_undo_key_borrowed { @is_undo_key_borrowed = false } else { state.undo() }
    "mod+shift+z" => state.redo()
    else => return
  }

  key.prevent_default()
}
