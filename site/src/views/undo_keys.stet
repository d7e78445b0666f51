// The keys for Undo and Redo. They're heard at the window, since a key's handlers don't hear it
// from inside a dialog. They're also taken from the fields, where the browser has an undo of its
// own.
import browser
import widgets/shortcuts
import ../state
import ./number_field

pub fn listen() { window.on_keydown(key => press(key), capture: true) }

fn press(key: KeyboardEvent) {
  // A key comes twice if the button that had the focus has been disabled.
  if key.default_prevented or key.is_composing { return }
  pressed = KeyEvent {
    key: key.key,
    code: key.code,
    shift: key.shift_key,
    ctrl: key.ctrl_key,
    alt: key.alt_key,
    meta: key.meta_key,
  }

  match shortcuts.keys_of(pressed) else "" {
    "mod+z" => if not number_field.is_being_typed() { state.undo() }
    "mod+shift+z" => state.redo()
    else => return
  }

  key.prevent_default()
}
