// Fields for whole numbers. An entry is only sent once it's finished, so that the 5 on the way to
// 500 is never saved. One that's refused goes back to the saved number, and a toast says why.
//
// They're text fields, since one of type "number" drops what it doesn't like, and so makes 2,5 25.
import unicode
import widgets/toasts
import ../rules/bounds { Bounds }
import ../state
import ./undo_keys

pub view NumberField(label: Str, number: Int, bounds: Bounds, on.change: Int) {
  var typed: Text? = none

  // An arrow key steps from the number that's showing, and stops at the field's limits.
  fn press(key: KeyEvent) {
    if key.key is not "ArrowUp" | "ArrowDown" or key.ctrl or key.alt or key.meta { return }
    key.prevent_default()
    start = accept(@typed.take() else "{number}", label, bounds) else return
    next = if key.key == "ArrowUp" { start + 1 } else { start - 1 }
    on.change(next.clamp(bounds.least, bounds.most))
  }

  <label on.keydown={press(event)}>
    {label}
    <Entry
      role="spinbutton"
      aria-valuemin={bounds.least}
      aria-valuemax={bounds.most}
      aria-valuenow={number}
      saved="{number}"
      typed={edit @typed}
      on.enter={on.change(accept(value, label, bounds) else return)}
    />
  </label>
}

pub view OptionalNumberField(
  label: Str,
  number: Int?,
  bounds: Bounds,
  placeholder: Str,
  on.change: Int?,
) {
  var typed: Text? = none

  <label class.is-set={number is not none}>
    {label}
    <Entry
      placeholder={placeholder}
      saved={number.map(it => "{it}") else ""}
      typed={edit @typed}
      on.enter={
        if unicode.trim(value).is_empty() { return on.change(none) }
        on.change(accept(value, label, bounds) else return)
      }
    />
  </label>
}

// `typed` has what the field holds, for as long as that hasn't been entered.
view Entry(saved: Str, edit typed: Text?, on.enter: Text, ...input) {
  // What's typed for one game mustn't reach another, such as one that Redo brings.
  task follow {
    restart on state.project

    @typed = none
  }

  // Until a number is entered, Ctrl+Z only puts the saved one back.
  task put_back {
    run while @typed is not none

    await undo_keys.borrow_undo_key()
    @typed = none
  }

  fn enter() { on.enter(@typed.take() else return) }

  // The browser sends no change for the text that it last saw, though an arrow key may since have
  // saved another. So Enter and leaving are heard too.
  <input
    inputmode="numeric"
    autocomplete="off"
    value={@typed else saved}
    on.input={@typed = value}
    on.change={enter()}
    on.keydown.enter.prevent={enter()}
    on.blur={enter()}
    ...
  />
}

fn accept(typed: Str, label: Str, bounds: Bounds) -> Int? {
  if unicode.trim(typed).to_int() is some(number) and bounds.least <= number <= bounds.most {
    return number
  }

  toasts.show(
    "“{label}” takes a whole number from {bounds.least} to {bounds.most}, so it wasn't changed.",
    kind: :error,
  )
  none
}
