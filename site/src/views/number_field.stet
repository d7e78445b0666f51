// Fields for whole numbers. An entry is only sent once it's finished, so that the 5 on the way to
// 500 is never saved. One that's refused goes back to the saved number, and a toast says why.
import widgets/toasts
import ../rules/bounds { Bounds }

pub view NumberField(label: Str, number: Int, bounds: Bounds, on.change: Int) {
  <label>
    {label}
    <input
      type="number"
      min={bounds.least}
      max={bounds.most}
      value="{number}"
      on.change={on.change(accept(value, label, bounds) else return)}
    />
  </label>
}

pub view OptionalNumberField(
  label: Str,
  number: Int?,
  bounds: Bounds,
  placeholder: Str,
  on.change: Int?,
) {
  <label class.is-set={number is not none}>
    {label}
    <input
      inputmode="numeric"
      placeholder={placeholder}
      value={number.map(it => "{it}") else ""}
      on.change={
        if value.is_blank() { return on.change(none) }
        on.change(accept(value, label, bounds) else return)
      }
    />
  </label>
}

fn accept(typed: Str, label: Str, bounds: Bounds) -> Int? {
  if typed.trim().to_int() is some(number) and bounds.least <= number <= bounds.most {
    return number
  }

  toasts.show(
    "“{label}” takes a whole number from {bounds.least} to {bounds.most}, so it wasn't changed.",
    kind: :error,
  )
  none
}
