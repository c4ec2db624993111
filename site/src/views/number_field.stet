// The field that every number is entered in. It's a field of text, since the browser's own field
// for numbers drops whatever it doesn't know, and so would hand over "5 ft" as 5.
import browser
import widgets/toasts
import ../rules/entry { Unit }

// `on.enter` only gets a number from `least` to `most`. Any other entry is refused, with the notice
// `if_unreadable` or `if_outside`. If the field `has_steps`, Up and Down change its last decimal
// place.
pub view NumberField<D: Decimal>(
  number: D,
  unit: Unit,
  least: D,
  most: D,
  if_unreadable: Str,
  if_outside: Str,
  has_steps: Bool = true,
  on.enter: D,
  ...input,
) {
  fn enter(typed: Str, steps: Int) {
    stepped = entry.read<D>(typed, unit)?.checked_add(D.units(steps))
      else return toasts.show(if_unreadable, kind: :warning)
    if least <= stepped <= most {
      on.enter(stepped)
    } else {
      toasts.show(if_outside, kind: :warning)
    }
  }

  // A step uses up what was typed, which would otherwise be entered as well when the focus left.
  fn step_from(typed: Text, steps: Int) {
    if document.active_element?.as<HTMLInputElement>() is some(field) {
      field.value = number.text()
    }

    enter(typed, steps)
  }

  <input
    inputmode="decimal"
    autocomplete="off"
    role={if has_steps { "spinbutton" } else { none }}
    aria-valuenow={if has_steps { number.text() } else { none }}
    value={number.text()}
    on.change={enter(value, 0)}
    on.keydown={
      if has_steps and event.key is "ArrowUp" | "ArrowDown" {
        event.prevent_default()
        step_from(value, if event.key == "ArrowUp" { 1 } else { -1 })
      }
    }
    ...
  />
}
