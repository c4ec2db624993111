import widgets/toasts
import ../wording { Meters, meters }

// A length that's typed in meters. Its parameters, and what `on.enter` gets, are in centimeters.
pub view MetersField(label: Str, length: Int, least: Int, most: Int, on.enter: Int) {
  fn enter(typed: Meters) {
    if least <= typed.units <= most {
      on.enter(typed.units)
    } else {
      toasts.show("“{label}” has to be from {meters(least)} to {meters(most)}.", kind: :warning)
    }
  }

  <label>
    {label}
    <span class="input">
      <input
        type="number"
        step="0.01"
        aria-label={label}
        value={Meters.units(length)}
        on.change={enter(value)}
      />
      <span>"m"</span>
    </span>
  </label>
}
