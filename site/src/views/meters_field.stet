import widgets/toasts
import ../wording { Meters, meters }
import ./number_field { NumberField }

// A length that's typed in meters. Its parameters, and what `on.enter` gets, are in centimeters.
pub view MetersField(label: Str, length: Int, least: Int, most: Int, on.enter: Int) {
  fn enter(typed: Meters) {
    if least <= typed.units <= most {
      on.enter(typed.units)
    } else {
      toasts.show("“{label}” has to be from {meters(least)} to {meters(most)}.", kind: :warning)
    }
  }

  <label>
    {label}
    <span class="input">
      <NumberField
        number={Meters.units(length)}
        unit={:meters}
        refusal="“{label}” has to be a number of meters, to the centimeter, such as {Meters.units(length)}."
        aria-label={label}
        on.enter={enter(value)}
      />
      <span>"m"</span>
    </span>
  </label>
}
