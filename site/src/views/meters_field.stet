import ../wording { Meters, meters }
import ./number_field { NumberField }

// A length that's typed in meters. Its parameters, and what `on.enter` gets, are in centimeters.
pub view MetersField(label: Str, length: Int, least: Int, most: Int, on.enter: Int) {
  <label>
    {label}
    <span class="input">
      <NumberField
        number={Meters.units(length)}
        unit={:meters}
        least={Meters.units(least)}
        most={Meters.units(most)}
        if_unreadable="“{label}” has to be a number of meters, to the centimeter, such as {Meters.units(length)}."
        if_outside="“{label}” has to be from {meters(least)} to {meters(most)}."
        aria-label={label}
        on.enter={on.enter(value.units)}
      />
      <span>"m"</span>
    </span>
  </label>
}
