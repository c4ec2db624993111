// Reads a number as a person types or pastes it.
import unicode

pub type Unit = meters | degrees

// Many keyboards have no degree sign, so its look-alikes are used for it.
fn Unit.spellings(self) -> List<Text> {
  match self {
    :meters => ["m", "m.", "M"]
    :degrees => ["°", "º", "˚"]
  }
}

// These can stand before a number without changing it.
const leads: List<Text> = ["=", "≈", "~"]

// The entry's exact value, if it's just one number, with or without its unit. It's never rounded.
pub fn read<D: Decimal>(typed: Str, unit: Unit) -> D? {
  plain = respelled(typed).replace("- ", "-").replace("+ ", "+")
  whole = plain.trim()
  rest = leads.filter_map(lead => whole.strip_prefix(lead)).first() else whole
  number = (unit.spellings().filter_map(word => rest.strip_suffix(word)).first() else rest).trim()

  // Many languages write a comma for the point, but one before three digits may mark thousands.
  if number.cut(',') is (_, some(after)) and after.size >= 3 { return none }
  D.read(number.replace(",", "."))
}

// Puts digits, signs and points into ASCII, and drops only what can't be seen. Anything else is
// kept, so that the entry is refused for it.
fn respelled(typed: Str) -> Text {
  var plain = ""
  for c in typed.chars {
    if unicode.digit_value(c) is some(digit) {
      plain.add("{digit}")
    } else if c is '\u{2212}' | '\u{ff0d}' {  // The true minus, and the full-width one.
      plain.push('-')
    } else if c is '\u{66b}' | '\u{ff0e}' {  // The Arabic point, and the full-width one.
      plain.push('.')
    } else if c.is_space() {
      plain.push(' ')
    } else if not unicode.is_default_ignorable(c) {
      plain.push_char(c)
    }
  }

  plain
}
