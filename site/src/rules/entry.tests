import ../wording { Meters }
import ./ridge { Degrees }

test "the ways that a length is written are all read" {
  typed = each(
    "1.90",
    "1.9",
    "1.900",
    "01.9",
    "+1.9",
    "+ 1.9",
    "=1.9",
    "≈ 1.9",
    "~1.9",
    "19e-1",
    " 1.9 ",
    "1.90 m",
    "1.9m",
    "1.9 M",
    "1.90 m.",
    "1.90\u{a0}m",
    "\u{200e}1.9",
    "１．９",
    "१.९",
    "١٫٩",
  )

  expect read<Meters>(typed, :meters) == 1.90
}

test "each kind of minus is a minus" {
  typed =
    each("-30.2", "\u{2212}30.2", "\u{ff0d}30.2", "- 30.2", "\u{2212}30.2 °", "-30.2º", "-30.2˚")
  expect read<Degrees>(typed, :degrees) == -30.2
}

test "a comma is a point, unless it could mark thousands" {
  expect read<Meters>(each("1,9", "1,90 m"), :meters) == 1.90
  expect read<Meters>(each("1,000", "1,900 m", "1.2,5", "1,2,5", "1, 5"), :meters) is none
}

test "what isn't exactly one length in meters isn't read" {
  typed = each(
    "",
    "m",
    "-",
    "--1",
    "1-",
    "\u{2013}1",
    "1 9",
    "1\n9",
    "1.9.0",
    "1.905",
    "1.9 mm",
    "1.9 m m",
    "1 m 90",
    "190 cm",
    "1.9°",
    "1²",
    "1½",
    "1e30",
    "1e-400",
    "0x10",
    "inf",
    "NaN",
  )

  expect read<Meters>(typed, :meters) is none
}

test "a length reads back as the page writes it" (centimeters: i32) {
  expect read<Meters>(wording.meters(centimeters), :meters) == Meters.units(centimeters)
}

test "no character that can be seen is passed over, wherever it's put" (stray: Char, at: u8) {
  cut = Int(at) % 4
  typed = "{"125"[..cut]}{stray}{"125"[cut..]}"
  is_blank = unicode.is_default_ignorable(stray) or (stray.is_space() and cut is 0 | 3)
  is_idle = if cut == 0 {
    stray is '+' | '=' | '≈' | '~' or unicode.digit_value(stray) == 0
  } else {
    cut == 3 and stray is 'm' | 'M' | '.' | ',' | '\u{66b}' | '\u{ff0e}'
  }

  expect (read<Meters>(typed, :meters) == 125) == (is_blank or is_idle)
}
