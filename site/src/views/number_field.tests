import test_tabs { BrowserTab, css, open_blank_tab, open_tab, role, wait }
import ../helpers {
  EndingKey, Method, enter, enter_by, figure_for, open_above, stored_layout, topics, warnings,
}
import ../rules/ridge

with test_tabs

test "an entry that isn't just a number in the field's unit is refused, however it's made" {
  set_time_limit(120s)
  (method, ending) = (each(Method.all), each(EndingKey.all))
  tab = open_tab("/")
  tab.click("Building")
  entries = [
    ("Lowest useful altitude", "2,5"),
    ("Lowest useful altitude", "2 5"),
    ("Lowest useful altitude", "\u{2212}5"),
    ("Dew shield", "1 ft"),
    ("Tube length", "3'"),
    ("Pier height", "\u{2212}2"),
    ("Wall height", "5 ft"),
  ]

  for index, (field, text) in entries {
    before = tab.value(field)
    enter_by(tab, field, text, method, ending)
    expect tab.value(field) == before and warnings(tab).size == index + 1
  }

  expect tab.texts(css(".hidden-share")) == ["28.19% hidden"] and tab.is_disabled("Undo")
}

test "a number may come with its unit, and Up then steps from it" {
  tab = open_tab("/")
  enter(tab, "Pier height", "1.90 m")
  expect tab.texts(css(".hidden-share")) == ["25.89% hidden"]
  expect figure_for(tab, 0, "Headroom (m)") == "0.35"
  tab.press_in("Pier height", "up")
  expect tab.value("Pier height") == "1.91" and figure_for(tab, 0, "Pier height (m)") == "1.91"
  enter(tab, "Lowest useful altitude", "30°")
  expect tab.texts(css(".hidden-share")) == ["0.00% hidden above 30°"] and warnings(tab) == []
}

// The limits are for the example, and count in the field's last decimal place.
data Field { label: Text, topic: Text, unit: Text, places: Int, least: Int, most: Int }

fn length_field(label: Str, least: Int, most: Int) -> Field {
  Field { label, topic: "Building", unit: "m", places: 2, least, most }
}

fn angle_field(label: Str, places: Int, least: Int, most: Int) -> Field {
  Field { label, topic: "Ridge line", unit: "°", places, least, most }
}

fn number_fields() -> List<Field> {
  ridge.point_names.map(point => angle_field(point, 1, 0, 600)) + [
    angle_field("Latitude, ° north", 1, -900, 900),
    angle_field("Lowest useful altitude", 0, 0, 60),
    length_field("From west wall", 15, 785),
    length_field("From south wall", 15, 525),
    length_field("Tube length", 30, 400),
    length_field("Tube width", 6, 120),
    length_field("Dew shield", 0, 100),
    length_field("Camera", 0, 100),
    length_field("Pier height", 40, 400),
    length_field("Mount height", 0, 100),
    length_field("Saddle", 10, 60),
    length_field("Counterweight", 20, 120),
    length_field("West to east", 200, 3000),
    length_field("South to north", 200, 3000),
    length_field("Wall height", 50, 500),
    length_field("Peak above walls", 0, 400),
    length_field("Beam above walls", 0, 400),
    length_field("Gap to open roof", 0, 1000),
  ]
}

fn Field.shown(self, number: Int) -> Text {
  digits = number.abs().zero_pad(@places + 1)
  point = digits.size - @places
  decimals = if @places == 0 { "" } else { ".{digits[point..]}" }
  "{if number < 0 { "-" } else { "" }}{digits[..point]}{decimals}"
}

fn open_at(topic: Str) -> BrowserTab {
  tab = open_tab("/")
  tab.type("Mount", "German")
  tab.click(topic)
  tab
}

// `number` is what the text stands for, or none if it isn't one that the field can hold.
fn expect_true_value_or_refusal(
  tab: BrowserTab,
  field: Field,
  text: Str,
  number: Int?,
  method: Method,
  ending: EndingKey,
) {
  (layout, shown) = (stored_layout(tab), tab.value(field.label))
  enter_by(tab, field.label, text, method, ending)
  if number is some(meant) and field.least <= meant <= field.most {
    expect warnings(tab).all(warning => warning.contains(" moved "))
    tab.reload()
    tab.click(field.topic)
    expect tab.value(field.label) == field.shown(meant)
  } else {
    expect warnings(tab).size == 1 and stored_layout(tab) == layout
    expect tab.value(field.label) == shown
  }

  wait(1m)
}

// Any of these changes what a number means, or makes it no number at all.
const strays: List<Text> = [
  " ft", "'", "\"", "S", " cm", "mm", "%", "k", "h", "x", "½", "²", "/2", " 5", ",5", ":30", "° 5′",
  "\u{2212}", "\u{2013}", "<",
]

type Sign = unsigned | plus | hyphen | true_minus
type Flaw = flawless | too_fine | stray(which: u8, at: u8)

test "a field takes an entry at its true value, or refuses it with a notice" (
  which: u8,
  size: u16,
  sign: Sign,
  has_unit: Bool,
  flaw: Flaw,
  method: Method,
  ending: EndingKey,
) {
  set_time_limit(5m)
  field = number_fields().reversed()[Int(which) % number_fields().size]
  amount = Int(size) % (field.most + 2)
  (mark, number) = match sign {
    :unsigned => ("", amount)
    :plus => ("+", amount)
    :hyphen => ("-", -amount)
    :true_minus => ("\u{2212}", -amount)
  }

  digits = field.shown(amount)
  body = match flaw {
    :flawless => digits
    :too_fine => digits + if field.places == 0 { ".5" } else { "5" }
    :stray(stray, at) => {
      cut = 1 + Int(at) % digits.size
      "{digits[..cut]}{strays[Int(stray) % strays.size]}{digits[cut..]}"
    }
  }

  text = "{mark}{body}{if has_unit { " {field.unit}" } else { "" }}"
  meant: Int? = if flaw == :flawless { number } else { none }
  expect_true_value_or_refusal(open_at(field.topic), field, text, meant, method, ending)
}

test "every field on the page but the name refuses each stray after its own number" {
  set_time_limit(5m)
  topic = each(topics)
  tab = open_at(topic)
  showing = number_fields().filter(field => tab.count(role(:field, field.label)) == 1)
  expect tab.count(css("main input")) == showing.size + 1
  for field in showing.filter(it => it.topic == topic) {
    for stray in strays {
      text = tab.value(field.label) + stray
      expect_true_value_or_refusal(tab, field, text, none, :pasting, :tab)
    }
  }
}

test "Up and Down step each field but the ridge's, as one step to undo" {
  set_time_limit(120s)
  (label, above, below) = each(
    ("Pier height", "1.66", "1.64"),
    ("Lowest useful altitude", "31", "29"),
    ("Latitude, ° north", "32.9", "32.7"),
    ("E", "7.0", "7.0"),
  )

  tab = open_above(30)
  tab.click("Ridge line")
  tab.press_in(label, each("up", "shift+up"))
  expect tab.value(label) == above
  for _ in 0..2 { tab.press("down") }
  expect tab.value(label) == below
  for _ in 0..if above == below { 0 } else { 2 } { tab.click("Undo") }
  expect tab.value(label) == above
}

test "Up steps from an entry that isn't ended yet, unless that's refused or at the limit" {
  tab = open_tab("/")
  tab.type("Pier height", "1.9 m")
  tab.press("up")
  expect tab.value("Pier height") == "1.91"
  for index, text in ["5 ft", "4"] {
    tab.type("Pier height", text)
    tab.press("up")
    expect tab.value("Pier height") == "1.91" and warnings(tab).size == index + 1
  }

  tab.type("Pier height", "1.90")
  tab.press("up")
  expect tab.value("Pier height") == "1.91"
  tab.click("Undo")
  expect tab.value("Pier height") == "1.65" and tab.is_disabled("Undo") and warnings(tab).size == 2
}

test "in German, a comma is still a decimal point" {
  tab = open_blank_tab()
  tab.set_language("de")
  tab.visit("/")
  tab.click("Ridge line")
  for (field, text) in [("E", "12,5"), ("Pier height", "1,9"), ("Lowest useful altitude", "2,5")] {
    enter(tab, field, text)
  }

  expect tab.value("E") == "12.5" and tab.value("Pier height") == "1.90"
  expect warnings(tab) == ["Enter a whole number of degrees from 0 to 60."]
}

test "an entry that can't be read is refused in its own field's words" {
  tab = open_tab("/")
  tab.click("Ridge line")
  enter(tab, "E", "12.55")
  enter(tab, "Pier height", "190 cm")
  enter(tab, "Latitude, ° north", "30.2S")
  expect warnings(tab) == [
    "Enter an angle to a tenth of a degree, such as 12.5.",
    "“Pier height” has to be a number of meters, to the centimeter, such as 1.65.",
    "Enter a latitude to a tenth of a degree, where south is negative, such as -30.2.",
  ]
  expect tab.is_disabled("Undo")
}
