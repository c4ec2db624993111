import ../example
import ./building { Building }
import ./layout { LowestAltitude }
import ./old_telescope { TelescopeV1 }
import ./ridge { Height, Ridge }
import ./telescope { Telescope }

test "any layout that's saved opens as it was" (
  room: Building,
  skyline: Height,
  telescopes: List<Telescope>,
  lowest_altitude: LowestAltitude,
) {
  var plan = Layout(room, Ridge.level(skyline), telescopes)
  plan.lowest_altitude = lowest_altitude
  expect parse(json.encode(plan)) == plan
}

const old_example: Str = embed "old_layouts/example.json"

test "any older file opens, with each of its telescopes" (telescopes: List<TelescopeV1>) {
  room = Building { length: 3000, width: 3000 }
  for scope in telescopes {
    indoors = TelescopeV1 { ..scope, x: scope.x.clamp(15, 2985), y: scope.y.clamp(15, 2985) }
    text = json.fill(`{"room": ?, "telescopes": [?], "skyline": ?}`, room, indoors, Ridge.level(0))
    expect parse(text) == Layout(room, Ridge.level(0), [indoors.upgraded()])
  }
}

test "an older telescope is refused if it gives a newer entry, which would be lost" {
  entry = each(
    `"dew_shield":30`,
    `"camera":10`,
    `"mount":"german"`,
    `"mount_height":0`,
    `"saddle":20`,
    `"counterweight":50`,
    `"tube_side":"east"`,
  )
  expect parse(old_example.replace(`"x":420`, `"x":420,` + entry)) is none
}

test "a newer telescope can't be passed off as an older one" {
  var plan = example.high_valley()
  plan.put(Telescope { ..plan.telescopes[0], camera: 10, parking: :upright })
  for version in ["", `"stet_version":1,`] {
    text = json.encode(plan).replace(`"stet_version":2,"id":0`, version + `"id":0`)
    expect parse(text) is none
  }
}

// The first layouts had neither of these, and no check depends on them.
test "a file has to give everything but the latitude and the lowest useful altitude" {
  text = each(json.encode(example.high_valley()), Text(old_example))
  pieces = text.split_text(`":`).list().map(piece => Text(piece))
  for index in 0..pieces.size - 1 {
    var misspelled = copy pieces
    misspelled[index].add("s")
    is_optional = pieces[index].ends_with("latitude") or pieces[index].ends_with("lowest_altitude")
    expect (parse(misspelled.join(`":`)) is not none) == is_optional
  }
}

test "a file's lowest useful altitude is a whole number from 0 to 60, and is 0 if it's left out" {
  text = json.encode(example.high_valley())
  entry = `,"lowest_altitude":`
  expect parse(text.replace("{entry}0", "{entry}60"))?.lowest_altitude == 60
  expect parse(text.replace("{entry}0", ""))?.lowest_altitude == 0
  expect parse(text.replace("{entry}0", entry + each("61", "-1", "12.5"))) is none
}
