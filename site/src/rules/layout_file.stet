// Reads a layout from a file, which may have been edited by hand.
import json { Json }
import ./layout { Layout }

const version_field = "stet_version"

// These are the fields of a `TelescopeV1`. That format is in people's files, so it can't change.
const older_fields: List<Text> = [
  "id", "name", "x", "y", "pier_height", "tube_length", "tube_width", "parking",
]

type Fields = Map<Text, json.RawJson>

// The parts of a layout that a file has to spell out in full. The latitude and the lowest useful
// altitude are left out on purpose: older files don't have them, and no check depends on them, so
// they may take their defaults. The ridge has no default, so it can't be missed.
data Measurements is Json { room: Fields, telescopes: List<Fields> }

// Decoding gives a default to a measurement that's missing or misspelled, and the checks would then
// be of some other observatory. So a file is refused unless it gives every field of the room and of
// each telescope. Saving the decoded layout again shows which fields those are.
pub fn parse(text: Str) -> Layout? {
  plan = try json.try_decode<Layout>(text)
  given = try json.try_decode<Measurements>(text)
  resaved = json.try_decode<Measurements>(json.encode(plan)) else panic("a layout has these parts")
  if not has_all(given.room, resaved.room) { return none }
  for index, scope in given.telescopes {
    if not is_whole_telescope(scope, resaved.telescopes[index]) { return none }
  }

  plan
}

fn is_whole_telescope(given: Fields, resaved: Fields) -> Bool {
  is_older = given.get(version_field) != resaved.get(version_field)
  if is_older { has_just_older_fields(given, resaved) } else { has_all(given, resaved) }
}

// An older telescope is read without the newer fields, so any that it gave would be lost.
fn has_just_older_fields(given: Fields, resaved: Fields) -> Bool {
  resaved.all((name, _) => given.has(name) == older_fields.has(name))
}

fn has_all(given: Fields, resaved: Fields) -> Bool { resaved.all((name, _) => given.has(name)) }
