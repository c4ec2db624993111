// Reads a layout from a file, which may have been edited by hand.
import json { Json }
import ./layout { Layout }
import ./old_telescope { TelescopeV1 }

const version_field = "stet_version"

type Fields = Map<Text, json.RawJson>
data Outline is Json { room: Fields, telescopes: List<Fields> }

// Decoding gives a default to a measurement that's missing or misspelled, and the checks would then
// be of some other observatory. So a file has to have every measurement that saving it would write.
pub fn parse(text: Str) -> Layout? {
  plan = try json.try_decode<Layout>(text)
  given = try json.try_decode<Outline>(text)
  needed = json.try_decode<Outline>(json.encode(plan)) else panic("a layout has an outline")
  if not has_all(given.room, needed.room) { return none }
  for index, scope in given.telescopes {
    if not is_whole(scope, needed.telescopes[index]) { return none }
  }

  plan
}

// An older telescope is read without the newer entries, so it mustn't give any of them.
fn is_whole(given: Fields, needed: Fields) -> Bool {
  if given.get(version_field) == needed.get(version_field) { return has_all(given, needed) }
  sample = json.encode(TelescopeV1 { id: 0, name: "Any", x: 0, y: 0 })
  older = json.try_decode<Fields>(sample) else panic("a telescope has fields")
  needed.all((name, _) => given.has(name) == older.has(name))
}

fn has_all(given: Fields, needed: Fields) -> Bool { needed.all((name, _) => given.has(name)) }
