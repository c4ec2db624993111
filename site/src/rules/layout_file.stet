// Reads a layout from a file, which may have been edited by hand.
import json { Json }
import ./layout { Layout }

type Fields = Map<Text, json.RawJson>
data Outline is Json { room: Fields, telescopes: List<Fields> }

// Decoding gives a default to a measurement that's missing or misspelled, and the checks would then
// be of some other observatory. So a file has to have every measurement that saving it would write.
pub fn parse(text: Str) -> Layout? {
  plan = try json.try_decode<Layout>(text)
  given = try json.try_decode<Outline>(text)
  needed = json.try_decode<Outline>(json.encode(plan)) else panic("a layout has an outline")
  if not has_all(given.room, needed.room) { return none }
  for index, scope in given.telescopes {
    if not has_all(scope, needed.telescopes[index]) { return none }
  }

  plan
}

fn has_all(given: Fields, needed: Fields) -> Bool { needed.all((name, _) => given.has(name)) }
