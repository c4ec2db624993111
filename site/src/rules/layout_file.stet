// Reads a layout from a file, which may have been edited by hand.
import json
import ./layout { Layout }

pub fn parse(text: Str) -> Layout? { json.try_decode<Layout>(text) }
