import ../example
import ./building { Building }
import ./ridge { Height, Ridge }
import ./telescope { Telescope }

test "any layout that's saved opens as it was" (
  room: Building,
  skyline: Height,
  telescopes: List<Telescope>,
) {
  plan = Layout(room, Ridge.level(skyline), telescopes)
  expect parse(json.encode(plan)) == plan
}

// The first layouts had no latitude, and no check depends on it.
test "a file has to give everything but the latitude" {
  text = json.encode(example.high_valley())
  pieces = text.split_text(`":`).list().map(piece => Text(piece))
  for index in 0..pieces.size - 1 {
    var misspelled = copy pieces
    misspelled[index].add("s")
    expect (parse(misspelled.join(`":`)) is not none) == pieces[index].ends_with("latitude")
  }
}
