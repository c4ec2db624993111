const ibex = Telescope { id: 0, name: "Ibex", x: 200, y: 270 }
const yak = Telescope { id: 3, name: "Yak", x: 600, y: 270 }

fn layout_of(telescopes: [Telescope]) -> Layout { Layout(Building {}, Ridge.level(0), telescopes) }

test "a layout passes only if nothing collides and the roof clears" {
  expect layout_of([ibex, yak]).passes()
  expect not layout_of([ibex, Telescope { ..yak, x: 300 }]).passes()
  expect layout_of([ibex, Telescope { ..yak, pier_height: 224 }]).passes()
  expect not layout_of([ibex, Telescope { ..yak, pier_height: 225 }]).passes()
}

test "the closing roof strikes the tall telescope that's nearest to it" {
  var layout = layout_of([ibex, yak].map(scope => Telescope { ..scope, pier_height: 230 }))
  expect layout.first_struck()?.id == yak.id
  layout.rebuild(Building { rolls_to: :west })
  expect layout.first_struck()?.id == ibex.id
}

test "the closing roof gets to the end of a long tube before a pier that's nearer" {
  short = Telescope { ..yak, x: 450, y: 150, pier_height: 230 }
  long = Telescope { ..ibex, x: 400, y: 380, pier_height: 230, tube_length: 200, parking: :east }

  layout = if each(true, false) { layout_of([short, long]) } else { layout_of([long, short]) }
  expect layout.first_struck() == long and layout.roof_stops_at() == 500
}

test "the closing roof passes over a low telescope, and shuts if there's no other" {
  expect layout_of([Telescope { ..ibex, pier_height: 230 }, yak]).roof_stops_at() == 215
  expect layout_of([ibex, yak]).roof_stops_at() == 0 and layout_of([]).roof_stops_at() == 0
}

test "a smaller room moves only the piers that it has to" {
  var layout = layout_of([ibex, yak])
  layout.rebuild(Building { length: 500 })
  expect layout.telescopes == [ibex, Telescope { ..yak, x: 485 }]
}

test "a telescope is replaced and removed by its id" {
  var layout = layout_of([ibex, yak, Telescope { ..ibex, y: 100 }])
  layout.remove(yak.id)
  layout.remove(yak.id)
  expect layout.telescopes == [Telescope { ..ibex, y: 100 }]
}

test "a file can't bring in a repeated id, or a pier that's outdoors" {
  text = json.encode(layout_of([ibex, yak]))
  expect json.try_decode<Layout>(text) == layout_of([ibex, yak])
  expect json.try_decode<Layout>(text.replace(`"id":3`, `"id":0`)) is none
  expect json.try_decode<Layout>(text.replace(`"x":600`, `"x":900`)) is none
}

test "a file can't bring in a measurement that's out of range" {
  text = json.encode(layout_of([ibex]))
  expect json.try_decode<Layout>(text.replace(`"tube_length":120`, `"tube_length":30`)) is not none
  expect json.try_decode<Layout>(text.replace(`"tube_length":120`, `"tube_length":29`)) is none
  expect json.try_decode<Layout>(text.replace(`"overrun":50`, `"overrun":-1`)) is none
}
