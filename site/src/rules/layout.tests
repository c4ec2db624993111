const ibex = Telescope { id: 0, name: "Ibex", x: 200, y: 270 }
const yak = Telescope { id: 3, name: "Yak", x: 600, y: 270 }

fn layout_of(telescopes: [Telescope]) -> Layout { Layout(Building {}, Ridge.level(0), telescopes) }

test "a layout passes only if nothing collides and the roof clears" {
  expect layout_of([ibex, yak]).passes()
  expect not layout_of([ibex, Telescope { ..yak, x: 300 }]).passes()
  expect layout_of([ibex, Telescope { ..yak, pier_height: 224 }]).passes()
  expect not layout_of([ibex, Telescope { ..yak, pier_height: 225 }]).passes()
}

test "the closing roof strikes the tall telescope that's nearest to it" {
  var layout = layout_of([ibex, yak].map(scope => Telescope { ..scope, pier_height: 230 }))
  expect layout.first_struck()?.id == yak.id
  layout.rebuild(Building { rolls_to: :west })
  expect layout.first_struck()?.id == ibex.id
}

test "a smaller room moves only the piers that it has to" {
  var layout = layout_of([ibex, yak])
  layout.rebuild(Building { length: 500 })
  expect layout.telescopes == [ibex, Telescope { ..yak, x: 485 }]
}

test "a telescope is replaced and removed by its id" {
  var layout = layout_of([ibex, yak, Telescope { ..ibex, y: 100 }])
  layout.remove(yak.id)
  layout.remove(yak.id)
  expect layout.telescopes == [Telescope { ..ibex, y: 100 }]
}

test "a file can't bring in a repeated id, or a pier that's outdoors" {
  text = json.encode(layout_of([ibex, yak]))
  expect json.try_decode<Layout>(text) == layout_of([ibex, yak])
  expect json.try_decode<Layout>(text.replace(`"id":3`, `"id":0`)) is none
  expect json.try_decode<Layout>(text.replace(`"x":600`, `"x":900`)) is none
}
