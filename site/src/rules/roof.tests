// The slopes rise 1 cm in every 2, and the beam is 240 cm up.
const room = Building { length: 800, width: 400, wall_height: 200, peak_rise: 100, beam_rise: 40 }

// Parked, this is 120 cm from south to north, 30 cm from west to east, and 165 cm tall.
const ibex = Telescope { id: 0, name: "Ibex", x: 300, y: 200, pier_height: 150 }

test "under the peak, it's the beam that sets the headroom" {
  expect headroom(room, ibex) == 75
  expect tallest_pier(room, ibex) == 224
  expect tallest_pier(room, ibex, spare: 5) == 220
}

test "a telescope that fits under the shut roof is still struck by the gable on its way" {
  expect headroom(room, Telescope { ..ibex, pier_height: 235 }) == -10
}

test "near either eave, the slope over the end of the tube sets the headroom" {
  expect headroom(room, Telescope { ..ibex, y: 100 }) == 55
  expect headroom(room, Telescope { ..ibex, y: 320 }) == 45
  expect headroom(room, Telescope { ..ibex, y: 100, parking: :east }) == 75
}

test "the slopes turn with the way that the roof rolls" {
  by_west_wall = Telescope { ..ibex, x: 95 }
  expect headroom(room, by_west_wall) == 75
  expect headroom(Building { ..room, rolls_to: :north }, by_west_wall) == 55
}

test "a tube can be too long to park upright on any pier" {
  expect tallest_pier(room, Telescope { ..ibex, tube_length: 400, parking: :upright }) is none
}

test "the gable arrives at the side that faces the open roof" {
  expect arrives_at(room, ibex) == 315
  expect arrives_at(Building { ..room, rolls_to: :west }, ibex) == 515
  expect arrives_at(Building { ..room, rolls_to: :north }, Telescope { ..ibex, y: 100 }) == 160
  expect arrives_at(Building { ..room, rolls_to: :south }, Telescope { ..ibex, y: 100 }) == 360
}

test "over the wall that the roof rolls to, the back gable sets the headroom" {
  lengthwise = Telescope { ..ibex, pier_height: 200, parking: :east }
  expect headroom(room, Telescope { ..lengthwise, x: 739 }) == 25
  expect headroom(room, Telescope { ..lengthwise, x: 740 }) == -15
  expect headroom(room, Telescope { ..lengthwise, x: 30 }) == 25
  expect headroom(room, Telescope { ..lengthwise, x: 770, pier_height: 184 }) == 1
}

test "the back gable strikes only what the front one has passed over" {
  overhanging = Telescope { ..ibex, x: 770, parking: :east }
  expect strikes_at(room, Telescope { ..overhanging, pier_height: 224 }) == 30
  expect strikes_at(room, Telescope { ..overhanging, pier_height: 225 }) == 830
}

// The open roof's back gable is 400 cm from the west wall, and the tube ends at 485.
test "a tube that parks through the open roof's back gable stops it at once" {
  hut = Building { ..room, length: 200, overrun: 0 }
  long = Telescope {
    ..ibex,
    x: 185,
    pier_height: 200,
    tube_length: 400,
    dew_shield: 100,
    parking: :east,
  }

  expect strikes_at(hut, long) == hut.travel()
}
