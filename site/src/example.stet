// The layout that a first visit starts with. It's an invented site in a high valley.
import ./rules/building { Building }
import ./rules/layout { Layout }
import ./rules/ridge { Ridge }
import ./rules/telescope { Telescope }

pub fn high_valley() -> Layout {
  skyline = Ridge { heights: [21, 27, 18, 11, 7, 10, 16, 9, 5, 8, 13, 9, 15, 24, 17, 25] }
  Layout(Building {}, skyline, [
    Telescope { id: 0, name: "Ibex", x: 420, y: 170, pier_height: 165 },
    Telescope {
      id: 1,
      name: "Snow Leopard",
      x: 230,
      y: 330,
      pier_height: 180,
      tube_length: 200,
      tube_width: 50,
      parking: :east,
    },
    Telescope {
      id: 2,
      name: "Kiang",
      x: 560,
      y: 380,
      pier_height: 170,
      tube_length: 150,
      tube_width: 36,
      parking: :east,
    },
    Telescope {
      id: 3,
      name: "Pika",
      x: 660,
      y: 140,
      pier_height: 150,
      tube_length: 90,
      tube_width: 18,
    },
  ])
}

expect high_valley().passes()

// Whether putting `next` in the place of `present` would lose anything that someone has entered.
pub fn would_lose_work(present: Layout, next: Layout) -> Bool {
  present != next and present != high_valley()
}
