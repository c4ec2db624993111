// Whether the rolling roof clears a parked telescope. A `shift` is how far the roof has rolled from
// being shut, in centimeters.
import ./building { Building }
import ./solids { Block, Centimeters, Point }
import ./telescope { PierHeight, Telescope, highest_pier }

const gable_thickness = 10

// This says what the roof is, for the claims below: two slopes, and a gable that comes down to its
// beam. Whatever is above a slope counts too, and so does the last fraction of a centimeter below.
pub spec fn holds(room: Building, shift: Int, point: Point) -> Bool {
  (along, across) = match room.rolls_to {
    :north => (point.y, point.x)
    :east => (point.x, point.y)
    :south => (room.width - point.y, point.x)
    :west => (room.length - point.x, point.y)
  }

  from_eave = max(0, min(across, room.span() - across))
  above_walls = point.z - room.wall_height
  is_in_slope = above_walls >= 2 * room.peak_rise * from_eave / room.span()
  is_in_gable = above_walls >= room.beam_rise and along <= shift + gable_thickness
  shift <= along <= shift + room.run() and (is_in_slope or is_in_gable)
}

// The least room that's left above the parked telescope, wherever the roof is. The roof clears the
// telescope if this is above zero.
pub fn headroom(room: Building, scope: Telescope) -> Int {
  parked = scope.parked()
  (first_edge, last_edge) = edges_across(room, parked)
  from_eave = max(0, min(first_edge, room.span() - last_edge))
  room.wall_height + min(room.beam_rise, slope_rise(room, from_eave)) - parked.high.z
}

// Where a box starts and ends, measured across the roof from the south or the west wall.
pub fn edges_across(room: Building, block: Block) -> (Centimeters, Centimeters) {
  if room.rolls_to.is_east_or_west() {
    (block.low.y, block.high.y)
  } else {
    (block.low.x, block.high.x)
  }
}

fn slope_rise(room: Building, from_eave: Centimeters) -> Int {
  2 * room.peak_rise * from_eave / room.span()
}

// The shift at which the closing roof's gable gets to a parked telescope.
pub fn arrives_at(room: Building, scope: Telescope) -> Int {
  parked = scope.parked()
  min(room.travel(), match room.rolls_to {
    :north => parked.high.y
    :east => parked.high.x
    :south => room.width - parked.low.y
    :west => room.length - parked.low.x
  })
}

// The tallest pier that leaves `spare` centimeters of headroom, or none if no pier is low enough.
pub fn tallest_pier(room: Building, scope: Telescope, spare: u8 = 1) -> PierHeight? {
  claim every pier_height: PierHeight {
    (headroom(room, Telescope { ..scope, pier_height }) >= spare)
      == (result is some(tallest) and pier_height <= tallest)
  }

  PierHeight.of(min(scope.pier_height + headroom(room, scope) - spare, highest_pier))
}

// With any headroom, no part of the roof ever meets the pier or the parked tube.
pub proof fn headroom_is_safe(room: Building, scope: Telescope, shift: Int, point: Point) {
  require headroom(room, scope) > 0 and scope.holds_when_parked(point)
  claim not holds(room, shift, point)
}

// With no headroom, the roof does meet the parked telescope's box, somewhere along its travel.
pub proof fn no_headroom_is_a_strike(room: Building, scope: Telescope) {
  require headroom(room, scope) <= 0 and scope.x <= room.length and scope.y <= room.width
  claim any shift in 0..=room.travel() {
    any point: Point { scope.parked().holds(point) and holds(room, shift, point) }
  }

  // As the gable arrives, it strikes one end or the other of the box's top edge.
  Block { low, high } = scope.parked()
  arrival = arrives_at(room, scope)
  (left, right) = match room.rolls_to {
    :north => (Point { ..high, x: low.x, y: arrival }, Point { ..high, y: arrival })
    :east => (Point { ..high, x: arrival, y: low.y }, Point { ..high, x: arrival })
    :south => (
      Point { ..high, x: low.x, y: room.width - arrival },
      Point { ..high, y: room.width - arrival },
    )
    :west => (
      Point { ..high, x: room.length - arrival, y: low.y },
      Point { ..high, x: room.length - arrival },
    )
  }

  prove holds(room, arrival, left) or holds(room, arrival, right)
}
