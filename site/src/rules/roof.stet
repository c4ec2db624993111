// Whether the rolling roof clears a parked telescope. A `shift` is how far the roof has rolled from
// being shut, in centimeters.
import ./building { Building }
import ./solids { Block, Centimeters, Point }
import ./telescope { PierHeight, Telescope, highest_pier }

const gable_thickness = 10

// This says what the roof is, for the claims below: two slopes, a front gable that comes down to
// its beam, and a back gable that comes down to the walls. Whatever is above a slope counts too,
// and so does the last fraction of a centimeter below.
pub spec fn holds(room: Building, shift: Int, point: Point) -> Bool {
  (along, across) = match room.rolls_to {
    :north => (point.y, point.x)
    :east => (point.x, point.y)
    :south => (room.width - point.y, point.x)
    :west => (room.length - point.x, point.y)
  }

  from_eave = max(0, min(across, room.span() - across))
  above_walls = point.z - room.wall_height
  is_in_slope = above_walls >= 2 * room.peak_rise * from_eave / room.span()
  is_in_front = above_walls >= room.beam_rise and along <= shift + gable_thickness
  is_in_back = above_walls >= 0 and along == shift + room.run()
  shift <= along <= shift + room.run() and (is_in_slope or is_in_front or is_in_back)
}

// Whether the roof meets the box round a parked telescope.
pub spec fn touches(room: Building, shift: Int, scope: Telescope) -> Bool {
  any point: Point { scope.parked().holds(point) and holds(room, shift, point) }
}

// The least room that's left above the parked telescope, wherever the roof is. The roof clears the
// telescope if this is above zero.
pub fn headroom(room: Building, scope: Telescope) -> Int {
  parked = scope.parked()

  // The back gable never enters the room, but it does meet whatever hangs over the end wall.
  if far_edge(room, parked) >= room.run() { return room.wall_height - parked.high.z }
  under_front_gable(room, parked)
}

fn under_front_gable(room: Building, parked: Block) -> Int {
  (first_edge, last_edge) = edges_across(room, parked)
  from_eave = max(0, min(first_edge, room.span() - last_edge))
  room.wall_height + min(room.beam_rise, slope_rise(room, from_eave)) - parked.high.z
}

// Where a box starts and ends, measured across the roof from the south or the west wall.
pub fn edges_across(room: Building, block: Block) -> (Centimeters, Centimeters) {
  if room.rolls_to.is_east_or_west() {
    (block.low.y, block.high.y)
  } else {
    (block.low.x, block.high.x)
  }
}

fn slope_rise(room: Building, from_eave: Centimeters) -> Int {
  2 * room.peak_rise * from_eave / room.span()
}

// Where a box ends, measured the way that the roof rolls, from the wall that it rolls away from.
fn far_edge(room: Building, block: Block) -> Int {
  match room.rolls_to {
    :north => block.high.y
    :east => block.high.x
    :south => room.width - block.low.y
    :west => room.length - block.low.x
  }
}

// The shift at which the closing roof's front gable gets to a parked telescope.
fn arrives_at(room: Building, scope: Telescope) -> Int {
  min(room.travel(), far_edge(room, scope.parked()))
}

// The shift at which the closing roof strikes a telescope that has no headroom.
pub fn strikes_at(room: Building, scope: Telescope) -> Int {
  if under_front_gable(room, scope.parked()) <= 0 {
    arrives_at(room, scope)
  } else {
    far_edge(room, scope.parked()) - room.run()
  }
}

// The tallest pier that leaves `spare` centimeters of headroom, or none if no pier is low enough.
pub fn tallest_pier(room: Building, scope: Telescope, spare: u8 = 1) -> PierHeight? {
  claim every pier_height: PierHeight {
    (headroom(room, Telescope { ..scope, pier_height }) >= spare)
      == (result is some(tallest) and pier_height <= tallest)
  }

  PierHeight.of(min(scope.pier_height + headroom(room, scope) - spare, highest_pier))
}

// With any headroom, no part of the roof ever meets the pier or the parked tube.
pub proof fn headroom_is_safe(room: Building, scope: Telescope, shift: Size, point: Point) {
  require headroom(room, scope) > 0 and scope.holds_when_parked(point)
  claim not holds(room, shift, point)
}

// The roof touches only a telescope that has no headroom, and not before the strike.
pub proof fn a_touch_is_no_sooner_than_the_strike(room: Building, scope: Telescope, shift: Size) {
  require shift <= room.travel() and touches(room, shift, scope)
  claim headroom(room, scope) <= 0 and shift <= strikes_at(room, scope)
}

// With no headroom, the roof does meet the parked telescope's box, where it's said to.
pub proof fn no_headroom_is_a_strike(room: Building, scope: Telescope) {
  require headroom(room, scope) <= 0 and scope.x <= room.length and scope.y <= room.width
  claim 0 <= strikes_at(room, scope) <= room.travel()
  claim touches(room, strikes_at(room, scope), scope)

  // As a gable arrives, it strikes one end or the other of the box's top edge.
  Block { low, high } = scope.parked()
  stop = strikes_at(room, scope)
  gable = if under_front_gable(room, scope.parked()) <= 0 { stop } else { stop + room.run() }
  (left, right) = match room.rolls_to {
    :north => (Point { ..high, x: low.x, y: gable }, Point { ..high, y: gable })
    :east => (Point { ..high, x: gable, y: low.y }, Point { ..high, x: gable })
    :south =>
      (Point { ..high, x: low.x, y: room.width - gable }, Point { ..high, y: room.width - gable })
    :west =>
      (Point { ..high, x: room.length - gable, y: low.y }, Point { ..high, x: room.length - gable })
  }

  prove holds(room, stop, left) or holds(room, stop, right)
}
