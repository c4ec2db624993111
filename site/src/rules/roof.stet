// Whether the rolling roof clears a parked telescope. A `shift` is how far the roof has rolled from
// being shut, in centimeters.
import ./building { Building }
import ./solids { Block, Centimeters, Place, Point }
import ./telescope { PierHeight, Telescope, highest_pier }

const gable_thickness = 10

// This says what the roof is, for the claims: two slopes, a front gable that comes down to its
// beam, and a back gable that comes down to the walls. Whatever is above a slope counts too. It
// rounds nothing and calls none of the code, and its shift is in the place's parts of a centimeter.
pub spec fn covers(room: Building, shift: Int, place: Place) -> Bool {
  parts = place.parts
  (along, across, run, span) = match room.rolls_to {
    :north => (place.y, place.x, room.width, room.length)
    :east => (place.x, place.y, room.length, room.width)
    :south => (room.width * parts - place.y, place.x, room.width, room.length)
    :west => (room.length * parts - place.x, place.y, room.length, room.width)
  }

  from_eave = max(0, min(across, span * parts - across))
  above_walls = place.z - room.wall_height * parts
  is_in_slope = above_walls * span >= 2 * room.peak_rise * from_eave
  is_in_front = above_walls >= room.beam_rise * parts and along <= shift + gable_thickness * parts
  is_in_back = above_walls >= 0 and along == shift + run * parts
  shift <= along <= shift + run * parts and (is_in_slope or is_in_front or is_in_back)
}

// This is the roof that a telescope is judged by. Its slopes are rounded down to the centimeter.
pub spec fn holds(room: Building, shift: Int, point: Point) -> Bool {
  (along, across) = match room.rolls_to {
    :north => (point.y, point.x)
    :east => (point.x, point.y)
    :south => (room.width - point.y, point.x)
    :west => (room.length - point.x, point.y)
  }

  from_eave = max(0, min(across, room.span() - across))
  above_walls = point.z - room.wall_height
  is_in_slope = above_walls >= 2 * room.peak_rise * from_eave / room.span()
  is_in_front = above_walls >= room.beam_rise and along <= shift + gable_thickness
  is_in_back = above_walls >= 0 and along == shift + room.run()
  shift <= along <= shift + room.run() and (is_in_slope or is_in_front or is_in_back)
}

// Whether the roof meets the box round a parked telescope.
pub spec fn touches(room: Building, shift: Int, scope: Telescope) -> Bool {
  any point: Point { scope.parked().holds(point) and holds(room, shift, point) }
}

// The least room that's left above the parked telescope, wherever the roof is. The roof clears the
// telescope if this is above zero.
pub fn headroom(room: Building, scope: Telescope) -> Int {
  parked = scope.parked()

  // The back gable never enters the room, but it does meet whatever hangs over the end wall.
  if far_edge(room, parked) >= room.run() { return room.wall_height - parked.high.z }
  under_front_gable(room, parked)
}

fn under_front_gable(room: Building, parked: Block) -> Int {
  (first_edge, last_edge) = edges_across(room, parked)
  from_eave = max(0, min(first_edge, room.span() - last_edge))
  room.wall_height + min(room.beam_rise, slope_rise(room, from_eave)) - parked.high.z
}

// Where a box starts and ends, measured across the roof from the south or the west wall.
pub fn edges_across(room: Building, block: Block) -> (Centimeters, Centimeters) {
  if room.rolls_to.is_east_or_west() {
    (block.low.y, block.high.y)
  } else {
    (block.low.x, block.high.x)
  }
}

fn slope_rise(room: Building, from_eave: Centimeters) -> Int {
  2 * room.peak_rise * from_eave / room.span()
}

// Where a box ends, measured the way that the roof rolls, from the wall that it rolls away from.
fn far_edge(room: Building, block: Block) -> Int {
  match room.rolls_to {
    :north => block.high.y
    :east => block.high.x
    :south => room.width - block.low.y
    :west => room.length - block.low.x
  }
}

// The shift at which the closing roof's front gable gets to a parked telescope.
fn arrives_at(room: Building, scope: Telescope) -> Int {
  min(room.travel(), far_edge(room, scope.parked()))
}

// The shift at which the closing roof strikes a telescope that has no headroom.
pub fn strikes_at(room: Building, scope: Telescope) -> Int {
  if under_front_gable(room, scope.parked()) <= 0 {
    arrives_at(room, scope)
  } else {
    // A long tube in a short room can reach the back gable even while the roof is open.
    min(room.travel(), far_edge(room, scope.parked()) - room.run())
  }
}

// The tallest pier that leaves `spare` centimeters of headroom, or none if no pier is low enough.
pub fn tallest_pier(room: Building, scope: Telescope, spare: u8 = 1) -> PierHeight? {
  claim every pier_height: PierHeight {
    (headroom(room, Telescope { ..scope, pier_height }) >= spare)
      == (result is some(tallest) and pier_height <= tallest)
  }

  PierHeight.of(min(scope.pier_height + headroom(room, scope) - spare, highest_pier))
}

// The same, but none if that pier would be too low for its mount.
pub fn fitted_pier(room: Building, scope: Telescope, spare: u8) -> PierHeight? {
  claim every pier_height: PierHeight {
    (pier_height >= scope.mount_height
        and headroom(room, Telescope { ..scope, pier_height }) >= spare)
      == (result is some(fitted) and scope.mount_height <= pier_height <= fitted)
  }

  claim if result is some(fitted) { fitted >= scope.mount_height }

  pier_height = try tallest_pier(room, scope, spare: spare)
  if Telescope { ..scope, pier_height }.is_too_low() { none } else { pier_height }
}

// Headroom is measured straight up. It's exactly how far a pier would have to rise for the roof to
// meet its telescope, and says nothing of how near the roof comes from the side.
pub proof fn headroom_is_the_rise_to_a_strike(room: Building, scope: Telescope, raised: Telescope) {
  require scope.x <= room.length and scope.y <= room.width
  require raised == Telescope { ..scope, pier_height: raised.pier_height }
  claim (any shift in 0..=room.travel() { touches(room, shift, raised) })
    == (raised.pier_height - scope.pier_height >= headroom(room, scope))

  prove headroom(room, raised) == headroom(room, scope) - (raised.pier_height - scope.pier_height)

  if headroom(room, raised) <= 0 { no_headroom_is_a_strike(room, raised) }
}

// Rounding hides no strike, and makes none later.
pub proof fn rounding_is_safe(room: Building, scope: Telescope, shift: Int, place: Place) {
  require shift >= 0 and covers(room, shift, place) and scope.covers_when_parked(place)
  claim headroom(room, scope) <= 0
  claim if shift <= room.travel() * place.parts { shift <= strikes_at(room, scope) * place.parts }

  parked = scope.parked()
  if under_front_gable(room, parked) > 0 {
    only_the_back_gable_is_lower(room, parked, shift, place)
  }
}

proof fn only_the_back_gable_is_lower(room: Building, parked: Block, shift: Int, place: Place) {
  require under_front_gable(room, parked) > 0
    and parked.covers(place)
    and covers(room, shift, place)
  claim parked.high.z >= room.wall_height
  claim shift + room.run() * place.parts <= far_edge(room, parked) * place.parts

  (parts, span, top) = (place.parts, room.span(), parked.high.z - room.wall_height)
  (first_edge, last_edge) = edges_across(room, parked)
  least_from_eave = max(0, min(first_edge, span - last_edge))
  across = if room.rolls_to.is_east_or_west() { place.y } else { place.x }
  from_eave = max(0, min(across, span * parts - across))
  above_walls = place.z - room.wall_height * parts

  // The slope clears the box's top edge, and the place is no higher and no nearer to an eave.
  prove top * span < 2 * room.peak_rise * least_from_eave
  scaling_keeps_order(first_edge, span - last_edge, parts)
  prove least_from_eave * parts <= from_eave
  scaling_keeps_order(top * span, 2 * room.peak_rise * least_from_eave, parts)
  mul_monotonic(above_walls, top * parts, span)
  prove above_walls * span < 2 * room.peak_rise * from_eave

  // The beam clears it too, which leaves only the back gable.
  scaling_keeps_order(top, room.beam_rise, parts)
}

// The roof touches only a telescope that has no headroom, and not before the strike.
pub proof fn a_touch_is_no_sooner_than_the_strike(room: Building, scope: Telescope, shift: Size) {
  require touches(room, shift, scope)
  claim headroom(room, scope) <= 0
  claim if shift <= room.travel() { shift <= strikes_at(room, scope) }
}

// With no headroom, the roof does meet the parked telescope's box, where it's said to.
pub proof fn no_headroom_is_a_strike(room: Building, scope: Telescope) {
  require headroom(room, scope) <= 0 and scope.x <= room.length and scope.y <= room.width
  claim 0 <= strikes_at(room, scope) <= room.travel()
  claim touches(room, strikes_at(room, scope), scope)

  // As a gable arrives, it strikes one end or the other of the box's top edge.
  Block { low, high } = scope.parked()
  stop = strikes_at(room, scope)
  gable = if under_front_gable(room, scope.parked()) <= 0 { stop } else { stop + room.run() }
  (left, right) = match room.rolls_to {
    :north => (Point { ..high, x: low.x, y: gable }, Point { ..high, y: gable })
    :east => (Point { ..high, x: gable, y: low.y }, Point { ..high, x: gable })
    :south =>
      (Point { ..high, x: low.x, y: room.width - gable }, Point { ..high, y: room.width - gable })
    :west =>
      (Point { ..high, x: room.length - gable, y: low.y }, Point { ..high, x: room.length - gable })
  }

  prove holds(room, stop, left) or holds(room, stop, right)
}
