// Everything that the staff have entered, and whether it passes.
import json { Json }
import ./building { Building }
import ./collisions { Hazard }
import ./ridge { Degrees, Ridge }
import ./roof
import ./solids { Place }
import ./telescope { Id, Telescope, pier_half_width }

pub const pole_latitude = 90
pub type Latitude = Degrees where -pole_latitude <= it <= pole_latitude

// This is the latitude of the observatory at Hanle, in Ladakh.
const usual_latitude: Latitude = 32.8

// Shares count only the sky above the lowest useful altitude, which is in whole degrees.
pub const lowest_altitude_limit = 60
pub type LowestAltitude = Int where 0 <= it <= lowest_altitude_limit

pub type Layout {
  pub readonly room: Building,
  pub readonly telescopes: List<Telescope>,
  pub skyline: Ridge,
  pub latitude: Latitude = usual_latitude,
  pub lowest_altitude: LowestAltitude = 0,
}
  // The checks tell a telescope from its neighbors by id, so two that shared one could overlap
  // unseen.
  // allow(slow-guard): There are only eight ids, so a longer list is refused at its ninth item.
  claim every later in 0..@telescopes.size {
    every earlier in 0..later { @telescopes[earlier].id != @telescopes[later].id }
  }
  claim every scope in @telescopes { stands_in(scope, @room) }

pub Layout is Json { is_saved = true }

pub fn Layout.new(room: Building, skyline: Ridge, telescopes: [Telescope] = []) -> Layout {
  var layout = Layout { room, skyline, telescopes: [] }
  for scope in telescopes { layout.put(scope) }
  layout
}

fn stands_in(scope: Telescope, room: Building) -> Bool {
  pier_half_width <= scope.x <= room.length - pier_half_width
    and pier_half_width <= scope.y <= room.width - pier_half_width
}

// The telescope, with its pier as near to this place as the walls allow.
pub fn placed_at(scope: Telescope, x: Int, y: Int, room: Building) -> Telescope {
  claim result == Telescope { ..scope, x: result.x, y: result.y }
  claim result.x == max(15, min(x, room.length - 15))
    and result.y == max(15, min(y, room.width - 15))

  Telescope {
    ..scope,
    x: x.clamp(pier_half_width, room.length - pier_half_width),
    y: y.clamp(pier_half_width, room.width - pier_half_width),
  }
}

pub fn Layout.find(self, id: Id) -> Telescope? { @telescopes.first_where(scope => scope.id == id) }

// Adds a telescope, or replaces the one that has its id.
pub fn Layout.put(edit self, scope: Telescope) {
  claim @telescopes.has(placed_at(scope, scope.x, scope.y, @room))
  claim every other: Telescope {
    other.id == scope.id or @telescopes.has(other) == (old @telescopes).has(other)
  }

  claim @room == old @room and @skyline == old @skyline and @latitude == old @latitude
  claim @lowest_altitude == old @lowest_altitude

  placed = placed_at(scope, scope.x, scope.y, @room)
  if @telescopes.find_where(other => other.id == scope.id) is some(index) {
    @telescopes[index] = placed
  } else {
    @telescopes.push(placed)
  }
}

pub fn Layout.remove(edit self, id: Id) {
  claim every scope: Telescope {
    @telescopes.has(scope) == (scope.id != id and (old @telescopes).has(scope))
  }

  claim @room == old @room and @skyline == old @skyline and @latitude == old @latitude
  claim @lowest_altitude == old @lowest_altitude

  index = @telescopes.find_where(scope => scope.id == id) else return
  _ = @telescopes.remove(index)
}

// A wall that moves in pushes piers ahead of it.
pub fn Layout.rebuild(edit self, room: Building) {
  claim @telescopes.size == (old @telescopes).size
  claim every index, scope in old @telescopes {
    @telescopes[index] == placed_at(scope, scope.x, scope.y, room)
  }

  claim @room == room and @skyline == old @skyline and @latitude == old @latitude
  claim @lowest_altitude == old @lowest_altitude

  @telescopes = @telescopes.map(scope => placed_at(scope, scope.x, scope.y, room))
  @room = room
}

// Whether there's any place that's both in a hazard and in a telescope's swept space.
pub spec fn Layout.can_strike(self, scope: Telescope, hazard: Hazard) -> Bool {
  swept = scope.swept_space()
  match hazard {
    :tube(id) => id != scope.id and any other in @telescopes {
      other.id == id
        and any place: Place { swept.covers(place) and other.swept_space().covers(place) }
    }
    :pier(id) => id != scope.id and any other in @telescopes {
      other.id == id and any place: Place { swept.covers(place) and other.pier().covers(place) }
    }
    :wall(_) | :floor => collisions.reaches(swept, hazard, @room)
  }
}

pub fn Layout.within_reach(self, scope: Telescope) -> List<Hazard> {
  claim every hazard: Hazard { result.has(hazard) == @can_strike(scope, hazard) }

  collisions.within_reach(scope, @telescopes, @room)
}

pub fn Layout.swings_clear(self, scope: Telescope) -> Bool {
  claim result == every hazard: Hazard { not @can_strike(scope, hazard) }

  hazards = @within_reach(scope)

  // If there are any, the first is one that it can strike.
  prove hazards.is_empty() or (hazards.has(hazards[0]) and @can_strike(scope, hazards[0]))
  hazards.is_empty()
}

// Whether a telescope's pier meets that of the neighbor with this id.
pub spec fn Layout.piers_meet(self, scope: Telescope, id: Id) -> Bool {
  id != scope.id
    and any other in @telescopes { other.id == id and scope.pier().meets(other.pier()) }
}

// A pier's corners stick out of a short tube's swept space, so piers need a check of their own.
pub fn Layout.piers_against(self, scope: Telescope) -> List<Id> {
  claim every id: Id { result.has(id) == @piers_meet(scope, id) }

  @telescopes
    .filter(other => other.id != scope.id and scope.pier().meets(other.pier()))
    .map(other => other.id)
}

// Whether the tube can strike something, or the pier meets another.
pub fn Layout.collides(self, scope: Telescope) -> Bool {
  claim result
    == ((any hazard: Hazard { @can_strike(scope, hazard) })
      or any id: Id { @piers_meet(scope, id) })

  not (@swings_clear(scope) and @piers_against(scope).is_empty())
}

// Whether the roof meets the box round a parked telescope, anywhere between open and shut.
pub spec fn Layout.is_in_roofs_way(self, scope: Telescope) -> Bool {
  any shift in 0..=@room.travel() { roof.touches(@room, shift, scope) }
}

pub fn Layout.roof_clears(self, scope: Telescope) -> Bool {
  claim if @telescopes.has(scope) { result == not @is_in_roofs_way(scope) }

  headroom = roof.headroom(@room, scope)
  proof if @telescopes.has(scope) and headroom <= 0 { roof.no_headroom_is_a_strike(@room, scope) }

  headroom > 0
}

pub fn Layout.least_headroom(self) -> Int? {
  claim (result is none) == @telescopes.is_empty()
  claim if result is some(least) {
    (any scope in @telescopes { roof.headroom(@room, scope) == least })
      and every scope in @telescopes { roof.headroom(@room, scope) >= least }
  }

  @telescopes.map(scope => roof.headroom(@room, scope)).min()
}

// This is what passing means. It speaks only of shapes, and of none of the checks.
pub spec fn Layout.is_safe(self) -> Bool {
  every scope in @telescopes {
    not @is_in_roofs_way(scope)
      and scope.mount_height <= scope.pier_height
      and (every hazard: Hazard { not @can_strike(scope, hazard) })
      and every id: Id { not @piers_meet(scope, id) }
  }
}

pub fn Layout.passes(self) -> Bool {
  claim result == @is_safe()

  @telescopes.all(scope => not @has_problem(scope))
}

pub fn Layout.has_problem(self, scope: Telescope) -> Bool {
  @collides(scope) or not @roof_clears(scope) or scope.is_too_low()
}

// The first telescope that the closing roof strikes, if there is one.
pub fn Layout.first_struck(self) -> Telescope? {
  claim (result is none) == every scope in @telescopes { @roof_clears(scope) }
  claim if result is some(struck) {
    @telescopes.has(struck) and not @roof_clears(struck) and every scope in @telescopes {
      @roof_clears(scope) or roof.strikes_at(@room, scope) <= roof.strikes_at(@room, struck)
    }
  }

  @telescopes
    .filter(scope => not @roof_clears(scope))
    .max_by(scope => roof.strikes_at(@room, scope))
}

// How far the closing roof still is from being shut when it stops.
pub fn Layout.roof_stops_at(self) -> Int {
  claim 0 <= result <= @room.travel()

  // It stops against the telescope that's said to be struck, or else it shuts.
  claim if @first_struck() is some(scope) {
    roof.touches(@room, result, scope)
  } else {
    result == 0
  }

  // It has touched nothing on its way there.
  claim every scope in @telescopes {
    every shift in result + 1..=@room.travel() { not roof.touches(@room, shift, scope) }
  }

  prove every scope in @telescopes {
    every shift in 0..=@room.travel() {
      if roof.touches(@room, shift, scope) {
        not @roof_clears(scope) and shift <= roof.strikes_at(@room, scope)
      }
    }
  } by {
    // The roof comes from the open side, so it gets to the strike before any other touch.
    roof.a_touch_is_no_sooner_than_the_strike(@room, scope, shift)
  }

  struck = @first_struck() else return 0
  proof roof.no_headroom_is_a_strike(@room, struck)
  roof.strikes_at(@room, struck)
}

// In a layout that passes, the roof meets no parked telescope anywhere along its travel.
pub proof fn a_passing_roof_strikes_nothing(
  layout: Layout,
  scope: Telescope,
  shift: Int,
  place: Place,
) {
  require layout.passes() and layout.telescopes.has(scope) and scope.covers_when_parked(place)
  require shift >= 0
  claim not roof.covers(layout.room, shift, place)

  if roof.covers(layout.room, shift, place) {
    roof.rounding_is_safe(layout.room, scope, shift, place)
  }
}

// In any layout, the closing roof has met no pier and no parked tube before it stops, even between
// one centimeter and the next.
pub proof fn the_roof_rolls_through_nothing(
  layout: Layout,
  scope: Telescope,
  shift: Int,
  place: Place,
) {
  require layout.telescopes.has(scope) and scope.covers_when_parked(place)
  require layout.roof_stops_at() * place.parts < shift <= layout.room.travel() * place.parts
  claim not roof.covers(layout.room, shift, place)

  if roof.covers(layout.room, shift, place) {
    roof.rounding_is_safe(layout.room, scope, shift, place)
    mul_monotonic(roof.strikes_at(layout.room, scope), layout.roof_stops_at(), place.parts)
  }
}

// If two telescopes can swing through the same place, they're flagged and the layout doesn't pass.
pub proof fn overlaps_are_flagged(layout: Layout, first: Size, second: Size, place: Place) {
  require first < layout.telescopes.size and second < layout.telescopes.size and first != second
  require layout.telescopes[first].swept_space().covers(place)
  require layout.telescopes[second].swept_space().covers(place)
  claim layout.within_reach(layout.telescopes[first]).has(:tube(layout.telescopes[second].id))
  claim not layout.passes()
}

// Nobody is asked to pour less than no concrete.
pub proof fn passing_piers_can_be_poured(layout: Layout, scope: Telescope) {
  require layout.passes() and layout.telescopes.has(scope)
  claim scope.concrete() >= 0
}

// A layout that passes can be built: no place is in two of its piers.
pub proof fn passing_piers_are_apart(
  layout: Layout,
  first: Telescope,
  second: Telescope,
  place: Place,
) {
  require layout.passes() and layout.telescopes.has(first) and layout.telescopes.has(second)
  claim first == second or not (first.pier().covers(place) and second.pier().covers(place))
}
