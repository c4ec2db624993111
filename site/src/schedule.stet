// The final sheet's figures for one telescope, and the same as a spreadsheet.
import csv
import fields
import ./rules/collisions { Hazard }
import ./rules/layout { LowestAltitude, Layout }
import ./rules/roof
import ./rules/sky { Percent, Survey }
import ./rules/telescope { Id, Telescope }
import ./wording { Meters }

pub data Line {
  id: Id,
  letter: Text,
  name: Text,
  east: Meters,
  north: Meters,
  pier: Meters,
  tube_length: Meters,
  tube_width: Meters,
  parking: Text,
  headroom: Meters,
  check: Text,
  walls: Percent,
  roof: Percent,
  neighbors: Percent,
  mountains: Percent,
  hidden: Percent,
  open: Percent,
  dew_shield: Meters,
  camera: Meters,
  mount: Text,
  mount_height: Meters,
  // A fork has none of these three.
  saddle: Meters?,
  counterweight: Meters?,
  tube_side: Text?,
  swept_radius: Meters,
  concrete: Meters,
  lowest_altitude: LowestAltitude,
}

pub Line is fields.Fields

pub fn Line.new(scope: Telescope, plan: Layout, survey: Survey) -> Line {
  spec collides = (any hazard: Hazard { plan.can_strike(scope, hazard) })
    or any id: Id { plan.piers_meet(scope, id) }
  spec stops_roof = plan.is_in_roofs_way(scope)
  spec found = (collides, stops_roof, scope.pier_height < scope.mount_height)
  claim if plan.telescopes.has(scope) {
    (result.check == "Passes") == (found == (false, false, false))
      and (result.check == "Collides") == (found == (true, false, false))
      and (result.check == "Stops the roof") == (found == (false, true, false))
      and (result.check == "Collides, and stops the roof") == (found == (true, true, false))
      and (result.check == "Pier too low") == (found == (false, false, true))
      and (result.check == "Collides, and pier too low") == (found == (true, false, true))
      and (result.check == "Stops the roof, and pier too low") == (found == (false, true, true))
      and (result.check == "Collides, stops the roof, and pier too low")
        == (found == (true, true, true))
  }

  // The builders are given the measurements that were checked.
  claim result.east.units == scope.x and result.north.units == scope.y
  claim result.name == scope.name and result.parking == scope.parking.label
  claim result.headroom.units == roof.headroom(plan.room, scope)
  claim result.pier.units == scope.pier_height
  claim result.tube_length.units == scope.tube_length
    and result.tube_width.units == scope.tube_width
  claim result.dew_shield.units == scope.dew_shield and result.camera.units == scope.camera
  claim result.mount == scope.mount.label and result.mount_height.units == scope.mount_height
  claim result.swept_radius.units == scope.swept_space().radius
  claim result.concrete.units == scope.pier_height - scope.mount_height
  claim if scope.mount == :german {
    (result.saddle is some(saddle) and saddle.units == scope.saddle)
      and (result.counterweight is some(weight) and weight.units == scope.counterweight)
      and (result.tube_side is some(side) and side == scope.tube_side.label)
  } else {
    result.saddle is none and result.counterweight is none and result.tube_side is none
  }

  claim if plan.telescopes.has(scope) { (result.headroom <= 0) == stops_roof }

  // Each share is under its own heading.
  claim result.walls == survey.share(:walls) and result.roof == survey.share(:roof)
  claim result.neighbors == survey.share(:neighbors)
    and result.mountains == survey.share(:mountains)
  claim result.lowest_altitude == plan.lowest_altitude

  // No direction is lost or counted twice on its way to the sheet.
  claim result.walls + result.roof + result.neighbors + result.mountains == result.hidden
  claim result.hidden + result.open == 100

  german = if scope.mount == :german { scope } else { none }
  Line {
    id: scope.id,
    letter: scope.letter(),
    name: scope.name,
    east: Meters.units(scope.x),
    north: Meters.units(scope.y),
    pier: Meters.units(scope.pier_height),
    tube_length: Meters.units(scope.tube_length),
    tube_width: Meters.units(scope.tube_width),
    parking: scope.parking.label,
    headroom: Meters.units(roof.headroom(plan.room, scope)),
    check: outcome(plan.collides(scope), plan.roof_clears(scope), scope.is_too_low()),
    walls: survey.share(:walls),
    roof: survey.share(:roof),
    neighbors: survey.share(:neighbors),
    mountains: survey.share(:mountains),
    hidden: survey.hidden(),
    open: survey.share(:open),
    dew_shield: Meters.units(scope.dew_shield),
    camera: Meters.units(scope.camera),
    mount: scope.mount.label,
    mount_height: Meters.units(scope.mount_height),
    saddle: german.map(it => Meters.units(it.saddle)),
    counterweight: german.map(it => Meters.units(it.counterweight)),
    tube_side: german.map(it => Text(it.tube_side.label)),
    swept_radius: Meters.units(scope.reach()),
    concrete: Meters.units(scope.concrete()),
    lowest_altitude: plan.lowest_altitude,
  }
}

table outcome(collides: Bool, roof_clears: Bool, is_too_low: Bool) -> Str {
  false | true  | false => "Passes"
  true  | true  | false => "Collides"
  false | false | false => "Stops the roof"
  true  | false | false => "Collides, and stops the roof"
  false | true  | true  => "Pier too low"
  true  | true  | true  => "Collides, and pier too low"
  false | false | true  => "Stops the roof, and pier too low"
  true  | false | true  => "Collides, stops the roof, and pier too low"
}

fn Line.cells(self) -> List<(Text, Text)> {
  [
    ("Pier", @letter),
    ("Telescope", @name),
    ("East (m)", "{@east}"),
    ("North (m)", "{@north}"),
    ("Pier height (m)", "{@pier}"),
    ("Tube length (m)", "{@tube_length}"),
    ("Tube width (m)", "{@tube_width}"),
    ("Parks", @parking),
    ("Headroom (m)", "{@headroom}"),
    ("Check", @check),
    ("Walls (%)", "{@walls}"),
    ("Open roof (%)", "{@roof}"),
    ("Neighbors (%)", "{@neighbors}"),
    ("Mountains (%)", "{@mountains}"),
    ("Hidden (%)", "{@hidden}"),
    ("Open sky (%)", "{@open}"),
    ("Dew shield (m)", "{@dew_shield}"),
    ("Camera (m)", "{@camera}"),
    ("Mount", @mount),
    ("Mount height (m)", "{@mount_height}"),
    ("Saddle (m)", @saddle.map(it => "{it}") else ""),
    ("Counterweight (m)", @counterweight.map(it => "{it}") else ""),
    ("Tube parks on", @tube_side else ""),
    ("Swept radius (m)", "{@swept_radius}"),
    ("Concrete (m)", "{@concrete}"),
    ("Lowest useful altitude (°)", "{@lowest_altitude}"),
  ]
}

pub fn to_csv(lines: [Line]) -> Text {
  var writer = csv.Writer.for_people(',')
  for index, line in lines {
    if index == 0 {
      writer.write_row(line.cells().map(((heading, _)) => heading))
    }

    writer.write_row(line.cells().map(((_, figure)) => figure))
  }

  // Without this byte-order mark, Excel garbles whatever isn't ASCII.
  "\u{feff}{writer.take_text()}"
}
