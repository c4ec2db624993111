// The final sheet's figures for one telescope, and the same as a spreadsheet.
import csv
import fields
import ./rules/layout { Layout }
import ./rules/roof
import ./rules/sky { Percent, Survey }
import ./rules/telescope { Id, Telescope }
import ./wording { Meters }

pub data Line {
  id: Id,
  letter: Text,
  name: Text,
  east: Meters,
  north: Meters,
  pier: Meters,
  tube_length: Meters,
  tube_width: Meters,
  parking: Text,
  headroom: Meters,
  check: Text,
  walls: Percent,
  roof: Percent,
  neighbors: Percent,
  mountains: Percent,
  hidden: Percent,
  open: Percent,
}

pub Line is fields.Fields

pub fn Line.new(scope: Telescope, plan: Layout, survey: Survey) -> Line {
  Line {
    id: scope.id,
    letter: scope.letter(),
    name: scope.name,
    east: Meters.units(scope.x),
    north: Meters.units(scope.y),
    pier: Meters.units(scope.pier_height),
    tube_length: Meters.units(scope.tube_length),
    tube_width: Meters.units(scope.tube_width),
    parking: scope.parking.label,
    headroom: Meters.units(roof.headroom(plan.room, scope)),
    check: outcome(plan.swings_freely(scope), plan.roof_clears(scope)),
    walls: survey.share(:walls),
    roof: survey.share(:roof),
    neighbors: survey.share(:neighbors),
    mountains: survey.share(:mountains),
    hidden: survey.hidden(),
    open: survey.share(:open),
  }
}

table outcome(swings_freely: Bool, roof_clears: Bool) -> Str {
  true  | true  => "Passes"
  false | true  => "Collides"
  true  | false => "Stops the roof"
  false | false => "Collides, and stops the roof"
}

fn Line.cells(self) -> List<(Text, Text)> {
  [
    ("Pier", @letter),
    ("Telescope", @name),
    ("East (m)", "{@east}"),
    ("North (m)", "{@north}"),
    ("Pier height (m)", "{@pier}"),
    ("Tube length (m)", "{@tube_length}"),
    ("Tube width (m)", "{@tube_width}"),
    ("Parks", @parking),
    ("Headroom (m)", "{@headroom}"),
    ("Check", @check),
    ("Walls (%)", "{@walls}"),
    ("Open roof (%)", "{@roof}"),
    ("Neighbors (%)", "{@neighbors}"),
    ("Mountains (%)", "{@mountains}"),
    ("Hidden (%)", "{@hidden}"),
    ("Open sky (%)", "{@open}"),
  ]
}

pub fn to_csv(lines: [Line]) -> Text {
  var writer = csv.Writer.for_people(',')
  for index, line in lines {
    if index == 0 {
      writer.write_row(line.cells().map(((heading, _)) => heading))
    }

    writer.write_row(line.cells().map(((_, figure)) => figure))
  }

  writer.take_text()
}
