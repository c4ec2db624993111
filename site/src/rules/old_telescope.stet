// A telescope as it was saved before there were mounts. Browsers and files still hold these.
import json { Json }
import ./telescope { Id, Name, Parking, PierHeight, Position, Telescope, TubeLength, TubeWidth }

pub table ParkingV1 | now: Parking {
  north_south       | :north
  east_west         | :east
  upright           | :upright
}

pub ParkingV1 is Json

pub data TelescopeV1 {
  id: Id,
  name: Name,
  x: Position,
  y: Position,
  pier_height: PierHeight = 140,
  tube_length: TubeLength = 120,
  tube_width: TubeWidth = 30,
  parking: ParkingV1 = :north_south,
}

pub TelescopeV1 is Json

pub fn TelescopeV1.upgraded(self) -> Telescope {
  Telescope {
    id: @id,
    name: @name,
    x: @x,
    y: @y,
    pier_height: @pier_height,
    tube_length: @tube_length,
    tube_width: @tube_width,
    parking: @parking.now,
  }
}
