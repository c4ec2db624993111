// A telescope as it was saved before there were mounts. Browsers and files still hold these.
import json { Json }
import ./solids { Point }
import ./telescope { Id, Name, Parking, PierHeight, Position, Telescope, TubeLength, TubeWidth }

pub table ParkingV1 | now: Parking {
  north_south       | :north
  east_west         | :east
  upright           | :upright
}

pub ParkingV1 is Json

pub data TelescopeV1 {
  id: Id,
  name: Name,
  x: Position,
  y: Position,
  pier_height: PierHeight = 140,
  tube_length: TubeLength = 120,
  tube_width: TubeWidth = 30,
  parking: ParkingV1 = :north_south,
}

pub TelescopeV1 is Json

pub fn TelescopeV1.upgraded(self) -> Telescope {
  Telescope {
    id: @id,
    name: @name,
    x: @x,
    y: @y,
    pier_height: @pier_height,
    tube_length: @tube_length,
    tube_width: @tube_width,
    parking: @parking.now,
  }
}

// The verdict, the headroom and the shares go by a telescope's pivot, its reach and its parked box.
// An older one has those that it had before there were mounts, and its pier is never too low.
pub proof fn an_older_telescope_keeps_its_shapes(saved: TelescopeV1) {
  spec scope = saved.upgraded()
  spec length = Int(saved.tube_length)
  spec width = Int(saved.tube_width)
  claim scope.id == saved.id and scope.name == saved.name and not scope.is_too_low()
  claim scope.pivot() == Point { x: saved.x, y: saved.y, z: saved.pier_height }

  spec reach = scope.reach()
  claim 4 * (reach - 1) * (reach - 1) < length * length + width * width <= 4 * reach * reach

  spec box = scope.parked()
  spec east = (max(30, if saved.parking == :east_west { length } else { width }) + 1) / 2
  spec north = (max(30, if saved.parking == :north_south { length } else { width }) + 1) / 2
  spec up = ((if saved.parking == :upright { length } else { width }) + 1) / 2
  claim box.low.x == saved.x - east and box.high.x == saved.x + east
  claim box.low.y == saved.y - north and box.high.y == saved.y + north
  claim box.low.z == min(0, saved.pier_height - up) and box.high.z == saved.pier_height + up
}
