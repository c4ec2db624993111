// One room that's square to the compass, under a pitched roof that rolls off along its peak.
import json { Json }

pub const shortest_wall = 200
pub const longest_wall = 3000
pub const lowest_wall = 50
pub const highest_wall = 500
pub const highest_rise = 400
pub const longest_overrun = 1000

pub type WallLength = Int where shortest_wall <= it <= longest_wall
pub type WallHeight = Int where lowest_wall <= it <= highest_wall
pub type Rise = Int where 0 <= it <= highest_rise
pub type Overrun = Int where 0 <= it <= longest_overrun

pub type Side = north | east | south | west
pub Side is Json

// Lengths are in centimeters, and both rises are measured from the top of the walls.
pub data Building {
  // This is from west to east, and the width is from south to north.
  length: WallLength = 800,
  width: WallLength = 540,
  wall_height: WallHeight = 200,
  peak_rise: Rise = 110,
  // The beam is the lower edge of the gable that crosses the room as the roof rolls.
  beam_rise: Rise = 40,
  rolls_to: Side = :east,
  // The rails carry the open roof this far clear of the wall.
  overrun: Overrun = 50,
}

pub Building is Json

pub fn Side.is_east_or_west(self) -> Bool { self is :east | :west }

// The roof's size from eave to eave.
pub fn Building.span(self) -> WallLength {
  claim result == if @rolls_to is :north | :south { @length } else { @width }

  if @rolls_to.is_east_or_west() { @width } else { @length }
}

// The roof's size from gable to gable.
pub fn Building.run(self) -> WallLength {
  claim result == if @rolls_to is :north | :south { @width } else { @length }

  if @rolls_to.is_east_or_west() { @length } else { @width }
}

// How far the roof rolls between shut and open.
pub fn Building.travel(self) -> Int {
  claim result == @overrun + if @rolls_to is :north | :south { @width } else { @length }

  @run() + @overrun
}
