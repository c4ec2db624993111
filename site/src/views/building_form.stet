// The measurements of the room and its roof.
import ../planner
import ../rules/building { Building, Side, highest_rise, longest_wall, shortest_wall }
import ./meters_field { MetersField }

pub view BuildingForm() {
  room = planner.current.room

  <div class="fields">
    <MetersField
      label="West to east"
      length={room.length}
      least={shortest_wall}
      most={longest_wall}
      on.enter={planner.apply(:room(Building { ..room, length: value }))}
    />
    <MetersField
      label="South to north"
      length={room.width}
      least={shortest_wall}
      most={longest_wall}
      on.enter={planner.apply(:room(Building { ..room, width: value }))}
    />
    <MetersField
      label="Wall height"
      length={room.wall_height}
      least={building.lowest_wall}
      most={building.highest_wall}
      on.enter={planner.apply(:room(Building { ..room, wall_height: value }))}
    />
    <MetersField
      label="Peak above walls"
      length={room.peak_rise}
      least={0}
      most={highest_rise}
      on.enter={planner.apply(:room(Building { ..room, peak_rise: value }))}
    />
    <MetersField
      label="Beam above walls"
      length={room.beam_rise}
      least={0}
      most={highest_rise}
      on.enter={planner.apply(:room(Building { ..room, beam_rise: value }))}
    />
    <label>
      "Roof rolls to the"
      <select
        value={room.rolls_to}
        on.change={planner.apply(:room(Building { ..room, rolls_to: value }))}
      >
        for side in Side.all { <option value={side.name}>{side.name}</option> }
      </select>
    </label>
    <MetersField
      label="Gap to open roof"
      length={room.overrun}
      least={0}
      most={building.longest_overrun}
      on.enter={planner.apply(:room(Building { ..room, overrun: value }))}
    />
  </div>
  <p class="hint">
    "The beam is the lower edge of the gable that crosses the room as the roof rolls, so every parked telescope has to pass under it. Set it to 0 if the gable comes right down to the walls."
  </p>
}
