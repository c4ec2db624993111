// The list of telescopes, and the measurements of the selected one.
import icons { Icon }
import unicode
import widgets/toasts
import ../observing
import ../planner
import ../planner/selection
import ../rules/telescope { Mount, Name, Parking, Telescope, TubeSide, pier_half_width }
import ../wording
import ./meters_field { MetersField }

pub view Roster() {
  live is_full = planner.current.telescopes.size == telescope.most_telescopes

  <section class="panel">
    <header>
      <h2>"Telescopes"</h2>
      <button
        class="small"
        aria-label="Add a telescope"
        disabled={@is_full}
        on.click={planner.add_telescope()}
      >
        <Icon name={icons.plus}/>"Add"
      </button>
    </header>
    <div class="roster">
      for scope in planner.settled.telescopes { <Entry scope={scope}/> }
    </div>
    if selection.current is not none
        and wording.which_sky(observing.lowest_altitude) is some(words) {
      <p class="hint which-sky">"Shares are of the sky {words}."</p>
    }
    if @is_full {
      <p class="hint">"A layout holds up to {telescope.most_telescopes} telescopes."</p>
    }
    if selection.current is some(scope) {
      <Measurements key={scope.id} scope={scope}/>
    } else {
      <p class="hint">"The floor is empty."</p>
    }
  </section>
}

// Only the selected telescope is surveyed at each move of a drag. The others catch up when it ends.
view Entry(scope: Telescope) {
  live is_selected = selection.current?.id == scope.id
  live hidden = if @is_selected {
    observing.selected_survey.hidden()
  } else {
    observing.survey(scope, planner.settled).hidden()
  }

  <button
    class="plain entry scope-{scope.id}"
    aria-pressed={@is_selected}
    on.click={selection.select(scope.id)}
  >
    <span class="token">{scope.letter()}</span>
    <span class="name">{scope.name}</span>
    if planner.settled.has_problem(scope) {
      <span class="flag" role="img" aria-label="Has a problem">
        <Icon name={icons.triangle_alert}/>
      </span>
    }
    <small>"{@hidden}% hidden"</small>
  </button>
}

fn rename(scope: Telescope, typed: Str) {
  if Name.of(unicode.trim(typed)) is some(name) {
    planner.apply(:telescope(Telescope { ..scope, name }))
  } else {
    toasts.show("A name needs 1 to {telescope.longest_name} characters.", kind: :warning)
  }
}

view Measurements(scope: Telescope) {
  room = planner.current.room

  <div class="fields measurements">
    <label class="whole-row">
      "Name"
      <input value={Text(scope.name)} on.change={rename(scope, value)}/>
    </label>
    <MetersField
      label="From west wall"
      length={scope.x}
      least={pier_half_width}
      most={room.length - pier_half_width}
      on.enter={planner.apply(:telescope(Telescope { ..scope, x: value }))}
    />
    <MetersField
      label="From south wall"
      length={scope.y}
      least={pier_half_width}
      most={room.width - pier_half_width}
      on.enter={planner.apply(:telescope(Telescope { ..scope, y: value }))}
    />
    <MetersField
      label="Tube length"
      length={scope.tube_length}
      least={telescope.shortest_tube}
      most={telescope.longest_tube}
      on.enter={planner.apply(:telescope(Telescope { ..scope, tube_length: value }))}
    />
    <MetersField
      label="Tube width"
      length={scope.tube_width}
      least={telescope.thinnest_tube}
      most={telescope.thickest_tube}
      on.enter={planner.apply(:telescope(Telescope { ..scope, tube_width: value }))}
    />
    <MetersField
      label="Dew shield"
      length={scope.dew_shield}
      least={0}
      most={telescope.longest_extension}
      on.enter={planner.apply(:telescope(Telescope { ..scope, dew_shield: value }))}
    />
    <MetersField
      label="Camera"
      length={scope.camera}
      least={0}
      most={telescope.longest_extension}
      on.enter={planner.apply(:telescope(Telescope { ..scope, camera: value }))}
    />
    <MetersField
      label="Pier height"
      length={scope.pier_height}
      least={telescope.lowest_pier}
      most={telescope.highest_pier}
      on.enter={planner.apply(:telescope(Telescope { ..scope, pier_height: value }))}
    />
    <label>
      "Parks"
      <select
        value={scope.parking}
        on.change={planner.apply(:telescope(Telescope { ..scope, parking: value }))}
      >
        for parking in Parking.all {
          if scope.mount.can_park(parking) { <option value={parking.name}>{parking.label}</option> }
        }
      </select>
    </label>
    <label>
      "Mount"
      <select value={scope.mount} on.change={planner.apply(:telescope(scope.put_on(value)))}>
        for mount in Mount.all { <option value={mount.name}>{mount.label}</option> }
      </select>
    </label>
    <MetersField
      label="Mount height"
      length={scope.mount_height}
      least={0}
      most={telescope.tallest_mount}
      on.enter={planner.apply(:telescope(Telescope { ..scope, mount_height: value }))}
    />
    if scope.mount == :german { <GermanMeasurements scope={scope}/> }
  </div>
  <p class="hint worked-out">
    <span>"Swept radius "<strong>{wording.meters(scope.reach())}</strong></span>
    <span>"Concrete "<strong>{wording.meters(scope.concrete())}</strong></span>
  </p>
  <button class="small ghost remove" on.click={planner.apply(:removal(scope.id))}>
    <Icon name={icons.trash_2}/><span>"Remove {wording.label(scope, planner.current)}"</span>
  </button>
}

view GermanMeasurements(scope: Telescope) {
  <MetersField
    label="Saddle"
    length={scope.saddle}
    least={telescope.shortest_saddle}
    most={telescope.longest_saddle}
    on.enter={planner.apply(:telescope(Telescope { ..scope, saddle: value }))}
  />
  <MetersField
    label="Counterweight"
    length={scope.counterweight}
    least={telescope.shortest_counterweight}
    most={telescope.longest_counterweight}
    on.enter={planner.apply(:telescope(Telescope { ..scope, counterweight: value }))}
  />
  <label>
    "Tube parks on"
    <select
      value={scope.tube_side}
      on.change={planner.apply(:telescope(Telescope { ..scope, tube_side: value }))}
    >
      for side in TubeSide.all { <option value={side.name}>{side.label}</option> }
    </select>
  </label>
  <p class="hint whole-row">
    "From the pivot, Saddle is to the tube's near side, and Counterweight to its shaft's far end."
  </p>
}
