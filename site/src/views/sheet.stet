// The final sheet, to print and hand to the builders.
import browser
import extra/data_table { Column, column }
import ../observing
import ../planner
import ../rules/ridge
import ../schedule { Line }
import ../wording { meters }
import ./checks { Checks, Verdict }
import ./floor_plan { FloorDrawing }
import ./sky_chart { GrayNote, SkyChart }

const position_columns: List<Column> = [
  column("name", "Telescope"),
  column("east", "East"),
  column("north", "North"),
  column("pier", "Pier"),
  column("tube_length", "Tube"),
  column("parking", "Parks"),
  column("headroom", "Headroom"),
  column("check", "Check", cell_class: "wrap"),
]

const mount_columns: List<Column> = [
  column("name", "Telescope"),
  column("concrete", "Concrete"),
  column("mount_height", "Mount height"),
  column("mount", "Mount"),
  column("saddle", "Saddle"),
  column("counterweight", "Counterweight"),
  column("tube_side", "Tube parks on"),
]

const swept_columns: List<Column> = [
  column("name", "Telescope"),
  column("dew_shield", "Dew shield"),
  column("camera", "Camera"),
  column("swept_radius", "Swept radius"),
]

const share_columns: List<Column> = [
  column("name", "Telescope"),
  column("walls", "Walls"),
  column("roof", "Open roof"),
  column("neighbors", "Neighbors"),
  column("mountains", "Mountains"),
  column("hidden", "All hidden"),
  column("open", "Open sky"),
]

pub view Sheet() {
  live plan = planner.settled
  live surveyed = @plan.telescopes.map(scope => (scope, observing.survey(scope, @plan)))
  live lines = @surveyed.map(((scope, survey)) => Line(scope, @plan, survey))
  live which_sky = wording.which_sky(@plan.lowest_altitude) else "above level"

  <main class="sheet light">
    <header>
      <h2>"Pier layout"</h2>
      <Verdict/>
      <div class="row exports">
        <button
          disabled={@lines.is_empty()}
          on.click={Files.download(File([schedule.to_csv(@lines)], "piers.csv"))}
        >
          "Download CSV"
        </button>
        <button on.click={Window.print()}>"Print"</button>
      </div>
    </header>
    <div class="overview">
      <div inert><FloorDrawing roof_shift={F64(@plan.room.travel())} selected={none}/></div>
      <div class="stack"><Site/><Checks/></div>
    </div>
    <Figures title="Positions" lines={@lines} columns={position_columns}>
      "In meters, from the inside southwest corner to the middle of each pier. A pier's height is to the pivot, and Parks is where the tube's front points."
    </Figures>
    <Figures title="Concrete and mounts" lines={@lines} columns={mount_columns}>
      "In meters. The concrete's height is the pier's, less the mount's. A German mount's saddle and counterweight are measured from the pivot."
    </Figures>
    <Figures title="Swept spaces" lines={@lines} columns={swept_columns}>
      "In meters. The dew shield and the camera add to the tube's length. The radius is from the pivot to the farthest point of anything that moves."
    </Figures>
    <Figures title="Hidden shares" lines={@lines} columns={share_columns}>
      "In percent of the sky {@which_sky}. Each direction is counted once, for the nearest thing that blocks it."
    </Figures>
    <div class="charts">
      for (scope, survey) in @surveyed key scope.id {
        <figure>
          <SkyChart
            survey={survey}
            role="img"
            aria-label="The sky from {wording.label(scope, @plan)}"
          />
          <figcaption>"{scope.letter()} · {scope.name}"</figcaption>
        </figure>
      }
    </div>
    <p class="hint">
      "On the charts, walls are tan, the open roof is red, mountains are slate blue, and each neighbor has its own color."
    </p>
    <GrayNote/>
  </main>
}

view Site() {
  (room, heights) = (planner.settled.room, planner.settled.skyline.heights)

  <p class="building">
    "The room is {meters(room.length)} by {meters(room.width)}, with walls {meters(room.wall_height)} high. "
    "The roof's peak is {meters(room.peak_rise)} above the walls, and its beam {meters(min(room.beam_rise, room.peak_rise))}. "
    "It rolls {meters(room.travel())} to the {room.rolls_to.name}."
  </p>
  <p class="hint ridge">
    "Ridge line: "
    {
      List
        .filled_by(ridge.point_count, point => "{ridge.point_names[point]}\u{a0}{heights[point]}°")
        .join(", ")
    }
  </p>
}

view Figures(title: Str, lines: List<Line>, columns: List<Column>, children: view()) {
  live figures = data_table.table(lines, line => line.letter, columns)

  <section>
    <h3>{title}</h3>
    <p class="hint">children()</p>
    <data_table.Table
      table={@figures}
      label={title}
      cards={false}
      empty="There are no telescopes yet."
    >
      view cell(line, field) {
        match field {
          "name" => <span class="who">
            <span class="token scope-{line.id}">{line.letter}</span>" {line.name}"
          </span>
          "tube_length" => <span>"{line.tube_length} × {line.tube_width}"</span>
          "hidden" => <strong>"{line.hidden}"</strong>
          "saddle" | "counterweight" | "tube_side" if line.saddle is none => <span>"–"</span>
          else => <span>"{@figures.cell_text(line, field)}"</span>
        }
      }
    </data_table.Table>
  </section>
}
