// The building and its telescopes, painted from back to front.
import vectors { vec3 }
import ../observing
import ../planner
import ../planner/selection
import ../rolling
import ../rules/building { Side }
import ../rules/coordinates { on_rails, vector_to }
import ../rules/telescope { Part, Telescope }
import ./camera { Camera }
import ./pose { Pose }
import ./prisms { Prism }

// An open line of sight is drawn this many centimeters long, which takes it out of any picture.
const longest_sight = 6000.0

live room = planner.current.room

pub view Scene(lens: Camera) {
  live middle = lens.depth(vec3(F64(@room.length), F64(@room.width), 0.0) * 0.5)
  live far_sides = Side.all.filter(side => lens.depth(prisms.wall(@room, side).middle()) > @middle)
  live is_roof_behind = rolling.shift >= F64(@room.run())
    and lens.depth(on_rails(@room, F64(@room.run()), F64(@room.span()) / 2.0, 0.0)) > @middle

  <Solid class="floor" lens={lens} prism={prisms.floor(@room)}/>
  <Rails lens={lens}/>
  for side in @far_sides {
    <Solid class="wall" lens={lens} prism={prisms.wall(@room, side)}/>
  }
  if @is_roof_behind { <Roof lens={lens}/> }
  for scope in planner.current.telescopes.sorted_by(it => -lens.depth(vector_to(it.pivot()))) {
    <Instrument lens={lens} scope={scope}/>
  }
  for side in Side.all {
    if not @far_sides.has(side) {
      <Solid class="wall near" lens={lens} prism={prisms.wall(@room, side)}/>
    }
  }
  if not @is_roof_behind { <Roof lens={lens}/> }
  if rolling.is_observing and selection.current is some(scope) {
    <LineOfSight lens={lens} scope={scope}/>
  }
}

view Solid(lens: Camera, prism: Prism, ...g) {
  <g ...>
    for index, face in lens.visible_faces(prism) key index {
      <path d={face.path} fill="color-mix(in srgb, currentColor {face.brightness}%, #0a0e1c)"/>
    }
  </g>
}

view Rails(lens: Camera) {
  (start, end, top) = (F64(@room.run()), F64(@room.travel() + @room.run()), F64(@room.wall_height))

  for index, across in [0.0, F64(@room.span())] key index {
    <path
      class="rail"
      d={lens.line([on_rails(@room, start, across, top), on_rails(@room, end, across, top)])}
    />
    for post in 1..=3 {
      along = start + (end - start) * F64(post) / 3.0
      <path
        class="rail"
        d={lens.line([on_rails(@room, along, across, 0.0), on_rails(@room, along, across, top)])}
      />
    }
  }
}

view Roof(lens: Camera) {
  for index, prism in prisms.roof(@room, rolling.shift) key index {
    <Solid class="roof" lens={lens} prism={prism}/>
  }
}

fn prism_of(part: Part, scope: Telescope, posed: Pose) -> Prism {
  match part {
    :pier => prisms.pier(scope)
    :tube => prisms.tube(scope, posed)
    :saddle => prisms.saddle(scope, posed)
    :counterweight => prisms.counterweight(scope, posed)
  }
}

fn back_to_front(lens: Camera, scope: Telescope, posed: Pose) -> List<Part> {
  if scope.mount == :fork { return [:pier, :tube] }
  if lens.looks_along(posed.shaft()) { return [:tube, :pier, :saddle, :counterweight] }
  [:pier, :counterweight, :saddle, :tube]
}

view Instrument(lens: Camera, scope: Telescope) {
  posed = rolling.pose_of(scope)
  pivot = lens.project(vector_to(scope.pivot()))
  radius = F64(scope.reach()) * lens.scale

  <g
    class="instrument scope-{scope.id}"
    class.selected={selection.current?.id == scope.id}
    class.parked={not rolling.is_observing}
    class.struck={rolling.struck?.id == scope.id}
    class.flagged={planner.current.collides(scope)}
    on.pointerdown={await selection.select_by_press(scope.id)}
  >
    for part in back_to_front(lens, scope, posed) {
      <Solid class={part.name} lens={lens} prism={prism_of(part, scope, posed)}/>
    }
    <circle class="swept" cx={pivot.x} cy={pivot.y} r={radius}/>
    <circle fill="url(#sheen)" cx={pivot.x} cy={pivot.y} r={radius}/>
    <text x={pivot.x} y={pivot.y - radius - 8.0}>{scope.letter()}</text>
  </g>
}

view LineOfSight(lens: Camera, scope: Telescope) {
  nearest = observing.obstacles.filter_map(obstacle => obstacle.shape.distance(observing.aim)).min()
  eye = vector_to(scope.pivot())
  end = eye + observing.aim.toward * min(nearest else longest_sight, longest_sight)

  <g class="sight" class.blocked={nearest is not none}>
    <path d={lens.line([eye, end])}/>
    <circle cx={lens.project(end).x} cy={lens.project(end).y} r="3"/>
  </g>
}
