// Projects the building onto a flat picture. There's no perspective, so a ball is drawn as a
// circle.
import vectors { Vec2, vec2, vec3 }
import ../rules/building { Building }
import ../rules/coordinates { on_rails }
import ../rules/rays { Direction, Vector }
import ./prisms { Prism }

pub const width = 640.0
pub const height = 320.0

const degrees_down = 24.0
const moonlight: Vector = vec3(-0.48, -0.36, 0.8)

pub type Camera {
  target: Vector,
  forward: Vector,
  right: Vector,
  up: Vector,
  pub readonly scale: F64,
}

// `heading` is the azimuth that the camera faces. It leans toward the open roof, to show some of
// it.
pub fn Camera.new(room: Building, heading: F64) -> Camera {
  diagonal = F64(room.length).hypot(F64(room.width))
  peak = F64(room.wall_height + room.peak_rise)
  Camera {
    target: on_rails(room, F64(room.run()) * 0.72, F64(room.span()) / 2.0, peak * 0.6),
    forward: Direction(heading, -degrees_down).toward,
    right: Direction(heading + 90.0, 0.0).toward,
    up: Direction(heading, 90.0 - degrees_down).toward,
    scale: min(0.62 * width / diagonal, 0.86 * height / (0.4 * diagonal + peak)),
  }
}

pub fn Camera.project(self, point: Vector) -> Vec2<F64> {
  offset = (point - @target) * @scale
  vec2(width / 2.0 + offset.dot(@right), height / 2.0 - offset.dot(@up)).map(it => it.round_to(1))
}

// This is larger for what's further away, and above zero for a direction that leads away.
pub fn Camera.depth(self, point: Vector) -> F64 { point.xy().dot(@forward.xy()) }

// Whether a direction leads away from the camera, which looks down a little.
pub fn Camera.looks_along(self, direction: Vector) -> Bool { direction.dot(@forward) > 0.0 }

pub fn Camera.line(self, points: [Vector]) -> Text {
  "M" + points.map(point => @project(point)).map(spot => "{spot.x} {spot.y}").join("L")
}

// `brightness` is a percentage.
pub data Face { path: Text, brightness: Int }

// A prism is convex, so the faces that are turned to the camera can be drawn in any order.
pub fn Camera.visible_faces(self, prism: Prism) -> List<Face> {
  middle = prism.middle()
  prism.faces().filter_map(corners => {
    normal = try (corners[1] - corners[0]).cross(corners[2] - corners[1]).normalize()
    outward = if normal.dot(corners[0] - middle) > 0.0 { normal } else { -normal }
    if outward.dot(@forward) >= 0.0 { return none }
    Face {
      path: @line(corners) + "Z",
      brightness: (64.0 + 36.0 * outward.dot(moonlight)).to_int_clamped(0, 100),
    }
  })
}

test "facing north, east is to the right, and both north and up are higher in the picture" {
  camera = Camera(Building {}, 0.0)
  origin = camera.project(vec3(0.0, 0.0, 0.0))
  expect camera.project(vec3(100.0, 0.0, 0.0)).x > origin.x
  expect camera.project(vec3(0.0, 100.0, 0.0)).y < origin.y
  expect camera.project(vec3(0.0, 0.0, 100.0)).y < origin.y
}

test "from the southwest, a box shows its top, its south side and its west side" {
  box = prisms.box(vec3(0.0, 0.0, 0.0), vec3(100.0, 100.0, 100.0))
  expect Camera(Building {}, 45.0).visible_faces(box).map(face => face.brightness) == [92, 76, 81]
}
