// Solids in space, and how they look on the page. They're seen from the front, the right and above,
// with no perspective, as in a workshop manual. The axes are those of a part's Block.
import ../../../share/parts { Block }

pub data Point { x: F64, y: F64 }  // on the page, where y runs down
pub data Vector { x: F64, y: F64, z: F64 }
pub data Solid { low: Vector, high: Vector }

pub fn Point.distance_to(self, other: Point) -> F64 {
  (dx, dy) = (@x - other.x, @y - other.y)
  (dx * dx + dy * dy).sqrt()
}

pub fn Vector.minus(self, other: Vector) -> Vector {
  Vector { x: @x - other.x, y: @y - other.y, z: @z - other.z }
}

// Where a step along x and a step along z go on the page. A step along y goes straight up.
pub const x_step = Point { x: 0.84, y: 0.25 }
pub const z_step = Point { x: -0.54, y: 0.38 }
pub const y_scale = 0.89

pub fn project(v: Vector) -> Point {
  Point { x: v.x * x_step.x + v.z * z_step.x, y: v.x * x_step.y + v.z * z_step.y - v.y * y_scale }
}

// The place in the plane z = 0 that's drawn at this point.
fn behind(point: Point) -> Vector {
  x = point.x / x_step.x
  Vector { x, y: (x * x_step.y - point.y) / y_scale, z: 0.0 }
}

// Moving this way comes straight toward the eye, and so stays at one point on the page.
const toward_eye = Vector { ..behind(Point { x: -z_step.x, y: -z_step.y }), z: 1.0 }

pub fn Solid.of(block: Block, shift: Vector) -> Solid {
  low = Vector { x: F64(block.x) + shift.x, y: F64(block.y) + shift.y, z: F64(block.z) + shift.z }
  high = Vector {
    x: low.x + F64(block.width),
    y: low.y + F64(block.height),
    z: low.z + F64(block.depth),
  }

  Solid { low, high }
}

// The place that's these fractions of the way through the solid.
pub fn Solid.at(self, x: F64, y: F64, z: F64) -> Vector {
  size = @high.minus(@low)
  Vector { x: @low.x + x * size.x, y: @low.y + y * size.y, z: @low.z + z * size.z }
}

// How far toward the eye the line of sight through `from` leaves the solid, or none if it misses.
fn Solid.exit_from(self, from: Vector) -> F64? {
  (low, high) = (@low.minus(from), @high.minus(from))
  entry = max(low.x / toward_eye.x, max(low.y / toward_eye.y, low.z))
  exit = min(high.x / toward_eye.x, min(high.y / toward_eye.y, high.z))
  if entry < exit { exit } else { none }
}

pub fn Solid.covers(self, point: Point) -> Bool { @exit_from(behind(point)) is not none }

pub fn Solid.hides(self, place: Vector) -> Bool { (@exit_from(place) else 0.0) > 0.0 }

// Whether it hides any of another solid. The steps from a place in that one to a place in this one
// make a solid too, and that's so if one of those steps goes toward the eye.
pub fn Solid.is_in_front_of(self, other: Solid) -> Bool {
  steps = Solid { low: @low.minus(other.high), high: @high.minus(other.low) }
  steps.hides(Vector { x: 0.0, y: 0.0, z: 0.0 })
}

// The three sides that can be seen.
pub type Side = front | top | right

// A panel's broad side is the one across its thickness.
pub fn Solid.broad_side(self) -> Side {
  size = @high.minus(@low)
  if size.z <= min(size.x, size.y) { :front } else if size.y <= size.x { :top } else { :right }
}

pub fn Solid.on_side(self, side: Side, u: F64, v: F64) -> Vector {
  match side {
    :front => @at(u, v, 1.0)
    :top => @at(u, 1.0, v)
    :right => @at(1.0, u, v)
  }
}

pub fn Solid.corners(self, side: Side) -> List<Point> {
  [(0.0, 0.0), (1.0, 0.0), (1.0, 1.0), (0.0, 1.0)].map(((u, v)) => project(@on_side(side, u, v)))
}
