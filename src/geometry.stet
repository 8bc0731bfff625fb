// Points in space and the distances between them.
//
// A point's coordinates are private, so the rest of the program can learn about a shape only
// through `distance`, which doesn't depend on how the shape is turned.

pub type Angstroms = Decimal(3)

// In billionths of an ångström. If coordinates were rounded as coarsely as distances are, turning a
// shape would change its distances. The range is far beyond any molecule.
type Coordinate = Int where -100_000 * angstrom <= it <= 100_000 * angstrom

const angstrom = 1_000_000_000
const thousandth = angstrom / 1000

pub type Point { x: Coordinate, y: Coordinate, z: Coordinate }

// Takes ångströms. Returns none if one is out of range or isn't a number.
pub fn Point.at(x: F64, y: F64, z: F64) -> Point? {
  Point { x: try coordinate(x), y: try coordinate(y), z: try coordinate(z) }
}

fn coordinate(angstroms: F64) -> Coordinate? {
  Coordinate.of(try (angstroms * F64(angstrom)).round().to_int())
}

fn squared_distance(a: Point, b: Point) -> i128 {
  (dx, dy, dz) = (a.x - b.x, a.y - b.y, a.z - b.z)
  dx * dx + dy * dy + dz * dz
}

// Rounds to the nearest thousandth.
pub fn distance(a: Point, b: Point) -> Angstroms {
  claim is_nearest_root(result.units, square(a.x - b.x) + square(a.y - b.y) + square(a.z - b.z))

  doubled = Int(4 * squared_distance(a, b) / (thousandth * thousandth)).isqrt()
  Angstroms.units((doubled + 1) / 2)
}

spec fn square(n: Int) -> Int { n * n }

// `root` is in thousandths.
spec fn is_nearest_root(root: Int, n: Int) -> Bool {
  root >= 0
    and 4 * n < square(2 * root + 1) * square(thousandth)
    and (root == 0 or square(2 * root - 1) * square(thousandth) <= 4 * n)
}

pub spec data Vector { x: Int, y: Int, z: Int }

// Takes the three axes to these vectors, adds `shift`, and then divides by `divisor`.
pub spec data Motion { x_axis: Vector, y_axis: Vector, z_axis: Vector, shift: Vector, divisor: Int }

spec fn dot(a: Vector, b: Vector) -> Int { a.x * b.x + a.y * b.y + a.z * b.z }

// The axes keep their lengths, and stay at right angles.
pub spec fn is_rotation(m: Motion) -> Bool {
  m.divisor > 0
    and dot(m.x_axis, m.x_axis) == square(m.divisor)
    and dot(m.y_axis, m.y_axis) == square(m.divisor)
    and dot(m.z_axis, m.z_axis) == square(m.divisor)
    and dot(m.x_axis, m.y_axis) == 0
    and dot(m.x_axis, m.z_axis) == 0
    and dot(m.y_axis, m.z_axis) == 0
}

spec fn turned(m: Motion, x: Int, y: Int, z: Int) -> Vector {
  Vector {
    x: x * m.x_axis.x + y * m.y_axis.x + z * m.z_axis.x,
    y: x * m.x_axis.y + y * m.y_axis.y + z * m.z_axis.y,
    z: x * m.x_axis.z + y * m.y_axis.z + z * m.z_axis.z,
  }
}

pub spec fn moves(m: Motion, from: Point, to: Point) -> Bool {
  image = turned(m, from.x, from.y, from.z)
  to.x * m.divisor == image.x + m.shift.x
    and to.y * m.divisor == image.y + m.shift.y
    and to.z * m.divisor == image.z + m.shift.z
}

pub proof fn rotation_keeps_distance(m: Motion, a: Point, b: Point, new_a: Point, new_b: Point) {
  require is_rotation(m), moves(m, a, new_a), moves(m, b, new_b)
  claim distance(new_a, new_b) == distance(a, b)

  between = turned(m, a.x - b.x, a.y - b.y, a.z - b.z)
  prove dot(between, between) == square(m.divisor) * squared_distance(a, b)
  prove dot(between, between) == square(m.divisor) * squared_distance(new_a, new_b)
  prove squared_distance(new_a, new_b) == squared_distance(a, b)
}
