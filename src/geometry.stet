// Points in space and the distances between them.
//
// A point's coordinates are private, so the rest of the program can learn about a shape only
// through `distance`, which doesn't depend on how the shape is turned.

pub type Angstroms = Decimal(3)

// In billionths of an ångström. If coordinates were rounded as coarsely as distances are, turning a
// shape would change its distances. The range is far beyond any molecule.
type Coordinate = Int where -100_000 * angstrom <= it <= 100_000 * angstrom

const angstrom = 1_000_000_000
const thousandth = angstrom / 1000

pub type Point { x: Coordinate, y: Coordinate, z: Coordinate }

// Takes ångströms. Returns none if one is out of range or isn't a number.
pub fn Point.at(x: F64, y: F64, z: F64) -> Point? {
  Point { x: try coordinate(x), y: try coordinate(y), z: try coordinate(z) }
}

fn coordinate(angstroms: F64) -> Coordinate? {
  Coordinate.of(try (angstroms * F64(angstrom)).round().to_int())
}

fn squared_distance(a: Point, b: Point) -> i128 {
  (dx, dy, dz) = (a.x - b.x, a.y - b.y, a.z - b.z)
  dx * dx + dy * dy + dz * dz
}

// Rounds to the nearest thousandth.
pub fn distance(a: Point, b: Point) -> Angstroms {
  claim is_nearest_root(result.units, square(a.x - b.x) + square(a.y - b.y) + square(a.z - b.z))

  doubled = Int(4 * squared_distance(a, b) / (thousandth * thousandth)).isqrt()
  Angstroms.units((doubled + 1) / 2)
}

spec fn square(n: Int) -> Int { n * n }

// `root` is in thousandths.
spec fn is_nearest_root(root: Int, n: Int) -> Bool {
  root >= 0
    and 4 * n < square(2 * root + 1) * square(thousandth)
    and (root == 0 or square(2 * root - 1) * square(thousandth) <= 4 * n)
}

// Returns those of `asked` that are within `reach` of any of `others`, and then the rest, in no set
// order. It halves the others until their box is out of reach, so that two crowds don't cost a
// distance for each pair.
pub fn split_by_reach(
  asked: [Int],
  others: [Int],
  reach: Angstroms,
  position: fn(Int) -> Point,
) -> (List<Int>, List<Int>) {
  if asked.is_empty() or others.is_empty() { return ([], copy asked) }
  bounds = Bounds.around(others, position)
  var near = List<Int>(), far = List<Int>(), doubtful = List<Int>()
  for at in asked {
    point = position(at)
    if distance(point, position(others[0])) <= reach {
      near.push(at)
    } else if distance(point, bounds.nearest_to(point)) > reach {
      far.push(at)
    } else {
      doubtful.push(at)
    }
  }

  if doubtful.is_empty() { return (near, far) }

  // The others aren't all at one point, or there'd be no doubt, so each half has fewer.
  lower = others.filter(at => bounds.is_in_lower_half(position(at)))
  upper = others.filter(at => not bounds.is_in_lower_half(position(at)))
  (near_lower, rest) = split_by_reach(doubtful, lower, reach, position)
  (near_upper, near_neither) = split_by_reach(rest, upper, reach, position)
  (near + near_lower + near_upper, far + near_neither)
}

// A box, by two opposite corners.
data Bounds { low: Point, high: Point }

fn Bounds.around(members: [Int], position: fn(Int) -> Point) -> Bounds {
  var low = position(members[0]), high = position(members[0])
  for at in members {
    Point { x, y, z } = position(at)
    low = Point { x: min(low.x, x), y: min(low.y, y), z: min(low.z, z) }
    high = Point { x: max(high.x, x), y: max(high.y, y), z: max(high.z, z) }
  }

  Bounds { low, high }
}

fn Bounds.nearest_to(self, point: Point) -> Point {
  Point {
    x: point.x.clamp(@low.x, @high.x),
    y: point.y.clamp(@low.y, @high.y),
    z: point.z.clamp(@low.z, @high.z),
  }
}

// Cuts the box across its longest side.
fn Bounds.is_in_lower_half(self, point: Point) -> Bool {
  (width, height, depth) = (@high.x - @low.x, @high.y - @low.y, @high.z - @low.z)
  if width >= max(height, depth) { return point.x <= @low.x + width / 2 }
  if height >= depth { point.y <= @low.y + height / 2 } else { point.z <= @low.z + depth / 2 }
}

pub spec data Vector { x: Int, y: Int, z: Int }

// Takes the three axes to these vectors, adds `shift`, and then divides by `divisor`.
pub spec data Motion { x_axis: Vector, y_axis: Vector, z_axis: Vector, shift: Vector, divisor: Int }

spec fn dot(a: Vector, b: Vector) -> Int { a.x * b.x + a.y * b.y + a.z * b.z }

// The axes keep their lengths, and stay at right angles.
pub spec fn is_rotation(m: Motion) -> Bool {
  m.divisor > 0
    and dot(m.x_axis, m.x_axis) == square(m.divisor)
    and dot(m.y_axis, m.y_axis) == square(m.divisor)
    and dot(m.z_axis, m.z_axis) == square(m.divisor)
    and dot(m.x_axis, m.y_axis) == 0
    and dot(m.x_axis, m.z_axis) == 0
    and dot(m.y_axis, m.z_axis) == 0
}

spec fn turned(m: Motion, x: Int, y: Int, z: Int) -> Vector {
  Vector {
    x: x * m.x_axis.x + y * m.y_axis.x + z * m.z_axis.x,
    y: x * m.x_axis.y + y * m.y_axis.y + z * m.z_axis.y,
    z: x * m.x_axis.z + y * m.y_axis.z + z * m.z_axis.z,
  }
}

pub spec fn moves(m: Motion, from: Point, to: Point) -> Bool {
  image = turned(m, from.x, from.y, from.z)
  to.x * m.divisor == image.x + m.shift.x
    and to.y * m.divisor == image.y + m.shift.y
    and to.z * m.divisor == image.z + m.shift.z
}

pub proof fn rotation_keeps_distance(m: Motion, a: Point, b: Point, new_a: Point, new_b: Point) {
  require is_rotation(m), moves(m, a, new_a), moves(m, b, new_b)
  claim distance(new_a, new_b) == distance(a, b)

  between = turned(m, a.x - b.x, a.y - b.y, a.z - b.z)
  prove dot(between, between) == square(m.divisor) * squared_distance(a, b)
  prove dot(between, between) == square(m.divisor) * squared_distance(new_a, new_b)
  prove squared_distance(new_a, new_b) == squared_distance(a, b)
}
