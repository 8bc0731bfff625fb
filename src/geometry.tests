import random
import ./shapes

fn point(x: F64, y: F64, z: F64) -> Point { Point.at(x, y, z) else panic("it's in range") }

test "a distance is rounded to the nearest thousandth" {
  origin = point(0.0, 0.0, 0.0)
  expect distance(origin, origin) == 0.0
  expect distance(origin, point(2.0, -3.0, 6.0)) == 7.0
  expect distance(origin, point(1.0, 1.0, 0.0)) == 1.414
  expect distance(origin, point(2.0, 2.0, 3.0)) == 4.123
  expect distance(origin, point(1.0, 2.0, 3.0)) == 3.742
}

test "the farthest points can be measured" {
  expect distance(point(-1e5, -1e5, -1e5), point(1e5, 1e5, 1e5)) == 346410.162
}

test "a coordinate that no molecule has is refused" {
  expect Point.at(0.0, each(100000.001, -1e300, F64.infinity(), F64.nan()), 0.0) is none
}

type Thousandths = Int where -30_000 <= it <= 30_000

// Between points with three decimals, a distance this short is never within 2e-9 Å of a tie in its
// rounding, so the answer is exact.
test "a rotation by any angle keeps a distance" (offset: [Thousandths; 3], yaw: u16, roll: u16) {
  (x, y, z) = (F64(offset[0]) / 1000.0, F64(offset[1]) / 1000.0, F64(offset[2]) / 1000.0)
  positions: List<shapes.Position> = [(1.0, 2.0, 3.0), (1.0 + x, 2.0 + y, 3.0 + z)]
  turned = shapes.rotated(positions, F64(yaw), F64(roll)).map(((a, b, c)) => point(a, b, c))
  expect distance(turned[0], turned[1]) == distance(point(0.0, 0.0, 0.0), point(x, y, z))
}

// On a lattice, many points coincide or are right at the reach.
test "splitting by reach agrees with measuring every pair" (seed: u64, is_lattice: Bool) {
  var rng = random.new(seed)
  (side, reach) = (1 + rng.below(12), Angstroms.units(1000 * rng.below(6)))
  points = List.filled_by(rng.below(80), _ => {
    position =
      List.filled_by(3, _ => F64(rng.below(side) - 4) + if is_lattice { 0.0 } else { rng.float() })
    point(position[0], position[1], position[2])
  })

  (indexes, cut) = (List.filled_by(points.size, at => Int(at)), rng.below(points.size + 1))
  (asked, others) = (indexes[..cut], indexes[cut..])
  (near, far) = split_by_reach(asked, others, reach, at => points[at])
  expect (near + far).sorted() == asked
  expect near.sorted()
    == asked.filter(at => others.any(other => distance(points[at], points[other]) <= reach))
}
