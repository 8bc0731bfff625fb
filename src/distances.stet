// Measures a pair of sites in both shapes.
import ./chain { Residue }
import ./geometry { Angstroms, Motion, Point }
import ./site { Site }

// How far apart two sites are in each shape that has both of them.
pub data Distances { first: Angstroms?, second: Angstroms? }

pub fn Distances.new(a: Site, b: Site) -> Distances {
  claim measures(result.first, a.first, b.first) and measures(result.second, a.second, b.second)

  Distances {
    first: between(a.first?.position, b.first?.position),
    second: between(a.second?.position, b.second?.position),
  }
}

spec fn measures(distance: Angstroms?, a: Residue?, b: Residue?) -> Bool {
  (some(one), some(other)) = (a, b) else return distance is none
  distance == geometry.distance(one.position, other.position)
}

fn between(a: Point?, b: Point?) -> Angstroms? { geometry.distance(try a, try b) }

// How much farther apart the pair is in the second shape.
pub fn Distances.shift(self) -> Angstroms? { (try @second) - (try @first) }

// Each shape has its own motion.
pub spec fn moves(first: Motion, second: Motion, from: Site, to: Site) -> Bool {
  opaque

  moves_residue(first, from.first, to.first) and moves_residue(second, from.second, to.second)
}

spec fn moves_residue(motion: Motion, from: Residue?, to: Residue?) -> Bool {
  (some(before), some(after)) = (from, to) else return from is none and to is none
  geometry.moves(motion, before.position, after.position)
}

pub proof fn rotation_keeps_distances(
  first: Motion,
  second: Motion,
  a: Site,
  b: Site,
  new_a: Site,
  new_b: Site,
) {
  require geometry.is_rotation(first), geometry.is_rotation(second)
  require moves(first, second, a, new_a), moves(first, second, b, new_b)
  claim Distances(new_a, new_b) == Distances(a, b)

  if (a.first, b.first, new_a.first, new_b.first) is (some(p), some(q), some(new_p), some(new_q)) {
    geometry.rotation_keeps_distance(first, p.position, q.position, new_p.position, new_q.position)
  }

  // The second shape goes the same way, by its own motion.
  if (a.second, b.second, new_a.second, new_b.second)
      is (some(p), some(q), some(new_p), some(new_q)) {
    geometry.rotation_keeps_distance(second, p.position, q.position, new_p.position, new_q.position)
  }
}
