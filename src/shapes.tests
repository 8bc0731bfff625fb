// Small shapes for the other tests.
import ./chain { Chain, Label, Residue }
import ./geometry { Point }

pub type Place = (F64, F64, F64)

// Numbers the places from 1, and leaves out the residues whose numbers are in `missing`.
pub fn chain_of(places: [Place], missing: [Int] = []) -> Chain {
  var residues = Chain()
  for index, (x, y, z) in places {
    if missing.has(index + 1) { continue }
    position = Point.at(x, y, z) else panic("it's in range")
    residues[Label { number: i32(index + 1) }] = Residue { name: "ALA", position }
  }

  residues
}

// Residues are 3.8 Å apart, as in a real chain.
pub fn straight(count: Size) -> List<Place> { List.filled_by(count, i => (3.8 * F64(i), 0.0, 0.0)) }
