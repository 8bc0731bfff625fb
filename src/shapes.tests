// Small shapes for the other tests.
import random
import ./chain { Chain, Label, Residue }
import ./geometry { Point }
import ./matching
import ./ranges { Ranges }
import ./site { Site }

pub type Position = (F64, F64, F64)

// Numbers the positions from 1, and leaves out the residues whose numbers are in `missing`.
pub fn chain_of(positions: [Position], missing: [Int] = []) -> Chain {
  var residues = Map<Label, Residue>()
  for index, (x, y, z) in positions {
    if missing.has(index + 1) { continue }
    position = Point.at(x, y, z) else panic("it's in range")
    residues[Label { number: i32(index + 1) }] = Residue { name: "ALA", position }
  }

  Chain { listed: residues.keys().map(label => label.number), residues }
}

// Residues are 3.8 Å apart, as in a real chain.
pub fn straight(count: Size) -> List<Position> {
  List.filled_by(count, i => (3.8 * F64(i), 0.0, 0.0))
}

// A straight chain that turns back after residue `turn`, and runs 5 Å from its first part.
pub fn hairpin(count: Size, turn: Size) -> List<Position> {
  List.filled_by(count, i => if i < turn {
    (3.8 * F64(i), 0.0, 0.0)
  } else {
    (3.8 * F64(2 * turn - 1 - i), 5.0, 0.0)
  })
}

// A straight chain that turns by a right angle at the residue `corner`, counting from 0.
pub fn bent(count: Size, corner: Size) -> List<Position> {
  List.filled_by(count, i => (3.8 * F64(min(i, corner)), 3.8 * F64(max(i - corner, 0)), 0.0))
}

// Turns the positions about the z axis and then the x axis, by angles in radians, and moves them.
pub fn rotated(positions: [Position], yaw: F64, roll: F64) -> List<Position> {
  positions.map(((x, y, z)) => {
    (across, up) = (x * yaw.cos() - y * yaw.sin(), x * yaw.sin() + y * yaw.cos())
    (across + 12.0, up * roll.cos() - z * roll.sin() - 345.0, up * roll.sin() + z * roll.cos())
  })
}

// Skips nothing.
pub fn matched(first: Chain, second: Chain) -> List<Site> {
  matching.match_by_label(first, second, Ranges {})
}

pub fn sites_of(first: [Position], second: [Position]) -> List<Site> {
  matched(chain_of(first), chain_of(second))
}

// Runs of eight residues along a line, with one missing after each. In the second shape, each run
// has slid along the line by its own amount.
pub fn sliding_runs(slides: [F64]) -> List<Site> {
  before = straight(9 * slides.size)
  after = List.filled_by(before.size, at => (before[at].0 + slides[at / 9], 0.0, 0.0))
  missing = List.filled_by(slides.size, run => 9 * run + 9)
  matched(chain_of(before, missing), chain_of(after, missing))
}

// A random walk of up to 60 residues, and a copy that's bent at random. Each lacks a few residues.
pub fn random_sites(seed: u64) -> List<Site> {
  var rng = random.new(seed)
  count = 1 + rng.below(60)
  var first: List<Position> = [(0.0, 0.0, 0.0)], second: List<Position> = [(0.0, 0.0, 0.0)]
  for at in 1..count {
    step = random_step(edit rng)
    first.push(moved(first[at - 1], step))
    second.push(moved(second[at - 1], if rng.below(8) == 0 { random_step(edit rng) } else { step }))
  }

  missing = List.filled_by(4, _ => 2 + rng.below(80))
  matched(chain_of(first, missing[..2]), chain_of(second, missing[1..]))
}

fn random_step(edit rng: random.Rng) -> Position {
  (6.0 * rng.float() - 3.0, 6.0 * rng.float() - 3.0, 6.0 * rng.float() - 3.0)
}

fn moved(from: Position, step: Position) -> Position {
  (from.0 + step.0, from.1 + step.1, from.2 + step.2)
}
