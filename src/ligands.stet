// Tells ligands from modified residues. Either may be an ATOM or a HETATM, and programs disagree
// about how a file sets them apart, so this goes by what they're bonded to.
import ./chain { Atom }
import ./geometry { Angstroms }

// A peptide bond holds two alpha carbons 3.8 Å apart, give or take a model's errors.
const longest_link: Angstroms = 4.3

// A chain can be all HETATM, as one of D-amino acids is. Shorter peptides are listed as ligands.
const shortest_chain = 3

// The atoms stay in the file's order. Twins, which nothing but that order sets apart, are each
// tried alone. If one would count, they're all kept, so that their chain is refused for repeating a
// label.
pub fn leave_out(atoms: [Atom]) -> List<Atom> {
  // Atoms with one label are sorted too, or the file's order would decide which of them are linked.
  keys = atoms.map(
    atom => (
      (atom.model, copy atom.chain, atom.label),
      (copy atom.alternate, atom.is_hetero, copy atom.residue.name),
    )
  )
  by_label = List.filled_by(atoms.size, at => at).sorted_by(at => copy keys[at])
  groups = by_label.chunks_by(at => copy keys[at]).map(twins => copy twins)

  (behind, ahead) = (stretch_lengths(atoms, groups), stretch_lengths(atoms, groups.reversed()))
  kept = groups.filter(twins => twins.any(at => behind[at] + ahead[at] - 1 >= shortest_chain))
  kept.flat_map(twins => copy twins).sorted().map(at => copy atoms[at])
}

// For each atom, the most labels in a linked stretch that ends with it, and takes one atom from
// each group on its way. A sure residue counts as a whole chain.
fn stretch_lengths(atoms: [Atom], groups: [List<Int>]) -> List<Int> {
  var lengths = atoms.map(atom => if is_sure(atom) { shortest_chain } else { 1 })
  for rank in 1..groups.size {
    for at in groups[rank] {
      for previous in groups[rank - 1] {
        if not are_linked(atoms[previous], atoms[at]) { continue }
        added = if atoms[previous].label == atoms[at].label { 0 } else { 1 }
        lengths[at] = max(lengths[at], lengths[previous] + added)
      }
    }
  }

  lengths
}

fn is_sure(atom: Atom) -> Bool { chain.is_surely_residue(atom.is_hetero, atom.residue.name) }

fn are_linked(one: Atom, other: Atom) -> Bool {
  one.model == other.model
    and one.chain == other.chain
    and geometry.distance(one.residue.position, other.residue.position) <= longest_link
}
