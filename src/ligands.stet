// Tells ligands from modified residues. Both are HETATM records, and programs disagree about how a
// file sets them apart, so this goes by what they're bonded to.
import ./chain { Atom }
import ./geometry { Angstroms }

// A peptide bond holds two alpha carbons 3.8 Å apart, give or take a model's errors.
const longest_link: Angstroms = 4.3

// A chain can be all HETATM, as one of D-amino acids is. Shorter peptides are listed as ligands.
const shortest_chain = 3

// The atoms stay in the file's order.
pub fn leave_out(atoms: [Atom]) -> List<Atom> {
  // Atoms with one label are sorted too, or the file's order would decide which of them are linked.
  by_label = List
    .filled_by(atoms.size, at => at)
    .sorted_by(
      at => (
        (atoms[at].model, atoms[at].chain[..], atoms[at].label),
        (atoms[at].alternate[..], atoms[at].is_hetero, atoms[at].residue.name[..]),
      )
    )

  var stretches = List<List<Size>>()
  for rank, at in by_label {
    if rank == 0 or not are_linked(atoms[by_label[rank - 1]], atoms[at]) { stretches.push([]) }
    stretches[stretches.size - 1].push(at)
  }

  stretches.retain(stretch => is_of_chain(stretch.map(at => copy atoms[at])))
  stretches.flat_map(stretch => copy stretch).sorted().map(at => copy atoms[at])
}

fn are_linked(one: Atom, other: Atom) -> Bool {
  one.model == other.model
    and one.chain == other.chain
    and geometry.distance(one.residue.position, other.residue.position) <= longest_link
}

fn is_of_chain(stretch: [Atom]) -> Bool {
  stretch.any(atom => not atom.is_hetero)
    or Set.of(stretch.map(atom => atom.label)).size >= shortest_chain
}
