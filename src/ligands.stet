// Tells ligands from modified residues. Either may be an ATOM or a HETATM, and programs disagree
// about how a file sets them apart, so this goes by what they're bonded to.
import ./chain { Atom }
import ./geometry { Angstroms }

// A peptide bond holds two alpha carbons 3.8 Å apart, give or take a model's errors.
const longest_link: Angstroms = 4.3

// Some atoms, by their indexes among the file's.
type Places = List<Int>

// The atoms stay in the file's order, and a residue keeps all of its places. Twins, which have one
// label and one alternate letter, are each tried alone. If one would count, they're all kept, so
// that their chain is refused for repeating a label.
pub fn leave_out(atoms: [Atom]) -> List<Atom> {
  // A sure residue is never taken for a ligand, and no atom is changed.
  claim every atom in atoms {
    if is_sure(atom) {
      any kept in result { identical(kept, atom) }
    }
  }

  claim every kept in result {
    any atom in atoms { identical(kept, atom) }
  }

  indexes = List.filled_by(atoms.size, at => Int(at))
  var is_in_stretch = List.filled(atoms.size, false)
  for _, members in indexes.group_by(at => (atoms[at].model, copy atoms[at].chain)) {
    if members.all(at => is_sure(atoms[at])) { continue }
    for at in in_stretches(atoms, by_label(atoms, members)) { is_in_stretch[at] = true }
  }

  var residues = List<Atom>()
  for at, atom in atoms {
    if is_sure(atom) or is_in_stretch[at] { residues.push(atom) }
  }

  residues
}

fn is_sure(atom: Atom) -> Bool { chain.is_surely_residue(atom.is_hetero, atom.residue.name) }

// For each of a chain's labels in order, the places of each residue or ligand that has it. A ligand
// that touches nothing is passed over, so that it can't come between two neighbors.
fn by_label(atoms: [Atom], members: [Int]) -> List<List<Places>> {
  by_name = members.group_by(at => {
    atom = atoms[at]
    (atom.label, copy atom.residue.name, atom.is_hetero, atom.alternate.is_empty())
  })

  in_order = by_name.values().sorted_by(places => atoms[places[0]].label)
  var candidates = in_order
    .chunks_by(places => atoms[places[0]].label)
    .flat_map(sharing => join_variants(atoms, sharing))
  lone = Set.of(lone_places(atoms, candidates))
  candidates.retain(places => not places.all(at => lone.has(at)))
  candidates.chunks_by(places => atoms[places[0]].label).map(sharing => copy sharing)
}

// The places that aren't sure residues, and aren't within a bond of any other candidate.
fn lone_places(atoms: [Atom], candidates: [Places]) -> Places {
  if candidates.size <= 1 {
    return candidates.flatten().filter(at => not is_sure(atoms[at]))
  }

  (lower, upper) = (candidates[..candidates.size / 2], candidates[candidates.size / 2..])
  unbonded(atoms, lone_places(atoms, lower), upper)
    + unbonded(atoms, lone_places(atoms, upper), lower)
}

// A residue's places may have different names, as MET and MSE. Only being close together tells
// those from a residue and a ligand that share a label.
fn join_variants(atoms: [Atom], candidates: [Places]) -> List<Places> {
  var joined = List<Places>()
  for places in candidates {
    var whole = copy places, apart = List<Places>()
    for other in take joined {
      if touches(atoms, places, other) { whole.append(other) } else { apart.push(other) }
    }

    apart.push(whole)
    joined = apart
  }

  joined
}

// A stretch counts if it has a core, which is a sure residue or the middle one of three. A chain
// can be all HETATM, as one of D-amino acids is, but shorter peptides are listed as ligands. Each
// residue of such a stretch is a core, or is bonded to one.
fn in_stretches(atoms: [Atom], labels: [List<Places>]) -> Places {
  everything = labels.map(candidates => candidates.flatten())
  cores = List.filled_by(labels.size, rank => labels[rank].flat_map(places => {
    if places.any(at => is_sure(atoms[at])) { return copy places }
    if rank == 0 or rank + 1 == labels.size { return [] }
    linking(atoms, places, everything[rank - 1], everything[rank + 1])
  }))

  var counted = List<Int>()
  for rank, candidates in labels {
    nearby = cores[max(rank - 1, 0)..min(rank + 2, cores.size)]
    for places in candidates {
      if nearby.any(core => touches(atoms, places, core)) { counted.extend(places) }
    }
  }

  counted
}

// The places by which a residue is bonded on both sides. One place may make both bonds, or two
// alternates one each, but two twins may not.
fn linking(atoms: [Atom], places: [Int], before: [Int], after: [Int]) -> Places {
  (behind, ahead) = (bonded(atoms, places, before), bonded(atoms, places, after))
  with_partner(atoms, behind, ahead) + with_partner(atoms, ahead, behind)
}

// The places that are among `partners`, or have an alternate there.
fn with_partner(atoms: [Atom], places: [Int], partners: [Int]) -> Places {
  (same, letters) = (Set.of(partners), Set.of(partners.map(at => copy atoms[at].alternate)))
  places.filter(at => same.has(at) or letters.any(letter => letter != atoms[at].alternate))
}

fn touches(atoms: [Atom], places: [Int], others: [Int]) -> Bool {
  not bonded(atoms, places, others).is_empty()
}

// The places that are within a bond of any of `others`.
fn bonded(atoms: [Atom], places: [Int], others: [Int]) -> Places {
  geometry.split_by_reach(places, others, longest_link, at => atoms[at].residue.position).0
}

fn unbonded(atoms: [Atom], places: [Int], candidates: [Places]) -> Places {
  if places.is_empty() { return [] }
  others = candidates.flatten()
  geometry.split_by_reach(places, others, longest_link, at => atoms[at].residue.position).1
}
