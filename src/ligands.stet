// Tells ligands from modified residues. Either may be an ATOM or a HETATM, and programs disagree
// about how a file sets them apart, so this goes by what they're bonded to.
import ./chain { Atom, Label }
import ./geometry { Angstroms }

// A peptide bond holds two alpha carbons 3.8 Å apart, give or take a model's errors.
const longest_link: Angstroms = 4.3

// Some atoms, by their indexes among the file's.
type Indexes = List<Int>

// Something that's either one residue or one ligand. Its members are its alternate places, and any
// twins. Candidates that share a label are rivals.
data Candidate { label: Label, members: Indexes }

// Atoms that agree in all of this belong to one candidate, however far apart they are.
data Identity { label: Label, name: Text, is_hetero: Bool, has_letter: Bool }

// The atoms stay in the file's order, and a residue keeps all of its alternate places. Twins, which
// have one label and one alternate letter, are each tried alone. If one would count, they're all
// kept, so that their chain is refused for repeating a label.
pub fn leave_out(atoms: [Atom]) -> List<Atom> {
  // A sure residue is never taken for a ligand, and no atom is changed.
  claim every atom in atoms {
    if is_sure(atom) {
      any kept in result { identical(kept, atom) }
    }
  }

  claim every kept in result {
    any atom in atoms { identical(kept, atom) }
  }

  indexes = List.filled_by(atoms.size, at => Int(at))
  var is_in_stretch = List.filled(atoms.size, false)
  for _, in_chain in indexes.group_by(at => (atoms[at].model, copy atoms[at].chain)) {
    if in_chain.all(at => is_sure(atoms[at])) { continue }
    var candidates = find_candidates(atoms, in_chain)
    drop_lone_ligands(atoms, edit candidates)
    for at in in_stretches(atoms, candidates) { is_in_stretch[at] = true }
  }

  var residues = List<Atom>()
  for at, atom in atoms {
    if is_sure(atom) or is_in_stretch[at] { residues.push(atom) }
  }

  residues
}

fn is_sure(atom: Atom) -> Bool { chain.is_surely_residue(atom.is_hetero, atom.residue.name) }

// Returns them in label order.
fn find_candidates(atoms: [Atom], in_chain: [Int]) -> List<Candidate> {
  in_chain
    .group_by(at => identity_of(atoms[at]))
    .map((identity, members) => Candidate { label: identity.label, members })
    .sorted_by(candidate => candidate.label)
    .chunks_by(candidate => candidate.label)
    .flat_map(rivals => join_variants(atoms, rivals))
}

fn identity_of(atom: Atom) -> Identity {
  Identity {
    label: atom.label,
    name: atom.residue.name,
    is_hetero: atom.is_hetero,
    has_letter: not atom.alternate.is_empty(),
  }
}

// A residue's alternate places may have different names, as MET and MSE. Only being close together
// tells those from a residue and a ligand that share a label.
fn join_variants(atoms: [Atom], rivals: [Candidate]) -> List<Candidate> {
  var joined = List<Candidate>()
  for rival in rivals {
    var whole = copy rival, apart = List<Candidate>()
    for other in take joined {
      if touches(atoms, rival.members, other.members) {
        whole.members.extend(other.members)
      } else {
        apart.push(other)
      }
    }

    apart.push(whole)
    joined = apart
  }

  joined
}

// A ligand that touches nothing mustn't come between two neighbors by label, and hide their bond.
fn drop_lone_ligands(atoms: [Atom], edit candidates: List<Candidate>) {
  lone = Set.of(lone_atoms(atoms, candidates))
  candidates.retain(candidate => not candidate.members.all(at => lone.has(at)))
}

// The atoms that aren't sure residues, and aren't within a bond of any other candidate. Testing
// each candidate against all the others would take quadratic time. So this halves the list, and
// tests all that's lone in one half against the other half at once.
fn lone_atoms(atoms: [Atom], candidates: [Candidate]) -> Indexes {
  if candidates.size <= 1 {
    return members_of(candidates).filter(at => not is_sure(atoms[at]))
  }

  (lower, upper) = (candidates[..candidates.size / 2], candidates[candidates.size / 2..])
  lone_in_half(atoms, lower, upper) + lone_in_half(atoms, upper, lower)
}

fn lone_in_half(atoms: [Atom], half: [Candidate], other_half: [Candidate]) -> Indexes {
  lone = lone_atoms(atoms, half)

  // Usually nothing is lone, and then the other half needn't be gathered.
  if lone.is_empty() { [] } else { unbonded(atoms, lone, members_of(other_half)) }
}

// Takes candidates in label order, and returns the atoms of those in a stretch that counts.
//
// A stretch counts if it has a core, which is a sure residue or the middle one of three. A chain
// can be all HETATM, as one of D-amino acids is, but shorter peptides are listed as ligands. Each
// residue of such a stretch is a core, or is bonded to one.
fn in_stretches(atoms: [Atom], candidates: [Candidate]) -> Indexes {
  // These three lists have an item for each label, so neighbors by label are side by side.
  rivals = candidates.chunks_by(candidate => candidate.label).list()
  members = rivals.map(sharing => members_of(sharing))
  cores = List.filled_by(rivals.size, at => rivals[at].flat_map(candidate => {
    if candidate.members.any(member => is_sure(atoms[member])) { return copy candidate.members }
    if at == 0 or at + 1 == rivals.size { return [] }
    bonded_on_both_sides(atoms, candidate.members, members[at - 1], members[at + 1])
  }))

  var counted = List<Int>()
  for at, sharing in rivals {
    nearby = cores[max(at - 1, 0)..min(at + 2, cores.size)]
    for candidate in sharing {
      if nearby.any(core => touches(atoms, candidate.members, core)) {
        counted.extend(candidate.members)
      }
    }
  }

  counted
}

// The atoms by which a candidate is bonded to both its neighbors. One atom may make both bonds, or
// two alternate places one each, but two twins may not.
fn bonded_on_both_sides(atoms: [Atom], members: [Int], before: [Int], after: [Int]) -> Indexes {
  (behind, ahead) = (bonded(atoms, members, before), bonded(atoms, members, after))
  with_partner(atoms, behind, ahead) + with_partner(atoms, ahead, behind)
}

// Those of `asked` that are among `partners`, or have an alternate place there.
fn with_partner(atoms: [Atom], asked: [Int], partners: [Int]) -> Indexes {
  (same, letters) = (Set.of(partners), Set.of(partners.map(at => copy atoms[at].alternate)))
  asked.filter(at => same.has(at) or letters.any(letter => letter != atoms[at].alternate))
}

fn members_of(candidates: [Candidate]) -> Indexes {
  var members = List<Int>()
  for candidate in candidates { members.extend(candidate.members) }
  members
}

fn touches(atoms: [Atom], asked: [Int], others: [Int]) -> Bool {
  not bonded(atoms, asked, others).is_empty()
}

// Those of `asked` that are within a bond of any of `others`.
fn bonded(atoms: [Atom], asked: [Int], others: [Int]) -> Indexes {
  geometry.split_by_reach(asked, others, longest_link, at => atoms[at].residue.position).0
}

// Those of `asked` that are within a bond of none of `others`.
fn unbonded(atoms: [Atom], asked: [Int], others: [Int]) -> Indexes {
  geometry.split_by_reach(asked, others, longest_link, at => atoms[at].residue.position).1
}
