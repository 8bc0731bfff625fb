// One shape of one chain, and how it's picked out of a file's atoms.
import ./geometry { Point }

// The number that a file gives a residue, and its insertion code if it has one, as in 52A.
pub data Label { number: i32, insertion: Char = ' ' }

pub Label is Ordered

pub spec fn precedes(a: Label, b: Label) -> Bool {
  a.number < b.number or (a.number == b.number and a.insertion < b.insertion)
}

pub Label is Shown {
  fn text(self) -> Text {
    if @insertion == ' ' { "{@number}" } else { "{@number}{@insertion}" }
  }
}

pub fn Label.parse(number: Str, insertion: Str) -> Label? {
  whole = try i32.of(try number.to_int())
  match insertion.char_list() {
    [] => Label { number: whole }
    [code] if code is 'A'..='Z' | 'a'..='z' => Label { number: whole, insertion: code }
    else => none
  }
}

// `name` is a code such as GLY, and `position` is that of the alpha carbon.
pub data Residue { name: Text, position: Point }

// `listed` has the numbers that have an ATOM record, each where it first has one. HETATMs say
// nothing about the chain's order, since some programs list them last.
pub data Chain { residues: Map<Label, Residue>, listed: List<i32> }

// An alpha carbon as a file lists it. `alternate` is empty unless the file has several places for
// it.
pub data Atom {
  line: Int,
  model: Int,
  chain: Text,
  label: Label,
  is_hetero: Bool,  // It's a HETATM, so either a modified residue or a ligand.
  alternate: Text,
  occupancy: F64,
  residue: Residue,
}

// Only an ATOM with a standard name is sure to be a residue, since simulation programs write every
// record as ATOM. If a file gives no name, the kind of record is all there is to go by.
pub fn is_surely_residue(is_hetero: Bool, name: Str) -> Bool {
  not is_hetero and (name.is_empty() or is_standard(name))
}

table is_standard(name: Str) -> Bool {
  "ALA" or "ARG" or "ASN" or "ASP" or "CYS" or "GLN" or "GLU" => true
  "GLY" or "HIS" or "ILE" or "LEU" or "LYS" or "MET" or "PHE" => true
  "PRO" or "SER" or "THR" or "TRP" or "TYR" or "VAL" or "UNK" => true
  else => false
}

pub table Problem | message: LogLine {
  bad_label       | "the residue's number or insertion code isn't valid"
  bad_coordinates | "expected three coordinates within 100,000 Å of the origin"
  bad_occupancy   | "the occupancy isn't a number"
  bad_model       | "the model's number isn't a whole number"
  short_row       | "the table of atoms ends in the middle of a row"
  repeated_label  | "an earlier residue of this chain has the same label"
  mixed_labels    | "only some residues of this chain have their author's label"
}

pub data BadLine { line: Int, problem: Problem }

pub BadLine is Shown {
  fn text(self) -> LogLine { "line {@line}: {@problem.message}" }
}

pub fn parse_position(x: Str, y: Str, z: Str) -> Point? {
  Point.at(try x.to_float(), try y.to_float(), try z.to_float())
}

// A file that gives none means that the atom is always there.
pub fn parse_occupancy(text: Str) -> F64? {
  if text.is_empty() { 1.0 } else { text.to_float() }
}

// Of a residue's alternate places, the most occupied is used. A tie goes by their letters, so that
// the order of the file's records doesn't matter.
fn is_preferred(atom: Atom, other: Atom) -> Bool {
  atom.occupancy > other.occupancy
    or (atom.occupancy == other.occupancy and atom.alternate < other.alternate)
}

pub fn select(atoms: [Atom], model: Int, chain_id: Str) -> Chain {
  // Each residue is under its own label, and none is dropped or taken from another chain or model.
  claim if succeeds {
    every label, residue in result.residues { is_listed(atoms, model, chain_id, label, residue) }
  }

  claim if succeeds {
    every atom in atoms {
      not is_from(atom, model, chain_id) or result.residues.has(atom.label)
    }
  }

  var best = Map<Label, Atom>(), seen = Set<(Label, Text)>(), listed = Set<i32>()
  for at, atom in atoms {
    invariant every label, chosen in best {
      chosen.label == label and is_listed(atoms, model, chain_id, label, chosen.residue)
    }

    invariant every done in atoms[..at] {
      if is_from(done, model, chain_id) { best.has(done.label) }
    }

    if atom.model != model or atom.chain != chain_id { continue }

    // Matching by label would have to guess which of the two was meant.
    if seen.has((atom.label, atom.alternate)) {
      fail BadLine { line: atom.line, problem: :repeated_label }
    }

    seen.add((atom.label, atom.alternate))
    if not atom.is_hetero { listed.add(atom.label.number) }
    if best.get(atom.label) is some(other) and is_preferred(other, atom) { continue }
    best[atom.label] = atom
  }

  residues = Map.of(best.values(), atom => (atom.label, atom.residue))
  Chain { residues, listed: listed.keys() }
}

spec fn is_from(atom: Atom, model: Int, chain_id: Str) -> Bool {
  atom.model == model and atom.chain == chain_id
}

spec fn is_listed(atoms: [Atom], model: Int, id: Str, label: Label, residue: Residue) -> Bool {
  any atom in atoms {
    is_from(atom, model, id) and atom.label == label and atom.residue == residue
  }
}
