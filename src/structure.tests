const ensemble = """
  MODEL        1
  ATOM      1  CA  GLY H   1       0.000   0.000   0.000
  ATOM      2  CA  GLY L   1       0.000   0.000   0.000
  MODEL        2
  ATOM      1  CA  GLY X   1       0.000   0.000   0.000
  """

const bare_mmcif = """
  data_bare
  loop_
  _atom_site.label_atom_id
  _atom_site.label_seq_id
  _atom_site.Cartn_x
  _atom_site.Cartn_y
  _atom_site.Cartn_z
  CA 1 0 0 0
  """

test "the first chain of the first model is read, unless another is chosen" {
  expect read(ensemble, :first, none).title("in/a.pdb") == "a.pdb:H#1"
  expect read(ensemble, :named_or_only("L"), none).title("a.pdb") == "a.pdb:L#1"
  expect read(ensemble, :named_or_only("L"), 2).title("a.pdb") == "a.pdb:X#2"
  expect read(bare_mmcif, :first, none).title("a.cif") == "a.cif"
}

test "a chain or a model that isn't there is never replaced by another" {
  expect read(ensemble, :named("L"), 2) fails NotFound.no_chain(_, _)
  expect read(ensemble, :named_or_only("X"), 1) fails NotFound.no_chain(_, _)
  expect read(ensemble, :first, 3) fails NotFound.no_model(3, _)
  expect read("not a structure", :first, none) fails NotFound.no_residues
}

fn listed(file: [u8]) -> Text {
  read(file, :first, none).residues.keys().sorted().map(label => "{label}").join(" ")
}

test "a ligand isn't a residue, even if it comes before the chain's TER" {
  file = """
    ATOM      1  CA  GLY A   1       0.000   0.000   0.000
    HETATM    2  CA  SAH A 301       0.000   6.000   0.000
    TER
    """
  expect listed(file) == "1"
}

test "a modified residue counts, even if it comes just after a TER that marks a break" {
  file = """
    ATOM      1  CA  GLY A   1       0.000   0.000   0.000
    TER
    HETATM    2  CA  MSE A   5      10.000   0.000   0.000
    ATOM      3  CA  GLY A   6      13.800   0.000   0.000
    """
  expect listed(file) == "1 5 6"
}
