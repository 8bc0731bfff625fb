const ensemble = """
  MODEL        1
  ATOM      1  CA  GLY H   1       0.000   0.000   0.000
  ATOM      2  CA  GLY L   1       0.000   0.000   0.000
  MODEL        2
  ATOM      1  CA  GLY X   1       0.000   0.000   0.000
  """

const bare_mmcif = """
  data_bare
  loop_
  _atom_site.label_atom_id
  _atom_site.label_seq_id
  _atom_site.Cartn_x
  _atom_site.Cartn_y
  _atom_site.Cartn_z
  CA 1 0 0 0
  """

test "the first chain of the first model is read, unless another is chosen" {
  expect read(ensemble, :first, none).title("in/a.pdb") == "a.pdb:H#1"
  expect read(ensemble, :named_or_only("L"), none).title("a.pdb") == "a.pdb:L#1"
  expect read(ensemble, :named_or_only("L"), 2).title("a.pdb") == "a.pdb:X#2"
  expect read(bare_mmcif, :first, none).title("a.cif") == "a.cif"
}

test "a chain or a model that isn't there is never replaced by another" {
  expect read(ensemble, :named("L"), 2) fails NotFound.no_chain(_, _)
  expect read(ensemble, :named_or_only("X"), 1) fails NotFound.no_chain(_, _)
  expect read(ensemble, :first, 3) fails NotFound.no_model(3, _)
  expect read("not a structure", :first, none) fails NotFound.no_residues
}
