import random
import ./bare_files { draw_dialect, labels_in, linked_records, nameless_columns }
import ./files { mmcif_of, pdb_of }

const ensemble = """
  MODEL        1
  ATOM      1  CA  GLY H   1       0.000   0.000   0.000
  ATOM      2  CA  GLY L   1       0.000   0.000   0.000
  MODEL        2
  ATOM      1  CA  GLY X   1       0.000   0.000   0.000
  """

const bare_mmcif = """
  data_bare
  loop_
  _atom_site.label_atom_id
  _atom_site.label_seq_id
  _atom_site.Cartn_x
  _atom_site.Cartn_y
  _atom_site.Cartn_z
  CA 1 0 0 0
  """

test "the first chain of the first model is read, unless another is chosen" {
  expect read(ensemble, :first, none).title("in/a.pdb") == "a.pdb:H#1"
  expect read(ensemble, :named_or_only("L"), none).title("a.pdb") == "a.pdb:L#1"
  expect read(ensemble, :named_or_only("L"), 2).title("a.pdb") == "a.pdb:X#2"
  expect read(bare_mmcif, :first, none).title("a.cif") == "a.cif"
}

test "a chain or a model that isn't there is never replaced by another" {
  expect read(ensemble, :named("L"), 2) fails NotFound.no_chain(_, _)
  expect read(ensemble, :named_or_only("X"), 1) fails NotFound.no_chain(_, _)
  expect read(ensemble, :first, 3) fails NotFound.no_model(3, _)
  expect read("not a structure", :first, none) fails NotFound.no_residues
}

test "a byte order mark doesn't cost the first residue" {
  file = """
    ATOM      1  CA  GLY A   1       0.000   0.000   0.000
    ATOM      2  CA  GLY A   2       3.800   0.000   0.000
    """
  expect labels_in("\u{feff}{file}") == "1 2"
}

test "a file reads the same whichever way an editor saved it" {
  var rng = random.new(0)
  records = draw_dialect(linked_records([:modified_around_gap]), edit rng)
  file = each(pdb_of(records), mmcif_of(records, nameless_columns))
  saved = each("", "\u{feff}") + file.replace("\n", each("\n", "\r\n", "\r", "  \n\n"))
  expect read(saved, :first, none) == read(file, :first, none)
}
