import random
import ./bare_files {
  Links, atom, draw_dialect, hetatm, labels_in, linked_records, nameless_columns,
}
import ./files { Record, mmcif_of, pdb_of }

const ensemble = """
  MODEL        1
  ATOM      1  CA  GLY H   1       0.000   0.000   0.000
  ATOM      2  CA  GLY L   1       0.000   0.000   0.000
  MODEL        2
  ATOM      1  CA  GLY X   1       0.000   0.000   0.000
  """

const bare_mmcif = """
  data_bare
  loop_
  _atom_site.label_atom_id
  _atom_site.label_seq_id
  _atom_site.Cartn_x
  _atom_site.Cartn_y
  _atom_site.Cartn_z
  CA 1 0 0 0
  """

test "the first chain of the first model is read, unless another is chosen" {
  expect read(ensemble, :first, none).title("in/a.pdb") == "a.pdb:H#1"
  expect read(ensemble, :named_or_only("L"), none).title("a.pdb") == "a.pdb:L#1"
  expect read(ensemble, :named_or_only("L"), 2).title("a.pdb") == "a.pdb:X#2"
  expect read(bare_mmcif, :first, none).title("a.cif") == "a.cif"
}

test "a chain or a model that isn't there is never replaced by another" {
  expect read(ensemble, :named("L"), 2) fails NotFound.no_chain(_, _)
  expect read(ensemble, :named_or_only("X"), 1) fails NotFound.no_chain(_, _)
  expect read(ensemble, :first, 3) fails NotFound.no_model(3, _)
  expect read("not a structure", :first, none) fails NotFound.no_residues
}

test "a ligand isn't a residue, even if it comes before the chain's TER" {
  file = """
    ATOM      1  CA  GLY A   1       0.000   0.000   0.000
    HETATM    2  CA  SAH A 301       0.000   6.000   0.000
    TER
    """
  expect labels_in(file) == "1"
}

test "a modified residue counts, even if it comes just after a TER that marks a break" {
  file = """
    ATOM      1  CA  GLY A   1       0.000   0.000   0.000
    TER
    HETATM    2  CA  MSE A   5      10.000   0.000   0.000
    ATOM      3  CA  GLY A   6      13.800   0.000   0.000
    """
  expect labels_in(file) == "1 5 6"
}

test "a chain has its modified residues and no ligand, however the file sets them apart" (
  links: Links,
  is_shuffled: Bool,
  seed: u64,
) {
  residues = linked_records(links)

  // One amino acid, and a dipeptide.
  ligands = [(301, -5.0), (302, -20.0), (303, -23.8)]
  var records = residues + ligands.map(((number, x)) => hetatm(number, x))
  var rng = random.new(seed)
  if is_shuffled { rng.shuffle(edit records) }

  expected = residues.map(record => "{record.label}").join(" ")
  expect labels_in(mmcif_of(draw_dialect(records, edit rng), nameless_columns)) == expected
  expect labels_in(pdb_of(draw_dialect(records, edit rng))) == expected
}

test "HETATMs count if they're within 4.3 Å of a plain residue, or three are linked" {
  (positions, expected) = each(
    ("4.3", "1 2"),
    ("4.301", "1"),
    ("4.3 8.6", "1 2 3"),
    ("20 23.8", "1"),
    ("20 23.8 27.6", "1 2 3 4"),
  )
  var records: List<Record> = [atom(1, 0.0)], rng = random.new(0)
  for position in positions.words() {
    x = position.to_float() else panic("it's a number")
    records.push(hetatm(records.size + 1, x))
  }

  expect labels_in(pdb_of(draw_dialect(records, edit rng))) == expected
}

test "a ligand with a chain of its own isn't the file's first chain" {
  file = """
    HETATM    1  CA  GLU A   1       0.000   4.000   0.000
    ATOM      2  CA  GLY B   7       0.000   0.000   0.000
    """
  expect labels_in(file) == "7"
}

test "a byte order mark doesn't cost the first residue" {
  file = """
    ATOM      1  CA  GLY A   1       0.000   0.000   0.000
    ATOM      2  CA  GLY A   2       3.800   0.000   0.000
    """
  expect labels_in("\u{feff}{file}") == "1 2"
}

test "a comment after a column's name doesn't renumber the chain" {
  var rng = random.new(0)
  file = mmcif_of(draw_dialect(linked_records([]), edit rng), nameless_columns)
  expect labels_in(file.replace("auth_seq_id", "auth_seq_id # as in the paper")) == "1 2"
}

test "a file reads the same whichever way an editor saved it" {
  var rng = random.new(0)
  records = draw_dialect(linked_records([:modified_around_gap]), edit rng)
  file = each(pdb_of(records), mmcif_of(records, nameless_columns))
  saved = each("", "\u{feff}") + file.replace("\n", each("\n", "\r\n", "\r", "  \n\n"))
  expect read(saved, :first, none) == read(file, :first, none)
}

// Each pair is some text of an mmCIF file, and another way to write it.
const respellings: List<(Text, Text)> = [
  ("data_made\n", "data_made\n_revision.item '_atom_site.occupancy'\n"),
  ("loop_\n", "loop_ "),
  ("\n_atom_site.auth", " _atom_site.auth"),
  ("Cartn_z\n", "Cartn_z\t"),
  (" CA ", "\n'CA' "),
  ("\n", " # a comment\n"),
  ("\n", "\n  "),
  ("data_", "DATA_"),
  ("loop_", "LOOP_"),
  ("_atom_site.auth", "_ATOM_SITE.AUTH"),
]

test "an mmCIF file reads the same however it's laid out" (choices: [Bool; 10]) {
  var rng = random.new(0)
  file = mmcif_of(draw_dialect(linked_records([:modified_around_gap]), edit rng), nameless_columns)
    + "loop_\n_next.id\n1\n"
  var respelled = copy file
  for at, (plain, other) in respellings {
    if choices[at] { respelled = respelled.replace(plain, other) }
  }

  expect read(respelled, :first, none) == read(file, :first, none)
}

test "a chain's numbers are listed where they first have an ATOM record in that chain and model" {
  file = """
    HETATM    1  CA AMSE A   2       3.800   0.000   0.000  0.70
    ATOM      2  CA  GLY B   1       0.000   0.000   0.000
    ATOM      3  CA  GLY A   9A     30.000   0.000   0.000
    ATOM      4  CA  GLY A   1       0.000   0.000   0.000
    ATOM      5  CA BMET A   2       3.800   0.000   0.000  0.30
    HETATM    6  CA  MSE A   3       7.600   0.000   0.000
    ATOM      7  CA  GLY A   9      33.800   0.000   0.000
    MODEL        2
    ATOM      1  CA  GLY A   5       0.000   0.000   0.000
    """
  expect read(file, :first, none).chain.listed == [9, 1, 2]
}
