import random
import ./bare_files { draw_dialect, labels_in, linked_records, nameless_columns }
import ./files { mmcif_of }
import ./ligands
import ./structure

const sample = """
  # A comment may come first.
  data_SAMPLE
  _struct.title
  ;A text field can hold anything, even
  _atom_site.id
  ;
  loop_
  _atom_site.group_PDB
  _atom_site.label_atom_id
  _atom_site.label_alt_id
  _atom_site.label_comp_id
  _atom_site.label_asym_id
  _atom_site.label_seq_id
  _atom_site.pdbx_PDB_ins_code
  _atom_site.Cartn_x
  _atom_site.Cartn_y
  _atom_site.Cartn_z
  _atom_site.occupancy
  _atom_site.auth_seq_id
  _atom_site.auth_asym_id
  _atom_site.pdbx_PDB_model_num
  ATOM   N     . GLY A 1 ? 0.000 0.000 0.000 1.00 -1  H 1
  ATOM   CA    . GLY A 1 ? 1.500 2.500 3.500 1.00 -1  H 1
  HETATM "CA"  . MSE A 2 ? 1.000 0.000 0.000
    1.00 52 H 1
  ATOM   CA    A SER A 3 A 2.000 0.000 0.000 0.30 52  H 1
  ATOM   CA    B SER A 3 A 3.000 0.000 0.000 0.70 52  H 1
  HETATM CA    . CA  B . ? 4.000 0.000 0.000 1.00 301 H 1
  HETATM CA    . GLU C . ? 9.000 0.000 0.000 1.00 302 H 1
  ATOM   CA    . GLY A 1 ? 6.000 0.000 0.000 1.00 -1  H 2
  #
  loop_
  _atom_site_anisotrop.id
  1
  """

fn listed(text: Str, model: Int) -> Text {
  residues = chain.select(ligands.leave_out(alpha_carbons(text)), model, "H").residues
  residues.map((label, residue) => "{residue.name} {label}").join(", ")
}

test "residues have the author's labels, and ions and ligands are left out" {
  text = sample.replace("\n", each("\n", "\r\n"))
  expect listed(text, 1) == "GLY -1, MSE 52, SER 52A"
  expect listed(text, 2) == "GLY -1"
  expect alpha_carbons(text)[0].residue.position == geometry.Point.at(1.5, 2.5, 3.5)
}

test "a ligand needs no number, even in an ATOM record" {
  text = sample.replace("HETATM CA    . GLU", each("HETATM CA . GLU", "ATOM CA . SAH"))
  expect listed(text.replace("302 H", "?   H"), 1) == "GLY -1, MSE 52, SER 52A"
}

test "the format is known by its first line" {
  expect is_mmcif(sample) and not is_mmcif("HEADER\ndata_") and not is_mmcif("")
}

test "a value may be quoted" {
  expect split_values(`a  "b c" 'O5'' C1' # note`).join("|") == "a|b c|O5'|C1'"
}

test "a damaged table is refused" {
  (cut_short, _) = sample.cut_text("3.500")
  expect alpha_carbons(cut_short) fails BadLine { line: 23, problem: :short_row }
  expect alpha_carbons(sample.replace("3.500", "?")) fails BadLine {
    line: 23,
    problem: :bad_coordinates,
  }
}

test "a row with a damaged label, occupancy or model is refused, and not taken for a missing residue" {
  (good, bad, problem) = each(
    ("0.30 52", "0.30 5x", chain.Problem.bad_label),
    ("3 A 2.000", "3 7 2.000", :bad_label),
    ("0.30", "some", :bad_occupancy),
    ("0.30 52  H 1", "0.30 52  H one", :bad_model),
  )
  expect alpha_carbons(sample.replace(good, bad)) fails BadLine { line: 26, problem }
}

test "a residue whose author's number is unknown doesn't get its serial number instead" {
  expect alpha_carbons(sample.replace("1.00 52 H", "1.00 ?  H")) fails BadLine { line: 25, .. }
}

test "a chain has the author's numbers or the serial ones, and never some of each" {
  is_known = [each(false, true), each(false, true), each(false, true)]
  var text = "data_made\nloop_\n"
  for name in "label_atom_id label_asym_id label_seq_id auth_seq_id Cartn_x Cartn_y Cartn_z".words() {
    text.add("_atom_site.{name}\n")
  }

  text.add("CA L 1 7 0 0 0\n")
  for at in 0..3 {
    text.add("CA H {at + 1} {if is_known[at] { "{at + 11}" } else { "?" }} 0 0 0\n")
  }

  match is_known.count(known => known) {
    3 => expect listed(text, 1) == " 11,  12,  13"
    0 => expect listed(text, 1) == " 1,  2,  3"
    else => expect listed(text, 1) fails BadLine { .. }
  }
}

test "a residue whose author's chain is unknown doesn't move to another chain" {
  expect alpha_carbons(sample.replace("1.00 52 H", "1.00 52 ?")) fails BadLine {
    line: 25,
    problem: :mixed_labels,
  }
}

test "a comment after a column's name doesn't renumber the chain" {
  var rng = random.new(0)
  file = mmcif_of(draw_dialect(linked_records([]), edit rng), nameless_columns)
  expect labels_in(file.replace("auth_seq_id", "auth_seq_id # as in the paper")) == "1 2"
}

// Each pair is some text of an mmCIF file, and another way to write it.
const respellings: List<(Text, Text)> = [
  ("data_made\n", "data_made\n_revision.item '_atom_site.occupancy'\n"),
  ("loop_\n", "loop_ "),
  ("\n_atom_site.auth", " _atom_site.auth"),
  ("Cartn_z\n", "Cartn_z\t"),
  (" CA ", "\n'CA' "),
  ("\n", " # a comment\n"),
  ("\n", "\n  "),
  ("data_", "DATA_"),
  ("loop_", "LOOP_"),
  ("_atom_site.auth", "_ATOM_SITE.AUTH"),
]

test "an mmCIF file reads the same however it's laid out" (choices: [Bool; 10]) {
  var rng = random.new(0)
  file = mmcif_of(draw_dialect(linked_records([:modified_around_gap]), edit rng), nameless_columns)
    + "loop_\n_next.id\n1\n"
  var respelled = copy file
  for at, (plain, other) in respellings {
    if choices[at] { respelled = respelled.replace(plain, other) }
  }

  expect structure.read(respelled, :first, none) == structure.read(file, :first, none)
}
