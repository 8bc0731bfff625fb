// Which records are residues, and which are ligands or ions.
import random
import ./bare_files {
  Links, atom, draw_dialect, hetatm, labels_in, linked_records, nameless_columns,
}
import ./chain { Chain, Label, Residue }
import ./files {
  Record, in_either_format, in_line, ligand_at, mmcif_of, numbered, pdb_of, record_at,
  usual_columns,
}
import ./main { made_up, mark_both_ends, screen_after }
import ./screens { app_of, expect_twenty_unchanged, listed_under, screen_of }
import ./shapes { Position }
import ./structure

with main

test "a ligand isn't a residue, even if it comes before the chain's TER" {
  file = """
    ATOM      1  CA  GLY A   1       0.000   0.000   0.000
    HETATM    2  CA  SAH A 301       0.000   6.000   0.000
    TER
    """
  expect labels_in(file) == "1"
}

test "a modified residue counts, even if it comes just after a TER that marks a break" {
  file = """
    ATOM      1  CA  GLY A   1       0.000   0.000   0.000
    TER
    HETATM    2  CA  MSE A   5      10.000   0.000   0.000
    ATOM      3  CA  GLY A   6      13.800   0.000   0.000
    """
  expect labels_in(file) == "1 5 6"
}

test "HETATMs count if they're within 4.3 Å of a sure residue, or three are linked" {
  (positions, expected) = each(
    ("4.3", "1 2"),
    ("4.301", "1"),
    ("4.3 8.6", "1 2 3"),
    ("20 23.8", "1"),
    ("20 23.8 27.6", "1 2 3 4"),
  )
  var records: List<Record> = [atom(1, 0.0)], rng = random.new(0)
  for position in positions.words() {
    x = position.to_float() else panic("it's a number")
    records.push(hetatm(records.size + 1, x))
  }

  expect labels_in(pdb_of(draw_dialect(records, edit rng))) == expected
}

test "a ligand with a chain of its own isn't the file's first chain" {
  file = """
    HETATM    1  CA  GLU A   1       0.000   4.000   0.000
    ATOM      2  CA  GLY B   7       0.000   0.000   0.000
    """
  expect labels_in(file) == "7"
}

test "a ligand or an ion in an ATOM record loses no contacts when it drifts away" {
  (name, number, is_pdb) = each(("SAH", 21, true), ("CAL", 21, true), ("SAH", 301, false))
  protein = in_line(numbered(1, 20))
  both = [6.0, 40.0].map(y => {
    ligand = Record { label: Label { number: i32(number) }, position: (19.0, y, 0.0), name }
    if is_pdb {
      "{pdb_of(protein)}TER\n{pdb_of([ligand])}"
    } else {
      // With no group_PDB column, every row reads as an ATOM.
      mmcif_of(protein + [ligand], usual_columns.replace("group_PDB", ""))
    }
  })

  expect_twenty_unchanged(screen_after(made_up(both[0], both[1]), ""))
}

test "an ATOM between two gaps counts only if it's a standard amino acid" {
  var records = in_line(numbered(1, 20) + numbered(30, 30) + numbered(40, 40))
  for (at, name) in [(9, "MSE"), (19, "HIE"), (20, "GLY"), (21, "HIE")] { records[at].name = name }
  file = in_either_format(records)
  screen = screen_after(made_up(file, file), mark_both_ends)
  expect screen.contains(" 21 matched") and screen.contains("Marked 2: ALA 1, GLY 30\n")
  expect listed_under("Rigid runs", screen) == "a  1–20"
}

test "a distant ligand that shares a number doesn't take a modified residue off the chain" {
  var records = in_line(numbered(1, 20))
  records[19] = records[19].modified()
  label = Label { number: 19, insertion: each(' ', 'A') }
  ligand = Record { label, position: (0.0, 50.0, 0.0), name: "SAH", is_hetero: each(true, false) }
  both = made_up(pdb_of(records + [ligand]), pdb_of(records))
  expect_twenty_unchanged(screen_after(both, ""))
}

// The header, when both files have these records.
fn header_for(records: [Record]) -> Text {
  screen_of(app_of(pdb_of(records), pdb_of(records)), "").cut('\n').0
}

test "an ATOM with no name counts by itself, but one with an unusual name doesn't" {
  (name, count) = each(("", " 21 matched"), ("HIE", " 20 matched"))
  var records = in_line(numbered(1, 20) + numbered(30, 30))
  records[20].name = name
  expect header_for(records).contains(count)
}

test "an ion that looks bonded counts, unless its element or its name says that it's calcium" {
  (name, element, count) =
    each(("CAL", "", " 21 matched"), ("CAL", "CA", " 20 matched"), ("CA", "", " 20 matched"))
  distant = ligand_at("SAH", 301, (0.0, 50.0, 0.0))
  ion = Record { ..ligand_at(name, 302, (76.0, 4.0, 0.0)), element }
  expect header_for(in_line(numbered(1, 20)) + [distant, ion]).contains(count)
}

test "a dipeptide that's numbered between two residues hides their bond, but lone ligands don't" {
  (y, count) = each((53.8, " 19 matched"), (60.0, " 20 matched"))
  protein = in_line(numbered(1, 19)) + [record_at(22, (76.0, 0.0, 0.0)).modified()]
  glycines = [ligand_at("GLY", 20, (0.0, 50.0, 0.0)), ligand_at("GLY", 21, (0.0, y, 0.0))]
  expect header_for(protein + glycines).contains(count)
}

test "a chain has its modified residues and no ligand, however the file sets them apart" (
  links: Links,
  is_shuffled: Bool,
  seed: u64,
) {
  residues = linked_records(links)

  // One amino acid, and a dipeptide.
  ligands = [(301, -5.0), (302, -20.0), (303, -23.8)]
  var records = residues + ligands.map(((number, x)) => hetatm(number, x))
  var rng = random.new(seed)
  if is_shuffled { rng.shuffle(edit records) }

  expected = residues.map(record => "{record.label}").join(" ")
  expect labels_in(mmcif_of(draw_dialect(records, edit rng), nameless_columns)) == expected
  expect labels_in(pdb_of(draw_dialect(records, edit rng))) == expected
}

// The rest draw a chain whose residues are known, write it as programs might, and read it back.

const standard_names =
  "GLY ALA VAL LEU ILE PRO PHE TRP MET SER THR CYS TYR ASN GLN ASP GLU LYS ARG HIS UNK"

fn draw_word(words: Str, edit rng: random.Rng) -> Text {
  choices = words.words().list()
  choices[rng.below(choices.size)]
}

// A standard residue in an ATOM record, or else anything that could also be a ligand.
fn draw_record(
  label: Label,
  position: Position,
  is_standard: Bool,
  edit rng: random.Rng,
) -> Record {
  is_hetero = not is_standard and rng.below(2) == 0
  has_standard_name = is_standard or (is_hetero and rng.below(4) == 0)
  name = draw_word(if has_standard_name { standard_names } else { "MSE HIE CYX DAL" }, edit rng)
  Record { label, position, name, is_hetero }
}

// Up to three places, from the most occupied down, with their letters in any order. Those with one
// name are too far apart to be bonded, and one with another name is close by.
fn draw_places(record: Record, edit rng: random.Rng) -> List<Record> {
  if rng.below(2) == 0 { return [record] }
  (x, y, z) = record.position
  var others: List<Record> = [
    Record { ..record, position: (x, y + 6.0, z) },
    Record { ..record, position: (x, y - 6.0, z) },
    Record { ..record, position: (x, y, z - 3.0), name: "CSO", is_hetero: true },
  ]
  rng.shuffle(edit others)

  var places = [record] + others[..1 + rng.below(2)], letters = "ABC".char_list()
  rng.shuffle(edit places)
  rng.shuffle(edit letters)
  List.filled_by(places.size, at => {
    Record { ..places[at], alternate: letters[at], occupancy: [0.5, 0.3, 0.2][at] }
  })
}

fn draw_label_after(label: Label, edit rng: random.Rng) -> Label {
  if label.insertion == ' ' and rng.below(4) == 0 { return Label { ..label, insertion: 'B' } }
  Label { number: label.number + i32(1 + rng.below(2)) }
}

// `residues` has the record that has to be used for each residue.
data Protein { records: List<Record> = [], residues: List<Record> = [] }

// Up to four bonded stretches, with gaps between them. The first one always counts. Any one place
// of a residue is bonded to any one of the next.
fn draw_protein(edit rng: random.Rng) -> Protein {
  var protein = Protein {}, label = Label { number: 0 }, position = (0.0, 0.0, 0.0)
  for rank in 0..1 + rng.below(4) {
    shortest = if rank == 0 { 3 } else { 1 }
    are_standard = List.filled_by(shortest + rng.below(4), _ => rng.below(3) == 0)
    for is_standard in are_standard {
      label = draw_label_after(label, edit rng)
      position.0 += 3.8
      record = draw_record(label, position, is_standard, edit rng)
      places = draw_places(record, edit rng)
      protein.records.extend(places)
      if are_standard.has(true) or are_standard.size >= 3 { protein.residues.push(places[0]) }
      position = copy places[rng.below(places.size)].position
    }

    position.0 += 0.6
  }

  protein
}

// Ligands and ions that are bonded to nothing. Their labels fall on, between and after the
// residues'.
fn draw_ligands(edit rng: random.Rng) -> List<Record> {
  var records = List<Record>()
  for at in 0..rng.below(8) {
    ligand = Record {
      label: Label { number: i32(rng.below(25)), insertion: [' ', 'A', 'B'][rng.below(3)] },
      position: (F64(rng.below(60)), 0.0, 8.0 * F64(at + 1)),
      name: draw_word("SAH SAM CAL", edit rng),
      is_hetero: rng.below(2) == 0,
    }

    records.append(draw_places(ligand, edit rng).filter(record => record.name == ligand.name))
  }

  records
}

fn Protein.expected(self) -> Map<Label, Residue> {
  Map.of(@residues, record => {
    (x, y, z) = record.position
    position = geometry.Point.at(x, y, z) else panic("it's in range")
    (record.label, Residue { name: record.name, position })
  })
}

type Format = pdb | mmcif

fn Format.read_back(self, records: [Record]) -> Chain {
  file = if self is :pdb { pdb_of(records) } else { mmcif_of(records) }
  structure.read(file, :first, none).chain
}

test "a chain has just its residues, each at its most occupied place, however it's written" (
  seed: u64,
  format: Format,
) {
  var rng = random.new(seed)
  protein = draw_protein(edit rng)
  var records = protein.records + draw_ligands(edit rng)
  rng.shuffle(edit records)
  (found, expected) = (format.read_back(records), protein.expected())
  expect found.residues == expected

  ordering = records.filter(record => {
    protein.records.has(record) and expected.has(record.label) and not record.is_hetero
  })

  expect found.listed == Set.of(ordering.map(record => record.label.number)).keys()
}

test "distant ligands change nothing, even where the bonds are left to chance" (
  seed: u64,
  format: Format,
) {
  var rng = random.new(seed), records = List<Record>(), label = Label { number: 0 }
  for at in 0..10 {
    label = draw_label_after(label, edit rng)
    position = (10.0 * rng.float(), 10.0 * rng.float(), 0.0)
    record = draw_record(label, position, at % 5 == 0, edit rng)
    records.append(draw_places(record, edit rng))
  }

  expect format.read_back(draw_ligands(edit rng) + records) == format.read_back(records)
}

test "every standard amino acid counts by itself in an ATOM record" (format: Format) {
  for name in standard_names.words() {
    lone = Record { label: Label { number: 1 }, position: (0.0, 0.0, 0.0), name }
    expect format.read_back([lone]).residues.size == 1
  }
}
