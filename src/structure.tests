import random
import ./chain { BadLine }
import ./files { Record, ligand_at, mmcif_of, pdb_of, record_at }

const ensemble = """
  MODEL        1
  ATOM      1  CA  GLY H   1       0.000   0.000   0.000
  ATOM      2  CA  GLY L   1       0.000   0.000   0.000
  MODEL        2
  ATOM      1  CA  GLY X   1       0.000   0.000   0.000
  """

const bare_mmcif = """
  data_bare
  loop_
  _atom_site.label_atom_id
  _atom_site.label_seq_id
  _atom_site.Cartn_x
  _atom_site.Cartn_y
  _atom_site.Cartn_z
  CA 1 0 0 0
  """

test "the first chain of the first model is read, unless another is chosen" {
  expect read(ensemble, :first, none).title("in/a.pdb") == "a.pdb:H#1"
  expect read(ensemble, :named_or_only("L"), none).title("a.pdb") == "a.pdb:L#1"
  expect read(ensemble, :named_or_only("L"), 2).title("a.pdb") == "a.pdb:X#2"
  expect read(bare_mmcif, :first, none).title("a.cif") == "a.cif"
}

test "a chain or a model that isn't there is never replaced by another" {
  expect read(ensemble, :named("L"), 2) fails NotFound.no_chain(_, _)
  expect read(ensemble, :named_or_only("X"), 1) fails NotFound.no_chain(_, _)
  expect read(ensemble, :first, 3) fails NotFound.no_model(3, _)
  expect read("not a structure", :first, none) fails NotFound.no_residues
}

fn listed(file: [u8]) -> Text {
  read(file, :first, none).chain.residues.keys().sorted().map(label => "{label}").join(" ")
}

test "a ligand isn't a residue, even if it comes before the chain's TER" {
  file = """
    ATOM      1  CA  GLY A   1       0.000   0.000   0.000
    HETATM    2  CA  SAH A 301       0.000   6.000   0.000
    TER
    """
  expect listed(file) == "1"
}

test "a modified residue counts, even if it comes just after a TER that marks a break" {
  file = """
    ATOM      1  CA  GLY A   1       0.000   0.000   0.000
    TER
    HETATM    2  CA  MSE A   5      10.000   0.000   0.000
    ATOM      3  CA  GLY A   6      13.800   0.000   0.000
    """
  expect listed(file) == "1 5 6"
}

// An UNK on the x axis, so only its kind of record and its bonds say whether it's a residue.
fn atom(number: Int, x: F64) -> Record {
  Record { ..record_at(number, (x, 0.0, 0.0)), name: "UNK", occupancy: none }
}

fn hetatm(number: Int, x: F64) -> Record { Record { ..atom(number, x), is_hetero: true } }

const nameless_columns = "group_PDB label_atom_id label_seq_id auth_seq_id Cartn_x Cartn_y Cartn_z"

type Link = plain | modified | modified_around_gap
type Links = List<Link> where it.size <= 30

// Each stretch between the gaps has an ATOM.
fn linked_records(links: Links) -> List<Record> {
  kinds = links.map(link => match link {
    :plain => "ATOM"
    :modified => "HETATM"
    :modified_around_gap => "ATOM HETATM gap HETATM ATOM"
  })

  var records = List<Record>()
  for at, kind in "{kinds.join(" ")} ATOM HETATM".words().list() {
    if kind != "gap" {
      records.push(Record { ..atom(at + 1, 3.8 * F64(at)), is_hetero: kind == "HETATM" })
    }
  }

  records
}

// Programs disagree about where TER goes, and about which HETATMs have a label_seq_id.
fn draw_dialect(records: [Record], edit rng: random.Rng) -> List<Record> {
  records.map(record => Record {
    ..record,
    is_before_ter: rng.below(2) == 0,
    has_serial: not record.is_hetero or rng.below(2) == 0,
  })
}

test "a chain has its modified residues and no ligand, however the file sets them apart" (
  links: Links,
  is_shuffled: Bool,
  seed: u64,
) {
  residues = linked_records(links)

  // One amino acid, and a dipeptide.
  ligands = [(301, -5.0), (302, -20.0), (303, -23.8)]
  var records = residues + ligands.map(((number, x)) => hetatm(number, x))
  var rng = random.new(seed)
  if is_shuffled { rng.shuffle(edit records) }

  expected = residues.map(record => "{record.label}").join(" ")
  expect listed(mmcif_of(draw_dialect(records, edit rng), nameless_columns)) == expected
  expect listed(pdb_of(draw_dialect(records, edit rng))) == expected
}

test "HETATMs count if they're within 4.3 Å of a plain residue, or three are linked" {
  (positions, expected) = each(
    ("4.3", "1 2"),
    ("4.301", "1"),
    ("4.3 8.6", "1 2 3"),
    ("20 23.8", "1"),
    ("20 23.8 27.6", "1 2 3 4"),
  )
  var records: List<Record> = [atom(1, 0.0)], rng = random.new(0)
  for position in positions.words() {
    x = position.to_float() else panic("it's a number")
    records.push(hetatm(records.size + 1, x))
  }

  expect listed(pdb_of(draw_dialect(records, edit rng))) == expected
}

test "a ligand with a chain of its own isn't the file's first chain" {
  file = """
    HETATM    1  CA  GLU A   1       0.000   4.000   0.000
    ATOM      2  CA  GLY B   7       0.000   0.000   0.000
    """
  expect listed(file) == "7"
}

test "a byte order mark doesn't cost the first residue" {
  file = """
    ATOM      1  CA  GLY A   1       0.000   0.000   0.000
    ATOM      2  CA  GLY A   2       3.800   0.000   0.000
    """
  expect listed("\u{feff}{file}") == "1 2"
}

test "a comment after a column's name doesn't renumber the chain" {
  var rng = random.new(0)
  file = mmcif_of(draw_dialect(linked_records([]), edit rng), nameless_columns)
  expect listed(file.replace("auth_seq_id", "auth_seq_id # as in the paper")) == "1 2"
}

test "a file reads the same whichever way an editor saved it" {
  var rng = random.new(0)
  records = draw_dialect(linked_records([:modified_around_gap]), edit rng)
  file = each(pdb_of(records), mmcif_of(records, nameless_columns))
  saved = each("", "\u{feff}") + file.replace("\n", each("\n", "\r\n", "\r", "  \n\n"))
  expect read(saved, :first, none) == read(file, :first, none)
}

// Each pair is some text of an mmCIF file, and another way to write it.
const respellings: List<(Text, Text)> = [
  ("data_made\n", "data_made\n_revision.item '_atom_site.occupancy'\n"),
  ("loop_\n", "loop_ "),
  ("\n_atom_site.auth", " _atom_site.auth"),
  ("Cartn_z\n", "Cartn_z\t"),
  (" CA ", "\n'CA' "),
  ("\n", " # a comment\n"),
  ("\n", "\n  "),
  ("data_", "DATA_"),
  ("loop_", "LOOP_"),
  ("_atom_site.auth", "_ATOM_SITE.AUTH"),
]

test "an mmCIF file reads the same however it's laid out" (choices: [Bool; 10]) {
  var rng = random.new(0)
  file = mmcif_of(draw_dialect(linked_records([:modified_around_gap]), edit rng), nameless_columns)
    + "loop_\n_next.id\n1\n"
  var respelled = copy file
  for at, (plain, other) in respellings {
    if choices[at] { respelled = respelled.replace(plain, other) }
  }

  expect read(respelled, :first, none) == read(file, :first, none)
}

test "a chain's numbers are listed where they first have an ATOM record in that chain and model" {
  file = """
    HETATM    1  CA AMSE A   2       3.800   0.000   0.000  0.70
    ATOM      2  CA  GLY B   1       0.000   0.000   0.000
    ATOM      3  CA  GLY A   9A     30.000   0.000   0.000
    ATOM      4  CA  GLY A   1       0.000   0.000   0.000
    ATOM      5  CA BMET A   2       3.800   0.000   0.000  0.30
    HETATM    6  CA  MSE A   3       7.600   0.000   0.000
    ATOM      7  CA  GLY A   9      33.800   0.000   0.000
    MODEL        2
    ATOM      1  CA  GLY A   5       0.000   0.000   0.000
    """
  expect read(file, :first, none).chain.listed == [9, 1, 2]
}

test "alternate places that are equally occupied give one residue, whichever is listed first" {
  a = "ATOM      1  CA ASER A   1       0.000   0.000   0.000  0.50\n"
  b = "ATOM      2  CA BSER A   1       0.400   0.000   0.000  0.50\n"
  expect read(b + a, :first, none) == read(a + b, :first, none)
}

test "a modified residue counts, whichever of its neighbor's alternate places is listed first" {
  a = "ATOM      1  CA ASER A   1       0.000   0.000   0.000  0.30\n"
  b = "ATOM      2  CA BSER A   1       0.600   0.000   0.000  0.70\n"
  modified = "HETATM    3  CA  MSE A   2       4.400   0.000   0.000\n"
  expect listed(a + b + modified) == "1 2" and listed(b + a + modified) == "1 2"
}

// Eight residues in a line, about a bond apart. Some are modified or have alternate places, and
// some share their number with a ligand.
fn draw_records(edit rng: random.Rng) -> List<Record> {
  var records = List<Record>()
  for number in 1..=8 {
    for alternate in (if rng.below(2) == 0 { " " } else { "ABC" }).chars {
      place = Record {
        ..record_at(number, (3.8 * F64(number) + rng.float(), 0.0, 0.0)),
        name: "MET",
        alternate,
        occupancy: [0.3, 0.4][rng.below(2)],
      }

      records.push(if number > 1 and rng.below(2) == 0 { place.modified() } else { place })
    }

    if rng.below(4) == 0 {
      records.push(ligand_at("SAH", number, (0.0, 10.0 * F64(number), 0.0)))
    }
  }

  records
}

// Matching and contacts use nothing else of a file.
test "a chain has the same residues in the same places, however its records are shuffled" (
  seed: u64,
) {
  var rng = random.new(seed)
  var records = draw_records(edit rng)
  expected = read(pdb_of(records), :first, none).chain.residues
  rng.shuffle(edit records)
  expect read(pdb_of(records), :first, none).chain.residues == expected
}

test "swapping the letters of alternate places changes nothing, unless their occupancies tie" (
  seed: u64,
) {
  var rng = random.new(seed)
  var records = draw_records(edit rng)

  // A residue has at most three places, listed together, so this breaks its ties.
  for at, edit record in records {
    record.occupancy = record.occupancy.map(share => share + 0.01 * F64(at % 3))
  }

  (one, other) = each(('A', 'B'), ('A', 'C'), ('B', 'C'))
  swaps: Map<Char, Char> = Map.of_pairs([(one, other), (other, one)])
  swapped = records.map(record => {
    Record { ..record, alternate: swaps.get(record.alternate) else record.alternate }
  })

  expect read(pdb_of(swapped), :first, none) == read(pdb_of(records), :first, none)
}

// Returns the chain's labels, or none if it's refused for repeating one.
fn outcome(records: [Record], edit rng: random.Rng) -> Text? {
  written = draw_dialect(records, edit rng)
  file = if rng.below(2) == 0 { pdb_of(written) } else { mmcif_of(written, nameless_columns) }
  listed(file) catch BadLine { problem: :repeated_label, .. } { return none }
}

test "twin HETATMs are refused just if one would count alone, in any order" (seed: u64) {
  var rng = random.new(seed)
  var records: List<Record> = [atom(1, 3.8)]
  var choices: List<List<Record>> = [records], repeated = List<Text>()
  for number in 2..=6 {
    twins = List.filled_by(if rng.below(3) == 0 { 2 } else { 1 }, _ => {
      hetatm(number, 3.8 * F64(number + rng.below(3)))
    })

    records.extend(twins)
    choices = choices.flat_map(chosen => twins.map(twin => chosen + [twin]))
    if twins.size > 1 { repeated.push("{number}") }
  }

  alone = choices.map(chosen => listed(pdb_of(draw_dialect(chosen, edit rng))))
  rng.shuffle(edit records)
  found = outcome(records, edit rng)
  if alone.any(labels => repeated.any(number => labels.contains(number))) {
    expect found is none
  } else {
    expect alone.all(labels => found == labels)
  }
}

test "twin ligands don't make a chain by being linked to each other" {
  var records: List<Record> = [atom(1, 0.0)], rng = random.new(0)
  for (number, x) in [(301, 20.0), (302, 23.8), (302, 27.6), (303, 31.4)] {
    records.push(hetatm(number, x))
  }

  expect outcome(records, edit rng) == "1" and outcome(records.reversed(), edit rng) == "1"
}

test "twins in another chain don't get the chosen one refused" {
  file = """
    ATOM      1  CA  GLY A   7       0.000   0.000   0.000
    ATOM      2  CA  GLY B   1       0.000   0.000   0.000
    HETATM    3  CA  MSE B   2       3.800   0.000   0.000
    HETATM    4  CA  MSE B   2      50.000   0.000   0.000
    """
  expect listed(file) == "7"
  expect read(file, :named("B"), none) fails BadLine { line: 4, problem: :repeated_label }
}
