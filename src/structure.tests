import random
import ./chain { BadLine }

const ensemble = """
  MODEL        1
  ATOM      1  CA  GLY H   1       0.000   0.000   0.000
  ATOM      2  CA  GLY L   1       0.000   0.000   0.000
  MODEL        2
  ATOM      1  CA  GLY X   1       0.000   0.000   0.000
  """

const bare_mmcif = """
  data_bare
  loop_
  _atom_site.label_atom_id
  _atom_site.label_seq_id
  _atom_site.Cartn_x
  _atom_site.Cartn_y
  _atom_site.Cartn_z
  CA 1 0 0 0
  """

test "the first chain of the first model is read, unless another is chosen" {
  expect read(ensemble, :first, none).title("in/a.pdb") == "a.pdb:H#1"
  expect read(ensemble, :named_or_only("L"), none).title("a.pdb") == "a.pdb:L#1"
  expect read(ensemble, :named_or_only("L"), 2).title("a.pdb") == "a.pdb:X#2"
  expect read(bare_mmcif, :first, none).title("a.cif") == "a.cif"
}

test "a chain or a model that isn't there is never replaced by another" {
  expect read(ensemble, :named("L"), 2) fails NotFound.no_chain(_, _)
  expect read(ensemble, :named_or_only("X"), 1) fails NotFound.no_chain(_, _)
  expect read(ensemble, :first, 3) fails NotFound.no_model(3, _)
  expect read("not a structure", :first, none) fails NotFound.no_residues
}

fn listed(file: [u8]) -> Text {
  read(file, :first, none).chain.residues.keys().sorted().map(label => "{label}").join(" ")
}

test "a ligand isn't a residue, even if it comes before the chain's TER" {
  file = """
    ATOM      1  CA  GLY A   1       0.000   0.000   0.000
    HETATM    2  CA  SAH A 301       0.000   6.000   0.000
    TER
    """
  expect listed(file) == "1"
}

test "a modified residue counts, even if it comes just after a TER that marks a break" {
  file = """
    ATOM      1  CA  GLY A   1       0.000   0.000   0.000
    TER
    HETATM    2  CA  MSE A   5      10.000   0.000   0.000
    ATOM      3  CA  GLY A   6      13.800   0.000   0.000
    """
  expect listed(file) == "1 5 6"
}

// An alpha carbon on the x axis.
data Record { kind: Text, number: Int, x: F64 }

type Link = plain | modified | modified_around_gap
type Links = List<Link> where it.size <= 30

// Each stretch between the gaps has a plain residue.
fn records_of(links: Links) -> List<Record> {
  kinds = links.map(link => match link {
    :plain => "ATOM"
    :modified => "HETATM"
    :modified_around_gap => "ATOM HETATM gap HETATM ATOM"
  })

  var records = List<Record>()
  for at, kind in "{kinds.join(" ")} ATOM HETATM".words().list() {
    if kind != "gap" {
      records.push(Record { kind, number: at + 1, x: 3.8 * F64(at) })
    }
  }

  records
}

// Programs disagree about where TER goes, so it may follow any record.
fn pdb_of(records: [Record], edit rng: random.Rng) -> Text {
  var text = ""
  for Record { kind, number, x } in records {
    (label, position) = ("{number}".pad_start(4), x.to_fixed(3).pad_start(8))
    text.add("{kind.pad_end(6)}    1  CA  UNK A{label}    {position}   0.000   0.000\n")
    if rng.below(2) == 0 { text.add("TER\n") }
  }

  text
}

// They disagree about which HETATMs have a label_seq_id, too.
fn mmcif_of(records: [Record], edit rng: random.Rng) -> Text {
  var text = "data_made\nloop_\n"
  for name in "group_PDB label_atom_id label_seq_id auth_seq_id Cartn_x Cartn_y Cartn_z".words() {
    text.add("_atom_site.{name}\n")
  }

  for at, Record { kind, number, x } in records {
    serial = if kind == "HETATM" and rng.below(2) == 0 { "." } else { "{at + 501}" }
    text.add("{kind} CA {serial} {number} {x} 0 0\n")
  }

  text
}

test "a chain has its modified residues and no ligand, however the file sets them apart" (
  links: Links,
  is_shuffled: Bool,
  seed: u64,
) {
  residues = records_of(links)

  // One amino acid, and a dipeptide.
  ligands = [(301, -5.0), (302, -20.0), (303, -23.8)]
  var records = residues + ligands.map(((number, x)) => Record { kind: "HETATM", number, x })
  var rng = random.new(seed)
  if is_shuffled { rng.shuffle(edit records) }

  expected = residues.map(record => "{record.number}").join(" ")
  expect listed(mmcif_of(records, edit rng)) == expected
  expect listed(pdb_of(records, edit rng)) == expected
}

test "HETATMs count if they're within 4.3 Å of a plain residue, or three are linked" {
  (positions, expected) = each(
    ("4.3", "1 2"),
    ("4.301", "1"),
    ("4.3 8.6", "1 2 3"),
    ("20 23.8", "1"),
    ("20 23.8 27.6", "1 2 3 4"),
  )
  var records: List<Record> = [Record { kind: "ATOM", number: 1, x: 0.0 }], rng = random.new(0)
  for position in positions.words() {
    x = position.to_float() else panic("it's a number")
    records.push(Record { kind: "HETATM", number: records.size + 1, x })
  }

  expect listed(pdb_of(records, edit rng)) == expected
}

test "a ligand with a chain of its own isn't the file's first chain" {
  file = """
    HETATM    1  CA  GLU A   1       0.000   4.000   0.000
    ATOM      2  CA  GLY B   7       0.000   0.000   0.000
    """
  expect listed(file) == "7"
}

test "a byte order mark doesn't cost the first residue" {
  file = """
    ATOM      1  CA  GLY A   1       0.000   0.000   0.000
    ATOM      2  CA  GLY A   2       3.800   0.000   0.000
    """
  expect listed("\u{feff}{file}") == "1 2"
}

test "a comment after a column's name doesn't renumber the chain" {
  var rng = random.new(0)
  file = mmcif_of(records_of([]), edit rng)
  expect listed(file.replace("auth_seq_id", "auth_seq_id # as in the paper")) == "1 2"
}

test "a file reads the same whichever way an editor saved it" {
  var rng = random.new(0)
  records = records_of([:modified_around_gap])
  file = if each(false, true) { pdb_of(records, edit rng) } else { mmcif_of(records, edit rng) }
  saved = each("", "\u{feff}") + file.replace("\n", each("\n", "\r\n", "\r", "  \n\n"))
  expect read(saved, :first, none) == read(file, :first, none)
}

// Each pair is some text of an mmCIF file, and another way to write it.
const respellings: List<(Text, Text)> = [
  ("data_made\n", "data_made\n_revision.item '_atom_site.occupancy'\n"),
  ("loop_\n", "loop_ "),
  ("\n_atom_site.auth", " _atom_site.auth"),
  ("Cartn_z\n", "Cartn_z\t"),
  (" CA ", "\n'CA' "),
  ("\n", " # a comment\n"),
  ("\n", "\n  "),
  ("data_", "DATA_"),
  ("loop_", "LOOP_"),
  ("_atom_site.auth", "_ATOM_SITE.AUTH"),
]

test "an mmCIF file reads the same however it's laid out" (choices: [Bool; 10]) {
  var rng = random.new(0)
  file = mmcif_of(records_of([:modified_around_gap]), edit rng) + "loop_\n_next.id\n1\n"
  var respelled = copy file
  for at, (plain, other) in respellings {
    if choices[at] { respelled = respelled.replace(plain, other) }
  }

  expect read(respelled, :first, none) == read(file, :first, none)
}

test "a chain's numbers are listed where they first have an ATOM record in that chain and model" {
  file = """
    HETATM    1  CA AMSE A   2       3.800   0.000   0.000  0.70
    ATOM      2  CA  GLY B   1       0.000   0.000   0.000
    ATOM      3  CA  GLY A   9A     30.000   0.000   0.000
    ATOM      4  CA  GLY A   1       0.000   0.000   0.000
    ATOM      5  CA BMET A   2       3.800   0.000   0.000  0.30
    HETATM    6  CA  MSE A   3       7.600   0.000   0.000
    ATOM      7  CA  GLY A   9      33.800   0.000   0.000
    MODEL        2
    ATOM      1  CA  GLY A   5       0.000   0.000   0.000
    """
  expect read(file, :first, none).chain.listed == [9, 1, 2]
}

test "alternate places that are equally occupied give one residue, whichever is listed first" {
  a = "ATOM      1  CA ASER A   1       0.000   0.000   0.000  0.50\n"
  b = "ATOM      2  CA BSER A   1       0.400   0.000   0.000  0.50\n"
  expect read(b + a, :first, none) == read(a + b, :first, none)
}

test "a modified residue counts, whichever of its neighbor's alternate places is listed first" {
  a = "ATOM      1  CA ASER A   1       0.000   0.000   0.000  0.30\n"
  b = "ATOM      2  CA BSER A   1       0.600   0.000   0.000  0.70\n"
  modified = "HETATM    3  CA  MSE A   2       4.400   0.000   0.000\n"
  expect listed(a + b + modified) == "1 2" and listed(b + a + modified) == "1 2"
}

// Eight residues in a line, about a bond apart. Some are modified or have alternate places, and
// some share their number with a ligand.
fn draw_lines(edit rng: random.Rng) -> List<Text> {
  var lines = List<Text>()
  for number in 1..=8 {
    for alternate in (if rng.below(2) == 0 { " " } else { "ABC" }).chars {
      (kind, name) = if number > 1 and rng.below(2) == 0 {
        ("HETATM", "MSE")
      } else {
        ("ATOM  ", "MET")
      }

      x = (3.8 * F64(number) + rng.float()).to_fixed(3).pad_start(8)
      lines.push(
        "{kind}    1  CA {alternate}{name} A   {number}    {x}   0.000   0.000  0.{3 + rng.below(2)}0\n"
      )
    }

    if rng.below(4) == 0 {
      y = "{10 * number}.000"
      lines.push("HETATM    1  CA  SAH A   {number}       0.000  {y}   0.000  1.00\n")
    }
  }

  lines
}

// Matching and contacts use nothing else of a file.
test "a chain has the same residues in the same places, however its records are shuffled" (
  seed: u64,
) {
  var rng = random.new(seed)
  var lines = draw_lines(edit rng)
  expected = read(lines.join(""), :first, none).chain.residues
  rng.shuffle(edit lines)
  expect read(lines.join(""), :first, none).chain.residues == expected
}

test "swapping the letters of alternate places changes nothing, unless their occupancies tie" (
  seed: u64,
) {
  var rng = random.new(seed)
  lines = draw_lines(edit rng)

  // More decimals break the ties.
  file =
    List.filled_by(lines.size, at => "{lines[at][..54]}{lines[at][56..60]}{at + 10}\n").join("")
  (one, other) = each(("CA A", "CA B"), ("CA A", "CA C"), ("CA B", "CA C"))
  swapped = file.replace(one, "#").replace(other, one).replace("#", other)
  expect read(swapped, :first, none) == read(file, :first, none)
}

// Returns the chain's labels, or none if it's refused for repeating one.
fn outcome(records: [Record], edit rng: random.Rng) -> Text? {
  file = if rng.below(2) == 0 { pdb_of(records, edit rng) } else { mmcif_of(records, edit rng) }
  listed(file) catch BadLine { problem: :repeated_label, .. } { return none }
}

test "twin HETATMs are refused just if one would count alone, in any order" (seed: u64) {
  var rng = random.new(seed)
  var records: List<Record> = [Record { kind: "ATOM", number: 1, x: 3.8 }]
  var choices: List<List<Record>> = [records], repeated = List<Text>()
  for number in 2..=6 {
    twins = List.filled_by(if rng.below(3) == 0 { 2 } else { 1 }, _ => {
      Record { kind: "HETATM", number, x: 3.8 * F64(number + rng.below(3)) }
    })

    records.extend(twins)
    choices = choices.flat_map(chosen => twins.map(twin => chosen + [twin]))
    if twins.size > 1 { repeated.push("{number}") }
  }

  alone = choices.map(chosen => listed(pdb_of(chosen, edit rng)))
  rng.shuffle(edit records)
  found = outcome(records, edit rng)
  if alone.any(labels => repeated.any(number => labels.contains(number))) {
    expect found is none
  } else {
    expect alone.all(labels => found == labels)
  }
}

test "twin ligands don't make a chain by being linked to each other" {
  var records: List<Record> = [Record { kind: "ATOM", number: 1, x: 0.0 }], rng = random.new(0)
  for (number, x) in [(301, 20.0), (302, 23.8), (302, 27.6), (303, 31.4)] {
    records.push(Record { kind: "HETATM", number, x })
  }

  expect outcome(records, edit rng) == "1" and outcome(records.reversed(), edit rng) == "1"
}

test "twins in another chain don't get the chosen one refused" {
  file = """
    ATOM      1  CA  GLY A   7       0.000   0.000   0.000
    ATOM      2  CA  GLY B   1       0.000   0.000   0.000
    HETATM    3  CA  MSE B   2       3.800   0.000   0.000
    HETATM    4  CA  MSE B   2      50.000   0.000   0.000
    """
  expect listed(file) == "7"
  expect read(file, :named("B"), none) fails BadLine { line: 4, problem: :repeated_label }
}
