// These draw a chain whose residues are known, write it as programs might, and read it back.
import random
import ./chain { Chain, Label, Residue }
import ./files { Record, mmcif_of, pdb_of }
import ./structure

const standard_names =
  "GLY ALA VAL LEU ILE PRO PHE TRP MET SER THR CYS TYR ASN GLN ASP GLU LYS ARG HIS UNK"

fn draw_word(words: Str, edit rng: random.Rng) -> Text {
  choices = words.words().list()
  choices[rng.below(choices.size)]
}

// A standard residue in an ATOM record, or else anything that could also be a ligand.
fn draw_record(label: Label, x: F64, is_standard: Bool, edit rng: random.Rng) -> Record {
  is_hetero = not is_standard and rng.below(2) == 0
  has_standard_name = is_standard or (is_hetero and rng.below(4) == 0)
  name = draw_word(if has_standard_name { standard_names } else { "MSE HIE CYX DAL" }, edit rng)
  Record { label, place: (x, 0.0, 0.0), name, is_hetero }
}

// `residues` has the record that has to be used for each residue.
data Protein { records: List<Record> = [], residues: List<Record> = [] }

// Up to four bonded stretches, with gaps between them. The first one always counts.
fn draw_protein(edit rng: random.Rng) -> Protein {
  var protein = Protein {}, label = Label { number: 0 }, x = 0.0
  for rank in 0..1 + rng.below(4) {
    are_standard =
      List.filled_by((if rank == 0 { 3 } else { 1 }) + rng.below(4), _ => rng.below(3) == 0)
    for is_standard in are_standard {
      label.number += 1
      x += 3.8
      record = draw_record(label, x, is_standard, edit rng)
      protein.records.push(record)
      if are_standard.has(true) or are_standard.size >= 3 { protein.residues.push(record) }
    }

    x += 0.6
  }

  protein
}

// Ligands and ions that are numbered after the chain, and are bonded to nothing.
fn draw_ligands(edit rng: random.Rng) -> List<Record> {
  List.filled_by(1 + rng.below(4), at => Record {
    label: Label { number: i32(301 + at) },
    place: (F64(rng.below(60)), 0.0, 5.0 * F64(at + 1)),
    name: draw_word("SAH SAM CAL", edit rng),
    is_hetero: rng.below(2) == 0,
  })
}

fn Protein.expected(self) -> Map<Label, Residue> {
  Map.of(@residues, record => {
    (x, y, z) = record.place
    position = geometry.Point.at(x, y, z) else panic("it's in range")
    (record.label, Residue { name: record.name, position })
  })
}

type Format = pdb | mmcif

fn Format.read_back(self, records: [Record]) -> Chain {
  file = if self is :pdb { pdb_of(records) } else { mmcif_of(records) }
  structure.read(file, :first, none).chain
}

test "a chain has just its residues, whichever records they and its ligands are in" (
  seed: u64,
  format: Format,
) {
  var rng = random.new(seed)
  protein = draw_protein(edit rng)
  var records = protein.records + draw_ligands(edit rng)
  rng.shuffle(edit records)
  found = format.read_back(records)
  expect found.residues == protein.expected()

  ordering = records.filter(record => protein.residues.has(record) and not record.is_hetero)
  expect found.listed == ordering.map(record => record.label.number)
}

test "every standard amino acid counts by itself in an ATOM record" (format: Format) {
  for name in standard_names.words() {
    lone = Record { label: Label { number: 1 }, place: (0.0, 0.0, 0.0), name }
    expect format.read_back([lone]).residues.size == 1
  }
}
