// Chains whose files say as little as they can, for the tests of reading them.
import random
import ./files { Record, record_at }
import ./structure

// An UNK on the x axis, so only its kind of record and its bonds say whether it's a residue.
pub fn atom(number: Int, x: F64) -> Record {
  Record { ..record_at(number, (x, 0.0, 0.0)), name: "UNK", occupancy: none }
}

pub fn hetatm(number: Int, x: F64) -> Record { Record { ..atom(number, x), is_hetero: true } }

pub const nameless_columns =
  "group_PDB label_atom_id label_seq_id auth_seq_id Cartn_x Cartn_y Cartn_z"

pub type Link = plain | modified | modified_around_gap

pub type Links = List<Link> where it.size <= 30

// Each stretch between the gaps has an ATOM.
pub fn linked_records(links: Links) -> List<Record> {
  kinds = links.map(link => match link {
    :plain => "ATOM"
    :modified => "HETATM"
    :modified_around_gap => "ATOM HETATM gap HETATM ATOM"
  })

  var records = List<Record>()
  for at, kind in "{kinds.join(" ")} ATOM HETATM".words().list() {
    if kind != "gap" {
      records.push(Record { ..atom(at + 1, 3.8 * F64(at)), is_hetero: kind == "HETATM" })
    }
  }

  records
}

// Programs disagree about where TER goes, and about which HETATMs have a label_seq_id.
pub fn draw_dialect(records: [Record], edit rng: random.Rng) -> List<Record> {
  records.map(record => Record {
    ..record,
    is_before_ter: rng.below(2) == 0,
    has_serial: not record.is_hetero or rng.below(2) == 0,
  })
}

// The labels of the residues that are read from the file's first chain.
pub fn labels_in(file: [u8]) -> Text {
  residues = structure.read(file, :first, none).chain.residues
  residues.keys().sorted().map(label => "{label}").join(" ")
}
