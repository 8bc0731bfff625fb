// Writes chains as PDB and mmCIF files, for the other tests.
import ./chain { Label }
import ./shapes { Position }

// An alpha carbon of chain A.
pub data Record {
  label: Label,
  position: Position,
  name: Text = "ALA",
  is_hetero: Bool = false,
  alternate: Char = ' ',
  occupancy: F64 = 1.0,
}

pub fn Record.modified(self) -> Record { Record { ..self, name: "MSE", is_hetero: true } }

fn Record.kind(self) -> Str {
  if @is_hetero { "HETATM" } else { "ATOM  " }
}

pub fn numbered(first: Int, last: Int) -> List<Label> {
  List.filled_by(last - first + 1, at => Label { number: i32(first + at) })
}

pub fn records_of(labels: [Label], positions: [Position]) -> List<Record> {
  List.filled_by(labels.size, at => Record { label: labels[at], position: positions[at] })
}

// Another protein is fused in between 20 and 21.
pub fn fusion(positions: [Position]) -> List<Record> {
  records_of(numbered(1, 20) + numbered(1001, 1020) + numbered(21, 40), positions)
}

pub fn pdb_of(records: [Record]) -> Text {
  var text = ""
  for record in records {
    name = "{record.alternate}{record.name.pad_start(3)}"
    label = "{record.label.number}{record.label.insertion}".pad_start(5)
    (x, y, z) = record.position
    position = [x, y, z].map(coordinate => coordinate.to_fixed(3).pad_start(8)).join("")
    text.add(
      "{record.kind()}    1  CA {name} A{label}   {position}  {record.occupancy.to_fixed(2)}\n"
    )
  }

  text
}

pub fn mmcif_of(records: [Record]) -> Text {
  var text = "data_made\nloop_\n"
  for name in "group_PDB label_atom_id label_comp_id label_seq_id auth_seq_id".words() {
    text.add("_atom_site.{name}\n")
  }

  for name in "pdbx_PDB_ins_code label_alt_id Cartn_x Cartn_y Cartn_z occupancy".words() {
    text.add("_atom_site.{name}\n")
  }

  for at, record in records {
    label = "{record.label.number} {or_unknown(record.label.insertion)}"
    alternate = or_unknown(record.alternate)
    (x, y, z) = record.position
    position = [x, y, z].map(coordinate => coordinate.to_fixed(3)).join(" ")
    text.add("{record.kind()} CA {record.name} {at + 1} {label} ")
    text.add("{alternate} {position} {record.occupancy}\n")
  }

  text
}

// It has no group_PDB column, so every row reads as an ATOM.
pub fn ungrouped_mmcif_of(records: [Record]) -> Text {
  mmcif_of(records).replace("_atom_site.group_PDB\n", "").replace("HETATM", "").replace("ATOM", "")
}

fn or_unknown(code: Char) -> Char {
  if code == ' ' { '?' } else { code }
}
