// Writes chains as PDB and mmCIF files, for the other tests.
import ./chain { Label }
import ./shapes { Place }

// An alpha carbon of chain A. A modified residue is MSE in a HETATM record, and any other is ALA.
pub data Record { label: Label, place: Place, is_modified: Bool = false }

pub fn numbered(first: Int, last: Int) -> List<Label> {
  List.filled_by(last - first + 1, at => Label { number: i32(first + at) })
}

pub fn records_of(labels: [Label], places: [Place]) -> List<Record> {
  List.filled_by(labels.size, at => Record { label: labels[at], place: places[at] })
}

// Another protein is fused in between 20 and 21.
pub fn fusion(places: [Place]) -> List<Record> {
  records_of(numbered(1, 20) + numbered(1001, 1020) + numbered(21, 40), places)
}

fn kind_and_name(record: Record) -> (Str, Str) {
  if record.is_modified { ("HETATM", "MSE") } else { ("ATOM  ", "ALA") }
}

pub fn pdb_of(records: [Record]) -> Text {
  var text = ""
  for record in records {
    (kind, name) = kind_and_name(record)
    label = "{record.label.number}{record.label.insertion}".pad_start(5)
    (x, y, z) = record.place
    place = [x, y, z].map(coordinate => coordinate.to_fixed(3).pad_start(8)).join("")
    text.add("{kind}    1  CA  {name} A{label}   {place}\n")
  }

  text
}

pub fn mmcif_of(records: [Record]) -> Text {
  var text = "data_made\nloop_\n"
  for name in "group_PDB label_atom_id label_comp_id label_seq_id auth_seq_id".words() {
    text.add("_atom_site.{name}\n")
  }

  for name in "pdbx_PDB_ins_code Cartn_x Cartn_y Cartn_z".words() {
    text.add("_atom_site.{name}\n")
  }

  for at, record in records {
    (kind, name) = kind_and_name(record)
    code = if record.label.insertion == ' ' { '?' } else { record.label.insertion }
    (x, y, z) = record.place
    place = [x, y, z].map(coordinate => coordinate.to_fixed(3)).join(" ")
    text.add("{kind} CA {name} {at + 1} {record.label.number} {code} {place}\n")
  }

  text
}
