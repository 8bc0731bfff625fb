// Writes chains as PDB and mmCIF files, for the other tests.
import ./chain { Label }
import ./shapes { Position }

pub const closed: [u8] = embed "../samples/closed.pdb"
pub const open: [u8] = embed "../samples/open.pdb"

// An alpha carbon.
pub data Record {
  label: Label,
  position: Position,
  name: Text = "ALA",
  is_hetero: Bool = false,
  alternate: Char = ' ',
  occupancy: F64? = 1.0,
  chain_id: Char = 'A',         // only written in PDB
  element: Text = "",           // only written in PDB
  is_before_ter: Bool = false,  // only written in PDB
  has_serial: Bool = true,      // In mmCIF, it has a label_seq_id.
}

pub fn Record.modified(self) -> Record { Record { ..self, name: "MSE", is_hetero: true } }

fn Record.kind(self) -> Str {
  if @is_hetero { "HETATM" } else { "ATOM" }
}

pub fn numbered(first: Int, last: Int) -> List<Label> {
  List.filled_by(last - first + 1, at => Label { number: i32(first + at) })
}

pub fn record_at(number: Int, position: Position) -> Record {
  Record { label: Label { number: i32(number) }, position }
}

pub fn ligand_at(name: Str, number: Int, position: Position) -> Record {
  Record { ..record_at(number, position), name, is_hetero: true }
}

pub fn records_of(labels: [Label], positions: [Position]) -> List<Record> {
  List.filled_by(labels.size, at => Record { label: labels[at], position: positions[at] })
}

// Residue n is at (3.8n, 0, 0).
pub fn in_line(labels: [Label]) -> List<Record> {
  labels.map(label => Record { label, position: (3.8 * F64(label.number), 0.0, 0.0) })
}

// Another protein is fused in between 20 and 21.
pub fn fusion(positions: [Position]) -> List<Record> {
  records_of(numbered(1, 20) + numbered(1001, 1020) + numbered(21, 40), positions)
}

// The test that calls this runs once for each format.
pub fn in_either_format(records: [Record]) -> Text {
  if each(false, true) { pdb_of(records) } else { mmcif_of(records) }
}

pub fn pdb_of(records: [Record]) -> Text {
  var text = ""
  for record in records {
    text.add("{record.pdb_line().trim_end()}\n")
    if record.is_before_ter { text.add("TER\n") }
  }

  text
}

fn Record.pdb_line(self) -> Text {
  name = "{@alternate}{@name.pad_start(3)}"
  label = "{@label.number}{@label.insertion}".pad_start(5)
  (x, y, z) = @position
  position = [x, y, z].map(coordinate => coordinate.to_fixed(3).pad_start(8)).join("")
  ending = (@occupancy?.to_fixed(2) else "").pad_start(6) + @element.pad_start(18)
  "{@kind().pad_end(6)}    1  CA {name} {@chain_id}{label}   {position}{ending}"
}

pub const usual_columns = """
  group_PDB label_atom_id label_comp_id label_seq_id auth_seq_id pdbx_PDB_ins_code label_alt_id
  Cartn_x Cartn_y Cartn_z occupancy
  """

pub fn mmcif_of(records: [Record], columns: Str = usual_columns) -> Text {
  var text = "data_made\nloop_\n"
  for column in columns.words() { text.add("_atom_site.{column}\n") }
  for at, record in records {
    // The serial numbers start high, so that a test notices if they're read as the author's.
    values = columns.words().map(column => record.mmcif_value(column, at + 501))
    text.add("{values.join(" ")}\n")
  }

  text
}

fn Record.mmcif_value(self, column: Str, serial: Int) -> Text {
  match column {
    "group_PDB" => @kind()
    "label_atom_id" | "auth_atom_id" => "CA"
    "label_comp_id" | "auth_comp_id" => or_unknown(@name)
    "label_seq_id" => if @has_serial { "{serial}" } else { "." }
    "auth_seq_id" => "{@label.number}"
    "pdbx_PDB_ins_code" => or_unknown("{@label.insertion}")
    "label_alt_id" => or_unknown("{@alternate}")
    "Cartn_x" => @position.0.to_fixed(3)
    "Cartn_y" => @position.1.to_fixed(3)
    "Cartn_z" => @position.2.to_fixed(3)
    "occupancy" => @occupancy?.to_fixed(2) else "?"
    else => panic("there's no column {column}")
  }
}

fn or_unknown(value: Str) -> Text {
  if value.is_blank() { "?" } else { value }
}
