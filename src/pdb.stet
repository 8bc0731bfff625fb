// Reads the alpha carbons of a PDB file, whose fields are in fixed columns.
import ./chain { Atom, BadLine, Label, Residue }

pub fn alpha_carbons(contents: [u8]) -> List<Atom> {
  var atoms = List<Atom>(), model = 1, line = 0
  for record in contents.split('\n') {
    line += 1
    if record.strip_prefix("MODEL") is some(rest) {
      model = rest.words().first()?.to_int() else fail BadLine { line, problem: :bad_model }
    } else if is_alpha_carbon(record) {
      atoms.push(parse_atom(record.trim_end(), line, model))
    }
  }

  atoms
}

// A calcium ion is called CA too, and so is its residue or its element.
fn is_alpha_carbon(record: [u8]) -> Bool {
  (record.starts_with("ATOM") or record.starts_with("HETATM"))
    and columns(record, 13, 16) == "CA"
    and columns(record, 18, 20) != "CA"
    and columns(record, 77, 78) != "CA"
}

fn parse_atom(record: [u8], line: Int, model: Int) -> Atom {
  // A record that's cut off inside its last coordinate would otherwise read as another number.
  if record.size < 54 { fail BadLine { line, problem: :bad_coordinates } }

  label = Label.parse(columns(record, 23, 26), columns(record, 27, 27))
    else fail BadLine { line, problem: :bad_label }
  (x, y, z) = (columns(record, 31, 38), columns(record, 39, 46), columns(record, 47, 54))
  position = chain.parse_position(x, y, z) else fail BadLine { line, problem: :bad_coordinates }
  occupancy = chain.parse_occupancy(columns(record, 55, 60))
    else fail BadLine { line, problem: :bad_occupancy }
  Atom {
    line,
    model,
    chain: columns(record, 22, 22),
    label,
    is_hetero: record.starts_with("HETATM"),
    alternate: columns(record, 17, 17),
    occupancy,
    residue: Residue { name: columns(record, 18, 20), position },
  }
}

// Columns count from 1, as in the format's guide. Those past the end of the line are blank.
fn columns(record: [u8], first: Size, last: Size) -> Text {
  record.first_items(last)[min(first - 1, record.size)..].trim().utf8_lossy()
}
