// Reads the alpha carbons of an mmCIF file, from its `_atom_site` table.
import ./chain { Atom, BadLine, Label, Residue }
import ./geometry

const blanks = ascii_set(" \t")
const column_prefix = "_atom_site."

pub fn is_mmcif(contents: [u8]) -> Bool {
  opening = contents.split('\n').first_where(line => not is_blank_or_comment(line.trim()))
  opening is some(line) and line.trim().lower_ascii().starts_with("data_")
}

fn is_blank_or_comment(line: [u8]) -> Bool { line.is_empty() or line.starts_with("#") }

pub fn alpha_carbons(contents: [u8]) -> List<Atom> {
  file = contents.utf8_lossy()
  var atoms = List<Atom>(), row = Row {}, is_in_text_field = false
  var labelings = Map<Text, Labeling>()
  for index, whole_line in file.lines() {
    if whole_line.starts_with(";") { is_in_text_field = not is_in_text_field }
    text = whole_line.trim()
    if is_in_text_field or is_blank_or_comment(text) { continue }

    lowered = text.lower_ascii()
    is_head = lowered.trim_prefix("loop_").trim_start().starts_with(column_prefix)
    if not is_head {
      if row.names.is_empty() { continue }
      if ["_", "loop_", "data_"].any(start => lowered.starts_with(start)) { break }
    }

    // A line may have several names, and a row may be spread over several lines.
    row.line = index + 1
    for word in split_values(text) {
      if is_head and word.equals_no_case_ascii("loop_") { continue }
      if is_head and word.lower_ascii().starts_with(column_prefix) {
        row.names.push(word[column_prefix.size..].lower_ascii())
        continue
      }

      row.values.push(word)
      if row.values.size < row.names.size { continue }
      if row.is_alpha_carbon() {
        row.check_labeling(edit labelings)
        atoms.push(row.to_atom())
      }

      row.values.clear()
    }
  }

  if not row.values.is_empty() { fail BadLine { line: row.line, problem: :short_row } }
  atoms
}

// A quote ends a value only if a blank follows it, so 'O5'' is O5'.
fn split_values(line: Str) -> List<Text> {
  var values = List<Text>(), rest = line
  while not rest.is_empty() and not rest.starts_with("#") {
    var end = rest.find_in(blanks) else rest.size
    if closing_quote(rest) is some(closing) {
      values.push(rest[1..closing])
      end = closing + 1
    } else {
      values.push(rest[..end])
    }

    rest = rest[end..].trim_start()
  }

  values
}

fn closing_quote(text: Str) -> Int? {
  if text.get(0) is not some('"' | '\'') { return none }
  for at in 1..text.size {
    if text[at] == text[0] and (at + 1 == text.size or blanks.has(text[at + 1])) { return at }
  }

  none
}

type Row { names: List<Text> = [], values: List<Text> = [], line: Int = 0 }

// Returns none if the table has no such column, or the row leaves it unknown.
fn Row.get(self, name: Str) -> Text? {
  value = @values[try @names.find_where(each_name => each_name == name)]
  if value is "." | "?" { none } else { value }
}

// The author's labels are those that papers and PDB files use.
fn Row.given(self, name: Str) -> Text { @get("auth_{name}") else @get("label_{name}") else "" }

// Which parts of a residue's label are the author's.
data Labeling { has_chain: Bool, has_number: Bool }

// A residue that's labeled unlike the first of its chain would be taken for another one.
fn Row.check_labeling(self, edit by_chain: Map<Text, Labeling>) {
  labeling = Labeling {
    has_chain: @get("auth_asym_id") is not none,
    has_number: @get("auth_seq_id") is not none,
  }

  chain_id = @get("label_asym_id") else @given("asym_id")
  if by_chain.get_or_insert(chain_id, labeling) != labeling {
    fail BadLine { line: @line, problem: :mixed_labels }
  }
}

fn Row.is_hetero(self) -> Bool { @get("group_pdb") == "HETATM" }

fn Row.is_alpha_carbon(self) -> Bool {
  if @given("atom_id") != "CA" { return false }
  name = @given("comp_id")
  is_calcium = name == "CA"
  is_unnumbered_ligand =
    not chain.is_surely_residue(@is_hetero(), name) and @given("seq_id").is_empty()
  not is_calcium and not is_unnumbered_ligand
}

fn Row.to_atom(self) -> Atom {
  line = @line
  label = Label.parse(@given("seq_id"), @get("pdbx_pdb_ins_code") else "")
    else fail BadLine { line, problem: :bad_label }
  position = @position() else fail BadLine { line, problem: :bad_coordinates }
  occupancy = chain.parse_occupancy(@get("occupancy") else "")
    else fail BadLine { line, problem: :bad_occupancy }
  model = (@get("pdbx_pdb_model_num") else "1").to_int()
    else fail BadLine { line, problem: :bad_model }
  Atom {
    line,
    model,
    chain: @given("asym_id"),
    label,
    is_hetero: @is_hetero(),
    alternate: @get("label_alt_id") else "",
    occupancy,
    residue: Residue { name: @given("comp_id"), position },
  }
}

fn Row.position(self) -> geometry.Point? {
  chain.parse_position(try @get("cartn_x"), try @get("cartn_y"), try @get("cartn_z"))
}
