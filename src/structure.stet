// Chooses the model and the chain to compare, from a file in either format.
import ./chain { Chain }
import ./ligands
import ./mmcif
import ./pdb

// `model` is none if the file has only one.
pub data Shape { chain_id: Text, model: Int?, chain: Chain }

pub type NotFound =
  | no_residues
  | no_model(wanted: Int, found: List<Int>)
  | no_chain(wanted: Text, found: List<Text>)

pub NotFound is Shown {
  fn text(self) -> LogLine {
    match self {
      :no_residues =>
        "found no alpha carbons (expected a protein in an uncompressed PDB or mmCIF file)"
      :no_model(wanted, found) =>
        "there's no model {wanted}, only {found.map(model => "{model}").join(", ")}"
      :no_chain(wanted, found) => "there's no chain {wanted}, only {found.join(", ")}"
    }
  }
}

pub type ChainChoice =
  | first
  | named(Text)
  | named_or_only(Text)  // Programs often rename a lone chain.

// Drops a byte order mark, and ends every line with LF.
fn plain_lines(file: [u8]) -> List<u8> {
  (file.strip_prefix("\u{feff}") else file).replace("\r\n", "\n").replace("\r", "\n")
}

pub fn read(file: [u8], choice: ChainChoice, wanted_model: Int?) -> Shape {
  contents = plain_lines(file)
  parsed = if mmcif.is_mmcif(contents) {
    mmcif.alpha_carbons(contents)
  } else {
    pdb.alpha_carbons(contents)
  }

  atoms = ligands.leave_out(parsed)
  if atoms.is_empty() { fail NotFound.no_residues }

  models = Set.of(atoms.map(atom => atom.model)).keys()
  model = wanted_model else models[0]
  if not models.has(model) { fail NotFound.no_model(model, models) }

  ids = Set.of(atoms.filter(atom => atom.model == model).map(atom => copy atom.chain)).keys()
  chain_id = match choice {
    :first => ids[0]
    :named_or_only(_) if ids.size == 1 => ids[0]
    :named(id) | :named_or_only(id) => id
  }

  if not ids.has(chain_id) { fail NotFound.no_chain(chain_id, ids) }
  selected = chain.select(atoms, model, chain_id)
  Shape { chain_id, model: if models.size > 1 { model } else { none }, chain: selected }
}

// Says where the shape came from, as in "open.pdb:A#2".
pub fn Shape.title(self, path: Str) -> Text {
  (_, name) = path.cut_last('/')
  var title = "{name else path}"
  if not @chain_id.is_empty() { title.add(":{@chain_id}") }
  if @model is some(model) { title.add("#{model}") }
  title
}
