// The numbers behind the figure, as tab-separated tables.
import ./comparison { Comparison }
import ./contacts { Contact, Pair }
import ./matching { Distances }
import ./readout

// `patch` is a position in the list of patches.
data ContactRow { patch: Size, contact: Contact }

fn contact_rows(compared: Comparison) -> List<ContactRow> {
  var patch_of = Map<Pair, Size>()
  for at, patch in compared.patches {
    for pair in patch.pairs { patch_of[pair] = at }
  }

  compared.contacts
    .filter(contact => contact.change is :gained | :lost)
    .map(contact => ContactRow { patch: patch_of[contact.pair], contact })
    .sorted_by(row => (row.patch, row.contact.pair.column, row.contact.pair.row))
}

pub fn of_contacts(compared: Comparison) -> Text {
  var text = line(["patch", "change", "label1", "name1", "label2", "name2", "first", "second"])
  for ContactRow { patch, contact } in contact_rows(compared) {
    (a, b) = (compared.sites[contact.pair.column], compared.sites[contact.pair.row])
    (some(a_name), some(b_name), Distances { first: some(first), second: some(second) }) = (
      readout.residue_name(a),
      readout.residue_name(b),
      matching.distances(a, b),
    ) else panic("both shapes have a contact's residues")
    text.add(line([
      "{patch + 1}",
      "{contact.change}",
      "{a.label}",
      a_name,
      "{b.label}",
      b_name,
      "{first}",
      "{second}",
    ]))
  }

  text
}

fn line(values: [Text]) -> Text { values.map(value => field(value)).join("\t") + "\n" }

// A spreadsheet takes a leading quote to open a field, which would swallow the rows after it.
fn field(value: Str) -> Text {
  shown = readout.as_on_screen(value)
  if shown.starts_with(`"`) { `"` + shown.replace(`"`, `""`) + `"` } else { shown }
}
