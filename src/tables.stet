// The numbers behind the figure, as tab-separated tables.
import ./comparison { Comparison }
import ./contacts { Change, Contact, Pair }
import ./distances { Distances }
import ./escaping
import ./patches { Patch }
import ./rigid
import ./wording

// `patch` is a position in the list of patches.
data ContactRow { patch: Size, contact: Contact }

fn contact_rows(compared: Comparison) -> List<ContactRow> {
  // Each gained or lost contact has one row, under a patch that has it, and nothing else has any.
  claim is_permutation(
    result.map(row => row.contact),
    compared.contacts.filter(contact => contact.change is :gained | :lost),
  )
  claim every row in result {
    row.patch < compared.patches.size and compared.patches[row.patch].pairs.has(row.contact.pair)
  }

  // A missing residue mustn't be reported as a change.
  claim every row in result {
    compared.sites[row.contact.pair.row].is_matched()
      and compared.sites[row.contact.pair.column].is_matched()
  }

  var patch_of = Map<Pair, Size>()
  for at, patch in compared.patches {
    invariant points_to_patches(patch_of, compared.patches)

    for pair in patch.pairs {
      invariant points_to_patches(patch_of, compared.patches)

      patch_of[pair] = at
    }
  }

  compared.contacts
    .filter(contact => contact.change is :gained | :lost)
    .map(contact => ContactRow { patch: patch_of[contact.pair], contact })
    .sorted_by(row => (row.patch, row.contact.pair.column, row.contact.pair.row))
}

spec fn points_to_patches(patch_of: Map<Pair, Size>, found: [Patch]) -> Bool {
  every pair, at in patch_of { at < found.size and found[at].pairs.has(pair) }
}

pub fn of_contacts(compared: Comparison) -> Text {
  var text = line(["patch", "change", "label1", "name1", "label2", "name2", "first", "second"])
  for ContactRow { patch, contact } in contact_rows(compared) {
    (a, b) = (compared.sites[contact.pair.column], compared.sites[contact.pair.row])
    (some(a_name), some(b_name), Distances { first: some(first), second: some(second) }) = (
      wording.residue_name(a),
      wording.residue_name(b),
      Distances(a, b),
    ) else panic("both shapes have a contact's residues")
    text.add(line([
      "{patch + 1}",
      "{contact.change}",
      "{a.label}",
      a_name,
      "{b.label}",
      b_name,
      "{first}",
      "{second}",
    ]))
  }

  text
}

// How many contacts of one kind each site is in.
fn counts(compared: Comparison, change: Change) -> List<Int> {
  claim result.size == compared.sites.size
  claim every site, total in result { total == count_at(compared.contacts, change, site) }

  var totals = List.filled(compared.sites.size, 0)
  for contact in compared.contacts {
    if contact.change != change { continue }
    totals[contact.pair.row] += 1
    totals[contact.pair.column] += 1
  }

  totals
}

spec fn count_at(all_contacts: [Contact], change: Change, site: Int) -> Int {
  all_contacts.count(contact => {
    contact.change == change and (contact.pair.row == site or contact.pair.column == site)
  })
}

pub fn of_residues(compared: Comparison, marks: [Size]) -> Text {
  (gained, lost) = (counts(compared, :gained), counts(compared, :lost))
  var text = line(["label", "name", "in", "piece", "hinge", "gained", "lost", "marked"])
  for at, site in compared.sites {
    name = wording.residue_name(site) else continue
    fields: List<Text> = [
      "{site.label}",
      name,
      if site.is_matched() { "both" } else if site.second is none { "first" } else { "second" },
      if compared.piece_at(at) is some(piece) { rigid.piece_name(piece) } else { "" },
      if compared.hinge_at(at) is some(hinge) { "{hinge + 1}" } else { "" },
      if site.is_matched() { "{gained[at]}" } else { "" },
      if site.is_matched() { "{lost[at]}" } else { "" },
      if marks.has(at) { "yes" } else { "no" },
    ]
    text.add(line(fields))
  }

  text
}

fn line(values: [Text]) -> Text { values.map(value => field(value)).join("\t") + "\n" }

// A spreadsheet takes a leading quote to open a field, which would swallow the rows after it.
fn field(value: Str) -> Text {
  shown = escaping.as_on_screen(value)
  if shown.starts_with(`"`) { `"` + shown.replace(`"`, `""`) + `"` } else { shown }
}
