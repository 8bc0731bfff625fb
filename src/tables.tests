import ./screens { sample_app }
import ./shapes { hairpin, sites_of, straight }

// Writes a space for each tab, and _ for an empty field.
fn rows_of(text: Str) -> List<Text> {
  text.lines().map(row => {
    row.split('\t').map(value => if value.is_empty() { "_" } else { "{value}" }).join(" ")
  })
}

test "the samples have 92 changed contacts, by patch" {
  rows = rows_of(of_contacts(sample_app().compared.value))
  expect rows[0] == "patch change label1 name1 label2 name2 first second"
  expect rows.size == 93 and rows.count(row => row.contains(" gained ")) == 46
  expect rows[1] == "1 lost 24 LEU 57 ALA 6.819 21.886"
  expect rows[92] == "15 lost 164 PRO 169 VAL 7.820 8.891"
}

test "each pair that changes has one row, by patch and then along the axes" (seed: u64) {
  sites = shapes.random_sites(seed)
  compared = Comparison(sites, comparison.defaults)
  var expected = List<(Int, Text)>()
  for column, a in sites {
    for row in column + 1..sites.size {
      change = contacts.change_between(a, sites[row], 8.0)
      if change is not :gained | :lost { continue }
      patch = compared.patches.find_where(found => found.pairs.has(Pair { row, column }))
        else panic("it's in a patch")
      Distances { first: some(first), second: some(second) } =
        matching.distances(a, sites[row]) else panic("it's compared")
      expected.push((patch, "{patch + 1} {change} {column + 1} ALA {row + 1} ALA {first} {second}"))
    }
  }

  expect rows_of(of_contacts(compared))[1..]
    == expected.sorted_by(((patch, _)) => patch).map(((_, row)) => copy row)
}

// A hairpin that opens, whose first residue has this name.
fn with_name(name: Str) -> Comparison {
  var sites = sites_of(hairpin(4, 2), straight(4))
  if edit sites[0].first is some(residue) { residue.name = name }
  if edit sites[0].second is some(residue) { residue.name = name }
  Comparison(sites, comparison.defaults)
}

test "an odd name stays in its own field" {
  (name, shown) = each(
    ("A\tB", "A B"),
    ("A\r\n\x00\u{85}\u{2028}", "A?????"),
    ("<&'é\u{202e}\"", "<&'é\""),
    ("\"A", "\"\"\"A\""),
    ("", ""),
  )
  expect of_contacts(with_name(name)).lines()[1..] == ["1\tlost\t1\t{shown}\t4\tALA\t5.000\t11.400"]
}
