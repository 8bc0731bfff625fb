import ./files { fusion, pdb_of }
import ./screens { app_of, sample_app }
import ./shapes { bent, hairpin, sites_of, straight }

// Writes a space for each tab, and _ for an empty field.
fn rows_of(text: Str) -> List<Text> {
  text.lines().map(row => {
    row.split('\t').map(value => if value.is_empty() { "_" } else { "{value}" }).join(" ")
  })
}

test "the samples have 92 changed contacts, by patch" {
  rows = rows_of(of_contacts(sample_app().compared.value))
  expect rows[0] == "patch change label1 name1 label2 name2 first second"
  expect rows.size == 93 and rows.count(row => row.contains(" gained ")) == 46
  expect rows[1] == "1 lost 24 LEU 57 ALA 6.819 21.886"
  expect rows[92] == "15 lost 164 PRO 169 VAL 7.820 8.891"
}

test "each pair that changes has one row, by patch and then along the axes" (seed: u64) {
  sites = shapes.random_sites(seed)
  compared = Comparison(sites, comparison.defaults)
  var expected = List<(Int, Text)>()
  for column, a in sites {
    for row in column + 1..sites.size {
      change = contacts.change_between(a, sites[row], 8.0)
      if change is not :gained | :lost { continue }
      patch = compared.patches.find_where(found => found.pairs.has(Pair { row, column }))
        else panic("it's in a patch")
      Distances { first: some(first), second: some(second) } =
        Distances(a, sites[row]) else panic("it's compared")
      expected.push((patch, "{patch + 1} {change} {column + 1} ALA {row + 1} ALA {first} {second}"))
    }
  }

  expect rows_of(of_contacts(compared))[1..]
    == expected.sorted_by(((patch, _)) => patch).map(((_, row)) => copy row)
}

// A hairpin that opens, whose first residue has this name.
fn with_name(name: Str) -> Comparison {
  var sites = sites_of(hairpin(4, 2), straight(4))
  if edit sites[0].first is some(residue) { residue.name = name }
  if edit sites[0].second is some(residue) { residue.name = name }
  Comparison(sites, comparison.defaults)
}

test "an odd name stays in its own field" {
  (name, shown) = each(
    ("A\tB", "A B"),
    ("A\r\n\x00\u{85}\u{2028}", "A?????"),
    ("<&'é\u{202e}\"", "<&'é\""),
    ("\"A", "\"\"\"A\""),
    ("", ""),
  )
  expect of_contacts(with_name(name)).lines()[1..] == ["1\tlost\t1\t{shown}\t4\tALA\t5.000\t11.400"]
  expect of_residues(with_name(name), []).lines()[1] == "1\t{shown}\tboth\t\t\t0\t1\tno"
}

test "the samples have a row for each residue of either shape" {
  var app = sample_app()
  app.toggle_marks()
  rows = rows_of(of_residues(app.compared.value, app.marks))
  expect rows.size == 178 and rows.count(row => row.ends_with("yes")) == 2
  expect [0, 1, 24, 43, 44, 80].map(at => copy rows[at]) == [
    "label name in piece hinge gained lost marked",
    "1 ILE second _ _ _ _ no",
    "24 LEU both a _ 0 4 yes",
    "43 GLY both a 2 2 1 no",
    "44 ASP both _ 2 3 0 no",
    "80 SER first _ _ _ _ no",
  ]
}

// The first shape is the straight fusion.
fn fusion_rows(second: [files.Record]) -> List<Text> {
  app = app_of(pdb_of(fusion(straight(60))), pdb_of(second))
  copy rows_of(of_residues(app.compared.value, []))[1..]
}

fn in_hinges(rows: [Text]) -> List<Text> { rows.filter(row => row.words().get(4) != "_") }

test "a hinge covers no residue that's only between its ends on the axes" {
  second = fusion(bent(60, 40))
  expect in_hinges(fusion_rows(second)) == ["21 ALA both b 1 0 0 no", "1020 ALA both a 1 0 0 no"]
  app = app_of(pdb_of(fusion(straight(60))), pdb_of(second))
  expect of_contacts(app.compared.value).lines().size == 1
}

test "a hinge covers no residue that a shape lacks" {
  rows = fusion_rows(fusion(bent(60, 20)).filter(record => record.label.number is not 1001..=1003))
  expect in_hinges(rows) == ["20 ALA both a 1 0 0 no", "1004 ALA both b 1 0 0 no"]
  expect rows.size == 60 and rows.has(each("21 ALA both b _ 0 0 no", "1001 ALA first _ _ _ _ no"))
}

test "a hinge covers the residues between its ends along the chain" {
  var second = fusion(bent(60, 40))
  second[39].position.2 = 5.0
  labels = in_hinges(fusion_rows(second)).map(row => copy row.cut(' ').0)
  expect labels == ["21", "1019", "1020"]
}

test "pieces after z have their full names" {
  sites = shapes.sliding_runs(List.filled_by(28, run => 5.0 * F64(run)))
  rows = rows_of(of_residues(Comparison(sites, comparison.defaults), []))
  expect rows.last() == "251 ALA both ab _ 0 0 no"
}
