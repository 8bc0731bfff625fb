// Several records with one label: a residue's alternate places, and twins, which share a letter
// too.
import random
import ./bare_files { atom, draw_dialect, hetatm, labels_in, nameless_columns }
import ./chain { BadLine, Label }
import ./files {
  Record, in_either_format, in_line, ligand_at, mmcif_of, numbered, pdb_of, record_at, records_of,
}
import ./geometry { Point }
import ./main { made_up, run_command, screen_after }
import ./pdb
import ./screens { app_of, expect_twenty_unchanged, listed_under, screen_of }
import ./shapes { Position, straight }
import ./structure

with main

test "the most occupied alternate is used" {
  residues = chain.select(pdb.alpha_carbons(pdb.sample), 1, "A").residues
  expect residues.get(Label { number: 52, insertion: 'A' })?.position == Point.at(3.0, 0.0, 0.0)
}

test "a later alternate isn't used if it's less occupied, or ties" {
  text = pdb.sample.replace("0.70", each("0.29", "0.30"))
  residues = chain.select(pdb.alpha_carbons(text), 1, "A").residues
  expect residues.get(Label { number: 52, insertion: 'A' })?.position == Point.at(2.0, 0.0, 0.0)
}

test "a placeholder with occupancy 0 counts as a real position" {
  first = in_line(numbered(1, 20))
  var second = copy first
  second[9] = Record { ..record_at(10, (38.0, 100.0, 0.0)), occupancy: 0.0 }
  screen = screen_of(app_of(pdb_of(first), pdb_of(second)), "g9 10\r")
  expect listed_under("Patches: 1,", screen) == "4 lost 8–10 × 10–12"
  expect screen.contains("\nALA 9 × ALA 10  3.800 Å → 100.072 Å  contact lost\n")
}

test "alternate places that are equally occupied give one residue, whichever is listed first" {
  a = "ATOM      1  CA ASER A   1       0.000   0.000   0.000  0.50\n"
  b = "ATOM      2  CA BSER A   1       0.400   0.000   0.000  0.50\n"
  expect structure.read(b + a, :first, none) == structure.read(a + b, :first, none)
}

test "a modified residue counts, whichever of its neighbor's alternate places is listed first" {
  a = "ATOM      1  CA ASER A   1       0.000   0.000   0.000  0.30\n"
  b = "ATOM      2  CA BSER A   1       0.600   0.000   0.000  0.70\n"
  modified = "HETATM    3  CA  MSE A   2       4.400   0.000   0.000\n"
  expect labels_in(a + b + modified) == "1 2" and labels_in(b + a + modified) == "1 2"
}

fn in_two_places(record: Record, other: Position, letters: (Char, Char)) -> List<Record> {
  [
    Record { ..record, alternate: letters.0, occupancy: 0.7 },
    Record { ..record, alternate: letters.1, occupancy: 0.3, position: other },
  ]
}

test "a modified residue is at its most occupied place, whichever letter that has" {
  var records = in_line(numbered(1, 20))
  for at in 4..20 { records[at].position = (15.2, 3.8 * F64(at - 3), 0.0) }
  records[0] = records[0].modified()
  first = in_two_places(records[0], (7.6, 3.8, 0.0), each(('A', 'B'), ('B', 'A'))) + records[1..]
  screen = screen_after(made_up(in_either_format(first), pdb_of(records)), "g1 5\r")
  expect_twenty_unchanged(screen)
  expect screen.contains("\nMSE 1 × ALA 5  12.017 Å → 12.017 Å  no contact\n")
}

test "a modified residue isn't missing when it and its neighbors have alternate places" {
  var records = in_line(numbered(1, 20))
  records[9] = records[9].modified()
  letters = each(('A', 'B'), ('B', 'A'))
  first = records.flat_map(record => {
    if record.label.number is not 9..=11 { return [record] }
    in_two_places(record, (record.position.0 - 0.6, 0.0, 0.0), letters)
  })

  both = made_up(pdb_of(first), pdb_of(records))
  expect_twenty_unchanged(screen_after(both, ""))
}

// Eight residues in a line, about a bond apart. Some are modified or have alternate places, and
// some share their number with a ligand.
fn draw_records(edit rng: random.Rng) -> List<Record> {
  var records = List<Record>()
  for number in 1..=8 {
    for alternate in (if rng.below(2) == 0 { " " } else { "ABC" }).chars {
      place = Record {
        ..record_at(number, (3.8 * F64(number) + rng.float(), 0.0, 0.0)),
        name: "MET",
        alternate,
        occupancy: [0.3, 0.4][rng.below(2)],
      }

      records.push(if number > 1 and rng.below(2) == 0 { place.modified() } else { place })
    }

    if rng.below(4) == 0 {
      records.push(ligand_at("SAH", number, (0.0, 10.0 * F64(number), 0.0)))
    }
  }

  records
}

// Matching and contacts use nothing else of a file.
test "a chain has the same residues in the same places, however its records are shuffled" (
  seed: u64,
) {
  var rng = random.new(seed)
  var records = draw_records(edit rng)
  expected = structure.read(pdb_of(records), :first, none).chain.residues
  rng.shuffle(edit records)
  expect structure.read(pdb_of(records), :first, none).chain.residues == expected
}

test "swapping the letters of alternate places changes nothing, unless their occupancies tie" (
  seed: u64,
) {
  var rng = random.new(seed)
  var records = draw_records(edit rng)

  // A residue has at most three places, listed together, so this breaks its ties.
  for at, edit record in records {
    record.occupancy = record.occupancy.map(share => share + 0.01 * F64(at % 3))
  }

  (one, other) = each(('A', 'B'), ('A', 'C'), ('B', 'C'))
  swaps: Map<Char, Char> = Map.of_pairs([(one, other), (other, one)])
  swapped = records.map(record => {
    Record { ..record, alternate: swaps.get(record.alternate) else record.alternate }
  })

  expect structure.read(pdb_of(swapped), :first, none)
    == structure.read(pdb_of(records), :first, none)
}

test "a label that's used twice is refused" {
  expect pdb.listed(pdb.glycine.repeat(2), 1, "A") fails BadLine {
    line: 2,
    problem: :repeated_label,
  }
}

test "a modified residue with a twin far away is refused, wherever that's listed" {
  var records = records_of(numbered(1, 20), straight(20))
  records[19] = records[19].modified()
  without_twin = pdb_of(records)
  records.insert(each(0, 20), Record { ..records[19], position: (0.0, 50.0, 0.0) })
  Stdin.after(1s, "q")  // in case it starts anyway
  expect run_command(made_up(pdb_of(records), without_twin)) == 1
  expect Log.lines.any(line => line.contains("has the same label"))
}

// Returns the chain's labels, or none if it's refused for repeating one.
fn outcome(records: [Record], edit rng: random.Rng) -> Text? {
  written = draw_dialect(records, edit rng)
  file = if rng.below(2) == 0 { pdb_of(written) } else { mmcif_of(written, nameless_columns) }
  labels_in(file) catch BadLine { problem: :repeated_label, .. } { return none }
}

test "twin HETATMs are refused just if one would count alone, in any order" (seed: u64) {
  var rng = random.new(seed)
  var records: List<Record> = [atom(1, 3.8)]
  var choices: List<List<Record>> = [records], repeated = List<Text>()
  for number in 2..=6 {
    twins = List.filled_by(if rng.below(3) == 0 { 2 } else { 1 }, _ => {
      hetatm(number, 3.8 * F64(number + rng.below(3)))
    })

    records.extend(twins)
    choices = choices.flat_map(chosen => twins.map(twin => chosen + [twin]))
    if twins.size > 1 { repeated.push("{number}") }
  }

  alone = choices.map(chosen => labels_in(pdb_of(draw_dialect(chosen, edit rng))))
  rng.shuffle(edit records)
  found = outcome(records, edit rng)
  if alone.any(labels => repeated.any(number => labels.contains(number))) {
    expect found is none
  } else {
    expect alone.all(labels => found == labels)
  }
}

test "twin ligands don't make a chain by being linked to each other" {
  var records: List<Record> = [atom(1, 0.0)], rng = random.new(0)
  for (number, x) in [(301, 20.0), (302, 23.8), (302, 27.6), (303, 31.4)] {
    records.push(hetatm(number, x))
  }

  expect outcome(records, edit rng) == "1" and outcome(records.reversed(), edit rng) == "1"
}

test "twins in another chain don't get the chosen one refused" {
  file = """
    ATOM      1  CA  GLY A   7       0.000   0.000   0.000
    ATOM      2  CA  GLY B   1       0.000   0.000   0.000
    HETATM    3  CA  MSE B   2       3.800   0.000   0.000
    HETATM    4  CA  MSE B   2      50.000   0.000   0.000
    """
  expect labels_in(file) == "7"
  expect structure.read(file, :named("B"), none) fails BadLine { line: 4, problem: :repeated_label }
}
