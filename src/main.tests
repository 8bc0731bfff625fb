// These tests run the real main on a fake terminal. Time is simulated, so waiting takes no time.
import io
import ./chain { Label }
import ./files {
  Record, fusion, in_either_format, in_line, mmcif_of, numbered, pdb_of, records_of, usual_columns,
}
import ./screens { listed_under }
import ./shapes { straight }

with main

test "q quits, and the terminal is put back" {
  // If the q were lost, the program would rightly keep running.
  run_as_written()
  Stdin.after(2s, "q")
  expect main() == 0 and Terminal.mode is :normal
  expect Stdout.out.contains("closed.pdb:A")
}

test "Ctrl-C isn't a success" {
  run_as_written()
  Stdin.after(1s, "\x03")
  expect main() == 130
}

test "the terminal is put back after SIGTERM" {
  run_as_written()  // If the signal were lost, the program would rightly keep running.
  Signals.after(1s, :term)
  _ = main()
  expect Terminal.mode is :normal and Signals.exit_signal == :term
}

test "it says so if there's no terminal" {
  Terminal.attached = false
  expect main() == 1 and Log.lines.any(line => line.contains("can't use the terminal"))
}

test "a missing file is named" {
  expect run_command("closed.pdb gone.pdb") == 1
  expect Log.lines.any(line => line.contains("gone.pdb"))
}

test "a damaged file is refused, with its line" {
  Fs.files["cut.pdb"] = concat(["REMARK\nATOM      1  CA  GLY A 900       0.000"])
  expect run_command("closed.pdb cut.pdb") == 1
  expect Log.lines.any(line => line.contains("line 2: expected three coordinates"))
}

test "shapes with no label in common are refused" {
  Fs.files["other.pdb"] = pdb_of(in_line(numbered(900, 900))).into_bytes()
  expect run_command("closed.pdb other.pdb") == 1
  expect Log.lines.any(line => line.contains("no residue label in common"))
}

test "the map is drawn in symbols if there are no colors" {
  run_as_written()
  has_colors = each(false, true)
  Env.vars["TERM"] = "xterm-256color"
  if not has_colors { Env.vars["NO_COLOR"] = "1" }
  Stdin.after(1s, "q")
  expect main() == 0 and Stdout.out.contains("▀") == has_colors
}

test "marked residues are printed however the viewer ends" {
  run_as_written()
  Stdin.after(1s, " ")
  Stdin.after(2s, each("q", "\x03"))
  _ = main()
  expect Stdout.out.ends_with("LEU 24\nALA 57\n")
}

test "a modified residue with a twin far away is refused, wherever that's listed" {
  var records = records_of(numbered(1, 20), straight(20))
  records[19] = records[19].modified()
  without_twin = pdb_of(records)
  records.insert(each(0, 20), Record { ..records[19], position: (0.0, 50.0, 0.0) })
  Stdin.after(1s, "q")  // in case it starts anyway
  expect run_command(made_up(pdb_of(records), without_twin)) == 1
  expect Log.lines.any(line => line.contains("has the same label"))
}

test "a skipped tail is gone from the header, the lists and the tables" {
  screen = screen_after("{samples} --skip 161-177", "w")
  expect screen.contains("153 matched  17 skipped") and screen.contains("Patches: 11,")
  expect listed_under("Rigid runs", screen) == "a  3–43, c  45–79, c  85–118, b  120–160"
  expect listed_under("Hinges", screen) == "118–120 swings 21.0 Å, 43–45 swings 20.3 Å"

  changes = saved_rows("contacts.tsv")
  expect changes.size == 56 and changes.count(row => row.contains("gained")) == 12
  expect saved_rows("residues.tsv").size == 160
}

test "g refuses a skipped label, even after a threshold has changed" {
  typed = each("", "C", "T") + each("g170\r", "g24 170\r")
  screen = screen_after("{samples} --skip 161-177", typed)
  expect screen.contains("labels that are on the map") and screen.contains("17 skipped")
}

test "skipped items may overlap, come in any order, and go past the chain" {
  screen = screen_after("{samples} --skip 170-999,1-44,161-175", "w")
  expect screen.contains("111 matched  61 skipped") and screen.contains("Patches: 5,")
  expect listed_under("Patches", screen).starts_with("21 lost 101–117 × 122–140, ")
  expect listed_under("Rigid runs", screen) == "b  45–79, b  85–118, a  120–160"
}

// Marks the residue at each end of the axes.
const mark_both_ends = "KKKK LLLL "

test "the axes begin and end at a residue that remains" {
  _ = screen_after("{samples} --skip 170-999,1-44,161-175", mark_both_ends + "w")
  marked = saved_rows("residues.tsv").filter(row => row.ends_with("yes"))
  expect marked.map(row => copy row.cut('\t').0) == ["45", "160"]
}

test "the cursor steps over a skipped domain, and a hinge spans it" {
  screen = screen_after("{samples} --skip 120-160", "g24 119\r++++++jw")
  expect screen.contains("129 matched  41 skipped")
  expect screen.contains("\nLEU 24 × ALA 161  29.008 Å → 28.992 Å  no contact\n")
  expect listed_under("Hinges", screen) == "43–45 swings 20.3 Å, 118–165 swings 15.2 Å"
  expect saved_rows("contacts.tsv").size == 36 and saved_rows("residues.tsv").size == 136
}

fn both_straight(labels: [Label]) -> Text {
  file = pdb_of(records_of(labels, straight(labels.size)))
  made_up(file, file)
}

test "the gap before a skipped end goes with it" {
  both = both_straight(numbered(1, 20) + numbered(1001, 1020))
  screen = screen_after("{both} --skip 1001-1020", mark_both_ends + "w")
  expect screen.contains("20 matched  20 skipped") and screen.contains("Marked 2: ALA 1, ALA 20\n")
  expect not screen.cut_text("Marked").0.contains("?")
  expect not saved("map.svg").contains("<polygon")
}

test "a skipped number may be negative, and covers its insertion codes" {
  inserted = ['A', 'B'].map(insertion => Label { number: 12, insertion })
  both = both_straight(numbered(-3, -1) + numbered(1, 12) + inserted)
  screen = screen_after("{both} --skip -3--2,12", mark_both_ends)
  expect screen.contains("12 matched  5 skipped") and screen.contains("Marked 2: ALA -1, ALA 11\n")
}

test "skipping numbers past the chain changes neither the screen nor the tables" {
  screen = screen_after("{samples} --skip 500-600", "wx")
  expect screen_after(samples, "wx") == screen and screen.contains("170 matched  shading")

  (skipping, plain) = (saved_files(1), saved_files(2))
  expect skipping[0] == plain[0] and skipping[2] == plain[2]
}

test "a single residue that remains can be viewed and saved" {
  screen = screen_after("{samples} --skip 1-23,25-177", "jl+n\rbrvsCT w")
  expect screen.contains("1 matched  176 skipped") and saved_rows("contacts.tsv").is_empty()
  expect saved_rows("residues.tsv") == ["24\tLEU\tboth\t\t\t0\t0\tyes"]
}

test "a modified residue stays, even if both its neighbors are skipped" {
  var records = records_of(numbered(1, 20), straight(20))
  records[9] = records[9].modified()
  both = made_up(pdb_of(records), pdb_of(records))
  expect screen_after("{both} --skip 9,11", "g10\r").contains("\nMSE 10\n")
}

test "a bad list of ranges is refused, with the option's name" {
  ranges = each("20-10", "5,", "52A", "tail", "", "--5")
  expect run_command("{samples} --skip {ranges}") == 2 and Log.lines[0].contains("--skip")
}

test "--skip is blamed if it leaves no label in common, unless there was none" {
  io.save("other.pdb", pdb_of(in_line(numbered(900, 900))))
  (second, had_one) = each(("open.pdb", true), ("other.pdb", false))
  expect run_command("closed.pdb {second} --skip {each("3-177", "1-999")}") == 1
  expect Log.lines[0].contains("--skip left none") == had_one
}

test "the caption has the skipped items in the order given, even if they cover nothing" {
  (ranges, words) = each(
    ("161-177", "Skipped 161–177"),
    ("170-999,1-44,161-175", "Skipped 170–999, 1–44, 161–175"),
    ("500-600", "Skipped 500–600"),
    ("-5--1,80", "Skipped -5–-1, 80"),
  )
  _ = screen_after("{samples} --skip {ranges}", "w")
  expect saved("map.svg").contains(">{words}</text>")
}

test "a second --skip adds to the first" {
  screen = screen_after("{samples} --skip 161-177 --skip 1-44", "w")
  expect screen.contains("111 matched  61 skipped")
  expect saved("map.svg").contains(">Skipped 161–177, 1–44</text>")
}

test "a malformed --skip is refused, whether or not it's the last" {
  (one, other) = each(("tail", "1-44"), ("1-44", "tail"), ("", "1-44"), ("1-44", ""))
  Stdin.after(1s, "q")  // in case it starts anyway
  expect run_command("{samples} --skip {one} --skip {other}") == 2
  expect Log.lines[0].contains("--skip")
}

data SkipItem { first: u8, extra: u8, starts_option: Bool }
type SkipItems = List<SkipItem> where it.size <= 5

test "a list of ranges acts the same, however it's split among several --skips" (items: SkipItems) {
  var joined = "--skip=80", split = "--skip=80"
  for SkipItem { first, extra, starts_option } in items {
    item = "{first}-{Int(first) + Int(extra) % 20}"
    joined.add(",{item}")
    split.add(if starts_option { " --skip {item}" } else { ",{item}" })
  }

  apps = [joined, split].map(options => {
    Env.arguments = "closed.pdb open.pdb {options}".words().map(word => copy word)
    load(cli.read<Options>("contactmap"))
  })

  expect apps[1].skipped == apps[0].skipped and apps[1].compared.sites == apps[0].compared.sites
}

fn expect_twenty_unchanged(screen: Str) {
  expect screen.contains(" 20 matched") and screen.contains("Patches: 0,")
  expect listed_under("Rigid runs", screen) == "a  1–20"
}

test "a ligand or an ion in an ATOM record loses no contacts when it drifts away" {
  (name, number, is_pdb) = each(("SAH", 21, true), ("CAL", 21, true), ("SAH", 301, false))
  protein = in_line(numbered(1, 20))
  both = [6.0, 40.0].map(y => {
    ligand = Record { label: Label { number: i32(number) }, position: (19.0, y, 0.0), name }
    if is_pdb {
      "{pdb_of(protein)}TER\n{pdb_of([ligand])}"
    } else {
      // With no group_PDB column, every row reads as an ATOM.
      mmcif_of(protein + [ligand], usual_columns.replace("group_PDB", ""))
    }
  })

  expect_twenty_unchanged(screen_after(made_up(both[0], both[1]), ""))
}

test "an ATOM between two gaps counts only if it's a standard amino acid" {
  var records = in_line(numbered(1, 20) + numbered(30, 30) + numbered(40, 40))
  for (at, name) in [(9, "MSE"), (19, "HIE"), (20, "GLY"), (21, "HIE")] { records[at].name = name }
  file = in_either_format(records)
  screen = screen_after(made_up(file, file), mark_both_ends)
  expect screen.contains(" 21 matched") and screen.contains("Marked 2: ALA 1, GLY 30\n")
  expect listed_under("Rigid runs", screen) == "a  1–20"
}

test "an ATOM that counts gives the chain's order, whatever its name" {
  var records = fusion(straight(60))
  records[40].name = "HIE"
  file = in_either_format(records)
  screen = screen_after(made_up(file, file), "")
  expect screen.contains(" 60 matched")
  expect listed_under("Rigid runs", screen) == "a  1–20, a  21–40, a  1001–1020"
}

fn in_two_places(record: Record, other: shapes.Position, letters: (Char, Char)) -> List<Record> {
  [
    Record { ..record, alternate: letters.0, occupancy: 0.7 },
    Record { ..record, alternate: letters.1, occupancy: 0.3, position: other },
  ]
}

test "a modified residue is at its most occupied place, whichever letter that has" {
  var records = in_line(numbered(1, 20))
  for at in 4..20 { records[at].position = (15.2, 3.8 * F64(at - 3), 0.0) }
  records[0] = records[0].modified()
  first = in_two_places(records[0], (7.6, 3.8, 0.0), each(('A', 'B'), ('B', 'A'))) + records[1..]
  screen = screen_after(made_up(in_either_format(first), pdb_of(records)), "g1 5\r")
  expect_twenty_unchanged(screen)
  expect screen.contains("\nMSE 1 × ALA 5  12.017 Å → 12.017 Å  no contact\n")
}

test "a modified residue isn't missing when it and its neighbors have alternate places" {
  var records = in_line(numbered(1, 20))
  records[9] = records[9].modified()
  letters = each(('A', 'B'), ('B', 'A'))
  first = records.flat_map(record => {
    if record.label.number is not 9..=11 { return [record] }
    in_two_places(record, (record.position.0 - 0.6, 0.0, 0.0), letters)
  })

  both = made_up(pdb_of(first), pdb_of(records))
  expect_twenty_unchanged(screen_after(both, ""))
}

test "a distant ligand that shares a number doesn't take a modified residue off the chain" {
  var records = in_line(numbered(1, 20))
  records[19] = records[19].modified()
  label = Label { number: 19, insertion: each(' ', 'A') }
  ligand = Record { label, position: (0.0, 50.0, 0.0), name: "SAH", is_hetero: each(true, false) }
  both = made_up(pdb_of(records + [ligand]), pdb_of(records))
  expect_twenty_unchanged(screen_after(both, ""))
}
