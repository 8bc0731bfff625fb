// These tests run the real main on a fake terminal. Time is simulated, so waiting takes no time.
import ./chain { Label }
import ./files {
  Record, fusion, in_either_format, in_line, mmcif_of, numbered, pdb_of, usual_columns,
}
import ./screens { expect_twenty_unchanged, listed_under }
import ./shapes { straight }

with main

test "q quits, and the terminal is put back" {
  // If the q were lost, the program would rightly keep running.
  run_as_written()
  Stdin.after(2s, "q")
  expect main() == 0 and Terminal.mode is :normal
  expect Stdout.out.contains("closed.pdb:A")
}

test "Ctrl-C isn't a success" {
  run_as_written()
  Stdin.after(1s, "\x03")
  expect main() == 130
}

test "the terminal is put back after SIGTERM" {
  run_as_written()  // If the signal were lost, the program would rightly keep running.
  Signals.after(1s, :term)
  _ = main()
  expect Terminal.mode is :normal and Signals.exit_signal == :term
}

test "it says so if there's no terminal" {
  Terminal.attached = false
  expect main() == 1 and Log.lines.any(line => line.contains("can't use the terminal"))
}

test "a missing file is named" {
  expect run_command("closed.pdb gone.pdb") == 1
  expect Log.lines.any(line => line.contains("gone.pdb"))
}

test "a damaged file is refused, with its line" {
  Fs.files["cut.pdb"] = concat(["REMARK\nATOM      1  CA  GLY A 900       0.000"])
  expect run_command("closed.pdb cut.pdb") == 1
  expect Log.lines.any(line => line.contains("line 2: expected three coordinates"))
}

test "shapes with no label in common are refused" {
  Fs.files["other.pdb"] = pdb_of(in_line(numbered(900, 900))).into_bytes()
  expect run_command("closed.pdb other.pdb") == 1
  expect Log.lines.any(line => line.contains("no residue label in common"))
}

test "the map is drawn in symbols if there are no colors" {
  run_as_written()
  has_colors = each(false, true)
  Env.vars["TERM"] = "xterm-256color"
  if not has_colors { Env.vars["NO_COLOR"] = "1" }
  Stdin.after(1s, "q")
  expect main() == 0 and Stdout.out.contains("▀") == has_colors
}

test "marked residues are printed however the viewer ends" {
  run_as_written()
  Stdin.after(1s, " ")
  Stdin.after(2s, each("q", "\x03"))
  _ = main()
  expect Stdout.out.ends_with("LEU 24\nALA 57\n")
}

test "a ligand or an ion in an ATOM record loses no contacts when it drifts away" {
  (name, number, is_pdb) = each(("SAH", 21, true), ("CAL", 21, true), ("SAH", 301, false))
  protein = in_line(numbered(1, 20))
  both = [6.0, 40.0].map(y => {
    ligand = Record { label: Label { number: i32(number) }, position: (19.0, y, 0.0), name }
    if is_pdb {
      "{pdb_of(protein)}TER\n{pdb_of([ligand])}"
    } else {
      // With no group_PDB column, every row reads as an ATOM.
      mmcif_of(protein + [ligand], usual_columns.replace("group_PDB", ""))
    }
  })

  expect_twenty_unchanged(screen_after(made_up(both[0], both[1]), ""))
}

test "an ATOM between two gaps counts only if it's a standard amino acid" {
  var records = in_line(numbered(1, 20) + numbered(30, 30) + numbered(40, 40))
  for (at, name) in [(9, "MSE"), (19, "HIE"), (20, "GLY"), (21, "HIE")] { records[at].name = name }
  file = in_either_format(records)
  screen = screen_after(made_up(file, file), mark_both_ends)
  expect screen.contains(" 21 matched") and screen.contains("Marked 2: ALA 1, GLY 30\n")
  expect listed_under("Rigid runs", screen) == "a  1–20"
}

test "an ATOM that counts gives the chain's order, whatever its name" {
  var records = fusion(straight(60))
  records[40].name = "HIE"
  file = in_either_format(records)
  screen = screen_after(made_up(file, file), "")
  expect screen.contains(" 60 matched")
  expect listed_under("Rigid runs", screen) == "a  1–20, a  21–40, a  1001–1020"
}

test "a distant ligand that shares a number doesn't take a modified residue off the chain" {
  var records = in_line(numbered(1, 20))
  records[19] = records[19].modified()
  label = Label { number: 19, insertion: each(' ', 'A') }
  ligand = Record { label, position: (0.0, 50.0, 0.0), name: "SAH", is_hetero: each(true, false) }
  both = made_up(pdb_of(records + [ligand]), pdb_of(records))
  expect_twenty_unchanged(screen_after(both, ""))
}
