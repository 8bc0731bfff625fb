// How the program starts and ends.
import ./files { in_line, numbered, pdb_of }

with main

test "q quits, and the terminal is put back" {
  // If the q were lost, the program would rightly keep running.
  run_as_written()
  Stdin.after(2s, "q")
  expect main() == 0 and Terminal.mode is :normal
  expect Stdout.out.contains("closed.pdb:A")
}

test "Ctrl-C isn't a success" {
  run_as_written()
  Stdin.after(1s, "\x03")
  expect main() == 130
}

test "the terminal is put back after SIGTERM" {
  run_as_written()  // If the signal were lost, the program would rightly keep running.
  Signals.after(1s, :term)
  _ = main()
  expect Terminal.mode is :normal and Signals.exit_signal == :term
}

test "it says so if there's no terminal" {
  Terminal.attached = false
  expect main() == 1 and Log.lines.any(line => line.contains("can't use the terminal"))
}

test "a missing file is named" {
  expect run_command("closed.pdb gone.pdb") == 1
  expect Log.lines.any(line => line.contains("gone.pdb"))
}

test "a damaged file is refused, with its line" {
  Fs.files["cut.pdb"] = concat(["REMARK\nATOM      1  CA  GLY A 900       0.000"])
  expect run_command("closed.pdb cut.pdb") == 1
  expect Log.lines.any(line => line.contains("line 2: expected three coordinates"))
}

test "shapes with no label in common are refused" {
  Fs.files["other.pdb"] = pdb_of(in_line(numbered(900, 900))).into_bytes()
  expect run_command("closed.pdb other.pdb") == 1
  expect Log.lines.any(line => line.contains("no residue label in common"))
}

test "the map is drawn in symbols if there are no colors" {
  run_as_written()
  has_colors = each(false, true)
  Env.vars["TERM"] = "xterm-256color"
  if not has_colors { Env.vars["NO_COLOR"] = "1" }
  Stdin.after(1s, "q")
  expect main() == 0 and Stdout.out.contains("▀") == has_colors
}

test "marked residues are printed however the viewer ends" {
  run_as_written()
  Stdin.after(1s, " ")
  Stdin.after(2s, each("q", "\x03"))
  _ = main()
  expect Stdout.out.ends_with("LEU 24\nALA 57\n")
}

const readme: [u8] = embed "../README.md"

test "the README's example shows the screen that's printed there" {
  screen = screen_after(samples, "b ", (80, 24))
  expect screen.contains("\nMarked 2: PRO 118, GLY 120\n")
  expect readme.contains(screen.lines().map(line => "    {line.trim_end()}\n").join(""))
}

test "the README's example saves a figure with the hinge and its marks, and prints them" {
  _ = screen_after(samples, "b wq", (80, 24))
  expect saved("map.svg").contains(">{each("118–120 swings 21.0 Å", "PRO 118", "GLY 120")}</text>")
  expect Stdout.out.ends_with("PRO 118\nGLY 120\n")
}
