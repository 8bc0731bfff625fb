// These tests run the real main on a fake terminal. Time is simulated, so waiting takes no time.
import sockets { FakeSignals }
import system { FakeDisk, FakeEnv, FakeLog, FakeStdin, FakeStdout }
import unix { FakeTerminal }

const closed: [u8] = embed "../samples/closed.pdb"
const open: [u8] = embed "../samples/open.pdb"

fn disk_with_samples() -> FakeDisk {
  var disk = FakeDisk.new()
  disk.files["closed.pdb"] = closed
  disk.files["open.pdb"] = open
  disk
}

with Env = FakeEnv { arguments: ["closed.pdb", "open.pdb"] },
  Fs, Disk, FileInfo, FileControl = disk_with_samples(),
  Log = FakeLog.new(),
  Signals = FakeSignals.new(),
  Stdin = FakeStdin { input: [], stays_open: true },
  Stdout, Console = FakeStdout.new(),
  Terminal = FakeTerminal.new()

test "q quits, and the terminal is put back" {
  // If the q were lost, the program would rightly keep running.
  run_as_written()
  Stdin.after(2s, "q")
  expect main() == 0 and Terminal.mode is :normal
  expect Stdout.out.contains("closed.pdb:A")
}

test "Ctrl-C isn't a success" {
  run_as_written()
  Stdin.after(1s, "\x03")
  expect main() == 130
}

test "the terminal is put back after SIGTERM" {
  run_as_written()  // If the signal were lost, the program would rightly keep running.
  Signals.after(1s, :term)
  _ = main()
  expect Terminal.mode is :normal and Signals.exit_signal == :term
}

test "it says so if there's no terminal" {
  Terminal.attached = false
  expect main() == 1 and Log.lines.any(line => line.contains("can't use the terminal"))
}

test "a missing file is named" {
  Env.arguments = ["closed.pdb", "gone.pdb"]
  expect main() == 1 and Log.lines.any(line => line.contains("gone.pdb"))
}

test "a damaged file is refused, with its line" {
  Fs.files["open.pdb"] = concat(["REMARK\nATOM      1  CA  GLY A 900       0.000"])
  expect main() == 1 and Log.lines.any(line => line.contains("line 2: expected three coordinates"))
}

test "shapes with no label in common are refused" {
  Fs.files["open.pdb"] = concat(["ATOM      1  CA  GLY A 900       0.000   0.000   0.000"])
  expect main() == 1 and Log.lines.any(line => line.contains("no residue label in common"))
}

test "a senseless threshold is refused" {
  Env.arguments = ["closed.pdb", "open.pdb", each("--cutoff=0", "--tolerance=-1", "--min-run=1")]
  expect main() == 2
}

test "the map is drawn in symbols if there are no colors" {
  run_as_written()
  has_colors = each(false, true)
  Env.vars["TERM"] = "xterm-256color"
  if not has_colors { Env.vars["NO_COLOR"] = "1" }
  Stdin.after(1s, "q")
  expect main() == 0 and Stdout.out.contains("▀") == has_colors
}

test "marked residues are printed however the viewer ends" {
  run_as_written()
  Stdin.after(1s, " ")
  Stdin.after(2s, each("q", "\x03"))
  _ = main()
  expect Stdout.out.ends_with("LEU 24\nALA 57\n")
}
