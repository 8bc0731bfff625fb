// A fake machine with the samples on its disk, for the tests that say `with main`. They run the
// real main on its terminal. Time is simulated, so waiting takes no time.
import io
import sockets { FakeSignals }
import system { FakeDisk, FakeEnv, FakeLog, FakeStdin, FakeStdout }
import unix { FakeTerminal }
import extra/tui
import ./files { closed, open }
import ./screens { usual_size }

fn disk_with_samples() -> FakeDisk {
  var disk = FakeDisk.new()
  disk.files["closed.pdb"] = closed
  disk.files["open.pdb"] = open
  disk
}

with Env = FakeEnv { arguments: ["closed.pdb", "open.pdb"] },
  Fs, Disk, FileInfo, FileControl = disk_with_samples(),
  Log = FakeLog.new(),
  Signals = FakeSignals.new(),
  Stdin = FakeStdin { input: [], stays_open: true },
  Stdout, Console = FakeStdout.new(),
  Terminal = FakeTerminal.new()

pub const samples = "closed.pdb open.pdb"

// Marks the residue at each end of the axes.
pub const mark_both_ends = "KKKK LLLL "

// Saves two files, and returns the arguments that name them.
pub fn made_up(first: Str, second: Str) -> Text {
  Fs.files["first"] = first.bytes
  Fs.files["second"] = second.bytes
  "first second"
}

// Each space ends an argument, so an argument can be empty.
fn give_arguments(arguments: Str) {
  Env.arguments = arguments.split(' ').map(argument => copy argument)
}

// Returns the exit code.
pub fn run_command(arguments: Str) -> u8 {
  give_arguments(arguments)
  main()
}

// What the viewer would start with.
pub fn app_loaded_by(arguments: Str) -> App {
  give_arguments(arguments)
  load(cli.read<Options>("contactmap"))
}

// Runs the program, types the keys, and returns what the terminal showed last. Unless the keys end
// with q, a signal stops it, since another key would clear what it says about a save.
pub fn screen_after(arguments: Str, typed: Str, size: (Int, Int) = usual_size) -> Text {
  run_as_written()
  Terminal.columns = size.0
  Terminal.rows = size.1
  Stdout.out = []
  if not typed.is_empty() { Stdin.after(1s, typed) }
  if typed.ends_with("q") {
    expect run_command(arguments) == 0
  } else {
    Signals.after(10s, :term)
    _ = run_command(arguments)
  }

  (drawn, _) = Stdout.out.cut_bytes("\x1b[?1049l")
  var pane = tui.Pane.new(size.0, size.1, 0)
  _ = pane.push(drawn)
  pane.frame(0).text()
}

// A file of the first save.
pub fn saved(name: Str) -> Text { io.read_text("contactmap-out/1/{name}") }

// A table of the first save, without its heading.
pub fn saved_rows(name: Str) -> List<Text> { saved(name).lines()[1..].map(row => copy row) }

// All three files of a save, in the order of their names.
pub fn saved_files(number: Int) -> List<Text> {
  folder: Path = "contactmap-out/{number}"
  io.list_names(folder).map(name => io.read_text("{folder}/{name}"))
}
