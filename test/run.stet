// Types into the built program, PROGRAM, on a terminal of its own, and checks what it draws.
import exec
import io
import net
import tasks
import extra/tui

const closed: [u8] = embed "../samples/closed.pdb"
const open: [u8] = embed "../samples/open.pdb"

fn program() -> Setting { Env.get("PROGRAM") else panic("PROGRAM isn't set") }

// Plays the program's output on `screen`, which is a terminal emulator, until that shows `text`.
fn wait_for(terminal: net.Conn, edit screen: tui.Pane, text: Str) {
  while not screen.frame(0).text().contains(text) {
    output = tasks.limit_waits(60s, () => terminal.next()) catch _ { none }
    _ = screen.push(output else panic("it didn't show {text}, but {screen.frame(0).text()}"))
  }
}

// Each step has keys to type, and text that has to appear after them.
fn drive(command: Command, steps: [(Str, Str)]) {
  options = exec.Start {
    input: :terminal,
    output: :terminal,
    rows: 24,
    columns: 80,
    input_permit: exec.any_input(),
  }

  :started(child) = exec.start(command, options) else panic("it didn't start")
  terminal = Exec.stream(child, :input) else panic("it has no terminal")
  var screen = tui.Pane.new(80, 24, 0)
  for (keys, text) in steps {
    terminal.add(keys.bytes)
    wait_for(terminal, edit screen, text)
  }

  terminal.add("q".bytes)

  // Read to the end, since it can't end while the terminal's buffer is full.
  while tasks.limit_waits(10s, () => terminal.next()) is not none {}
  if not exec.wait_for_end(child) is :exited(0) { panic("it didn't end cleanly") }
}

// An mmCIF file of 5,000 residues, about as many as the longest chains that have been solved. Those
// after `pivot` are turned about the y axis. A fusion is numbered 1–1500, 9001–10000, 1501–4000.
fn long_chain(pivot: Int, is_fusion: Bool = false) -> Text {
  var text = "data_long\nloop_\n"
  for name in ["label_atom_id", "label_comp_id", "label_seq_id", "Cartn_x", "Cartn_y", "Cartn_z"] {
    text.add("_atom_site.{name}\n")
  }

  for at in 0..5000 {
    // A lattice of 4 Å puts thousands of pairs right at the cutoff.
    (x, y, z) = (F64(at % 20 * 4 + 40), F64(at / 20 % 25 * 4), F64(at / 500 * 4))
    angle = if at < pivot { 0.0 } else { 0.7 }
    number = if not is_fusion or at < 1500 {
      at + 1
    } else if at < 2500 {
      at + 7501
    } else {
      at - 999
    }

    text.add(
      "CA ALA {number} {x * angle.cos() - z * angle.sin()} {y} {x * angle.sin() + z * angle.cos()}\n"
    )
  }

  text
}

fn changes_saved(folder: Path) -> Int {
  rows = io.read_text("{folder}/contacts.tsv").lines().size - 1
  tooltips = io.read_text("{folder}/map.svg").count("<title>")
  if tooltips != rows {
    panic("the figure has {tooltips} changes, and the table has {rows}")
  }

  rows
}

// --help ends the program, which a test of main can't do.
fn check_help() {
  if not exec.output("{program()} --help", timeout: 10s).contains("several act as one") {
    panic("the help says what a second --skip does")
  }
}

fn check_samples() {
  io.save("closed.pdb", closed)
  io.save("open.pdb", open)
  samples: Command = "{program()} closed.pdb open.pdb"
  drive(samples, [("", "LEU 24 × ALA 57"), ("n\r", "LYS 116 × ALA 126")])
  drive(samples, [("", "170 matched"), (" w", "Saved contactmap-out/1")])
  if changes_saved("contactmap-out/1") != 92 { panic("the samples have 92 changes") }
}

fn check_long_chain() {
  io.save("still", long_chain(5000))
  io.save("bent", long_chain(2500))
  io.save("turned", long_chain(0))
  drive("{program()} still bent", [("", "5000 matched"), ("b", "ALA 2500 × ALA 2501")])
  drive("{program()} still turned", [("", "Patches: 0,"), ("r", "a  1–5000")])
  drive("{program()} still bent", [("", "5000 matched"), ("w", "Saved contactmap-out/2")])
  if changes_saved("contactmap-out/2") == 0 { panic("the long chain has changes") }
}

fn check_long_fusion() {
  io.save("fusion", long_chain(5000, is_fusion: true))
  io.save("bent-fusion", long_chain(2500, is_fusion: true))
  whole = [("", "10000–1501 swings"), ("b", "ALA 1501 × ALA 10000")]
  drive("{program()} fusion bent-fusion", whole)

  without = [("", "4000 matched  1000 skipped"), ("b", "ALA 1500 × ALA 1501"), ("w", "Saved")]
  drive("{program()} fusion bent-fusion --skip 9001-10000", without)
  if not io.read_text("contactmap-out/3/map.svg").contains("Skipped 9001–10000") {
    panic("the caption says what was skipped")
  }
}

fn main() {
  check_help()

  // Each of these saves once, so their order decides the folders' numbers.
  check_samples()
  check_long_chain()
  check_long_fusion()
}
