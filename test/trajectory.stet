// Checks that the built program, PROGRAM, is quick to refuse a trajectory with no MODEL records.
import exec
import io
import random

// `head` is the record's first 20 columns.
fn record(head: Str, number: Int, position: [F64]) -> Text {
  label = "{number}".pad_start(4)
  "{head} A{label}    {position.map(coordinate => coordinate.to_fixed(3).pad_start(8)).join("")}\n"
}

const plain = "ATOM      1  CA  ALA"
const ligand = "ATOM      1  CA  SAH"
const modified = "HETATM    1  CA  MSE"

fn frame_of_300(has_modified: Bool) -> Text {
  var text = ""
  for number in 1..=300 {
    head = if has_modified and number is 10..=12 { modified } else { plain }
    text.add(record(head, number, [3.8 * F64(number), 0.0, 0.0]))
  }

  text + "END\n"
}

fn expect_refusal(trajectory: Str, line: Int, title: Str) {
  program = Env.get("PROGRAM") else panic("PROGRAM isn't set")
  io.save("first", trajectory, durable: false)
  ended = exec.run("{program} first second", timeout: 10s) catch e { panic("{title}: {e}") }
  said = ended.error.utf8_lossy()
  expected = "line {line}: an earlier residue of this chain has the same label"
  if ended.status is not :exited(1) or not said.contains(expected) {
    panic("{title}: it wasn't refused for line {line}, but said {said}")
  }
}

// Each frame has one record, and `gap` from it a chain of 2–4, and all of them wobble. With so many
// frames, comparing each with every other would take far too long.
fn wobbling(head: Str, number: Int, gap: F64, chain_head: Str) -> Text {
  var rng = random.new(0), text = ""
  for _ in 0..1000 {
    for at, along in [-gap, 0.0, 3.8, 7.6] {
      position = List.filled_by(3, _ => along / F64(3).sqrt() + 0.2 * rng.float())
      text.add(
        if at == 0 { record(head, number, position) } else { record(chain_head, at + 1, position) }
      )
    }

    text.add("END\n")
  }

  text.repeat(100)
}

fn refuse_every_kind() {
  for head in [ligand, modified] {
    for chain_head in [plain, "HETATM    1  CA  DAL"] {
      // The first record is only blamed if it's bonded. At 4.7 Å, it's always just out of reach.
      for (number, gap, line) in [(1, 3.8, 6), (2, 3.8, 2), (1, 4.7, 7), (2, 4.7, 7)] {
        title = "{head} {number}, {gap} Å from {chain_head}"
        expect_refusal(wobbling(head, number, gap, chain_head), line, title)
      }
    }
  }
}

fn main() {
  io.save("second", frame_of_300(false))
  refuse_every_kind()
  expect_refusal(frame_of_300(false).repeat(5000), 302, "plain frames")
  expect_refusal(frame_of_300(true).repeat(5000), 302, "frames with MSEs")
}
