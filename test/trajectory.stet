// Checks that the built program, PROGRAM, is quick to refuse a trajectory with no MODEL records.
import exec
import io

// `head` is the record's first 20 columns.
fn record(head: Str, number: Int, place: [F64]) -> Text {
  label = "{number}".pad_start(4)
  "{head} A{label}    {place.map(coordinate => coordinate.to_fixed(3).pad_start(8)).join("")}\n"
}

const plain = "ATOM      1  CA  ALA"
const modified = "HETATM    1  CA  MSE"

fn frame_of_300(has_modified: Bool) -> Text {
  var text = ""
  for number in 1..=300 {
    head = if has_modified and number is 10..=12 { modified } else { plain }
    text.add(record(head, number, [3.8 * F64(number), 0.0, 0.0]))
  }

  text + "END\n"
}

fn expect_refusal(trajectory: Str, line: Int, title: Str) {
  program = Env.get("PROGRAM") else panic("PROGRAM isn't set")
  io.save("first", trajectory, durable: false)
  ended = exec.run("{program} first second", timeout: 10s) catch e { panic("{title}: {e}") }
  said = ended.error.utf8_lossy()
  expected = "line {line}: an earlier residue of this chain has the same label"
  if ended.status is not :exited(1) or not said.contains(expected) {
    panic("{title}: it wasn't refused for line {line}, but said {said}")
  }
}

fn main() {
  io.save("second", frame_of_300(false))
  expect_refusal(frame_of_300(false).repeat(5000), 302, "plain frames")
  expect_refusal(frame_of_300(true).repeat(5000), 302, "frames with MSEs")
}
