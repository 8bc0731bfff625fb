// Runs and hinges follow the chain, even where its numbers don't. These go from the files to the
// screen.
import extra/term_ui as ui
import ./chain { Label }
import ./files { Record, mmcif_of, numbered, pdb_of, records_of }
import ./screens { app_of, render }
import ./shapes { Place, bent, straight }

// Another protein is fused in between 20 and 21.
fn fusion(places: [Place]) -> List<Record> {
  records_of(numbered(1, 20) + numbered(1001, 1020) + numbered(21, 40), places)
}

fn by_number(records: [Record]) -> List<Record> { records.sorted_by(record => record.label) }

fn in_either_format(records: [Record]) -> Text {
  if each(false, true) { pdb_of(records) } else { mmcif_of(records) }
}

fn screen_of(first: [Record], second: [Record], typed: Str = "") -> Text {
  var app = app_of(in_either_format(first), in_either_format(second))
  var session = ui.Session.new((100, 30))
  _ = render(edit session, edit app)
  session.send_keys(typed, uses_alt: false)
  render(edit session, edit app).text()
}

// The items under a heading of the lists, which take the screen's last 32 columns.
fn listed_under(heading: Str, screen: Str) -> Text {
  lines = screen.lines().map(line => line.pad_end(100).char_list()[68..].map(c => "{c}").join(""))
  top = lines.find_where(line => line.starts_with(heading)) else panic("there's no {heading}")
  items = lines[top + 1..].map(line => line.trim_prefix("▸").trim())
  items[..items.find_where(item => item.is_empty()) else items.size].join(", ")
}

fn runs_and_hinges(first: [Record], second: [Record]) -> (Text, Text) {
  screen = screen_of(first, second)
  (listed_under("Rigid runs", screen), listed_under("Hinges", screen))
}

test "a bend where the fused part begins is listed there, even if one file is sorted by number" {
  (first, second) = (fusion(straight(60)), fusion(bent(60, 20)))
  (one, other) = each((first, second), (by_number(first), second), (first, by_number(second)))
  expect runs_and_hinges(one, other) == ("a  1–20, b  21–40, b  1001–1020", "20–1001 swings 43.4 Å")
}

test "a bend where the fused part ends is listed there, and b goes to its pair" {
  (first, second) = (fusion(straight(60)), fusion(bent(60, 40)))
  expect runs_and_hinges(first, second)
    == ("a  1–20, b  21–40, a  1001–1020", "1020–21 swings 43.4 Å")
  expect screen_of(first, second, each("b", "B"))
    .contains("\nALA 21 × ALA 1020  3.800 Å → 3.800 Å  contact kept\n")
}

test "a run ends where the chain leaves for the fused part" {
  expect runs_and_hinges(fusion(straight(60)), fusion(straight(60)))
    == ("a  1–20, a  21–40, a  1001–1020", "")
}

test "a fusion that both files have sorted by number is read in that order" {
  expect runs_and_hinges(by_number(fusion(straight(60))), by_number(fusion(bent(60, 20))))
    == ("a  1–20, b  21–40, b  1001–1020", "20–21 swings 57.6 Å")
}

test "a hinge spans the residues that one shape lacks" {
  second = fusion(bent(60, 20)).filter(record => record.label.number is not 1001..=1003)
  expect runs_and_hinges(fusion(straight(60)), second)
    == ("a  1–20, b  21–40, b  1004–1020", "20–1004 swings 43.4 Å")
}

test "a modified residue that's listed last doesn't end a run" {
  var records = records_of(numbered(1, 60), straight(60))
  modified = records.remove(9)
  records.push(Record { ..modified, is_modified: true })
  expect runs_and_hinges(records, records) == ("a  1–60", "")
}

test "insertion codes that count down don't end a run" {
  inserted = ['B', 'A', ' '].map(insertion => Label { number: 112, insertion })
  records = records_of(numbered(101, 111) + inserted + numbered(113, 120), straight(22))
  expect runs_and_hinges(records, records) == ("a  101–120", "")
}
