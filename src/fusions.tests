// Runs and hinges follow the chain, even where its numbers don't. These go from the files to the
// screen.
import random
import ./app { App }
import ./chain { Label }
import ./comparison { Comparison, Thresholds }
import ./files { Record, fusion, in_either_format, mmcif_of, numbered, pdb_of, records_of }
import ./geometry { Angstroms, Point }
import ./main { made_up, screen_after }
import ./ranges { Range, Ranges }
import ./screens { app_of, listed_under, screen_of, sites_in }
import ./shapes { Position, bent, straight }

with main

fn by_number(records: [Record]) -> List<Record> { records.sorted_by(record => record.label) }

fn app_comparing(first: [Record], second: [Record]) -> App {
  app_of(in_either_format(first), in_either_format(second))
}

fn runs_and_hinges(first: [Record], second: [Record]) -> (Text, Text) {
  screen = screen_of(app_comparing(first, second), "")
  (listed_under("Rigid runs", screen), listed_under("Hinges", screen))
}

test "a bend where the fused part begins is listed there, even if one file is sorted by number" {
  (first, second) = (fusion(straight(60)), fusion(bent(60, 20)))
  (one, other) = each((first, second), (by_number(first), second), (first, by_number(second)))
  expect runs_and_hinges(one, other) == ("a  1–20, b  21–40, b  1001–1020", "20–1001 swings 43.4 Å")
}

test "a bend where the fused part ends is listed there, and b goes to its pair" {
  (first, second) = (fusion(straight(60)), fusion(bent(60, 40)))
  expect runs_and_hinges(first, second)
    == ("a  1–20, b  21–40, a  1001–1020", "1020–21 swings 43.4 Å")
  expect screen_of(app_comparing(first, second), each("b", "B"))
    .contains("\nALA 21 × ALA 1020  3.800 Å → 3.800 Å  contact kept\n")
}

test "hinges that swing equally are listed in the chain's order, even after the tolerance changes" {
  var slid = straight(60)
  for at in 20..60 {
    slid[at].0 += if at < 40 { 5.0 } else { 10.0 }
  }

  labels = numbered(1001, 1020) + numbered(21, 40) + numbered(1, 20)
  app = app_comparing(records_of(labels, straight(60)), records_of(labels, slid))
  screen = screen_of(app, each("", "T"))
  expect listed_under("Hinges", screen) == "1020–21 swings 5.0 Å, 40–1 swings 5.0 Å"
}

test "patches of one size are listed in the axes' order, and not the chain's" {
  var moved = fusion(straight(60))
  for edit record in moved {
    if record.label.number is 30 | 1010 { record.position.2 += 30.0 }
  }

  screen = screen_of(app_comparing(fusion(straight(60)), moved), "")
  expect listed_under("Patches", screen) == "4 lost 28–30 × 30–32, 4 lost 1008–1010 × 1010–1012"
}

test "a run ends where the chain leaves for the fused part" {
  expect runs_and_hinges(fusion(straight(60)), fusion(straight(60)))
    == ("a  1–20, a  21–40, a  1001–1020", "")
}

test "a fusion that both files have sorted by number is read in that order" {
  expect runs_and_hinges(by_number(fusion(straight(60))), by_number(fusion(bent(60, 20))))
    == ("a  1–20, b  21–40, b  1001–1020", "20–21 swings 57.6 Å")
}

test "a hinge spans the residues that one shape lacks" {
  second = fusion(bent(60, 20)).filter(record => record.label.number is not 1001..=1003)
  expect runs_and_hinges(fusion(straight(60)), second)
    == ("a  1–20, b  21–40, b  1004–1020", "20–1004 swings 43.4 Å")
}

test "a modified residue that's listed last doesn't end a run" {
  var records = records_of(numbered(1, 60), straight(60))
  tenth = records.remove(9)
  records.push(tenth.modified())
  expect runs_and_hinges(records, records) == ("a  1–60", "")
}

test "an ATOM that counts gives the chain's order, whatever its name" {
  var records = fusion(straight(60))
  records[40].name = "HIE"
  file = in_either_format(records)
  screen = screen_after(made_up(file, file), "")
  expect screen.contains(" 60 matched")
  expect listed_under("Rigid runs", screen) == "a  1–20, a  21–40, a  1001–1020"
}

test "insertion codes that count down don't end a run" {
  inserted = ['B', 'A', ' '].map(insertion => Label { number: 112, insertion })
  records = records_of(numbered(101, 111) + inserted + numbered(113, 120), straight(22))
  expect runs_and_hinges(records, records) == ("a  101–120", "")
}

// A residue of a drawn chain, as each shape has it. `serial` counts up with the labels, and skips
// where they do.
data Link { label: Label, serial: Int, first: Record?, second: Record? }

// Up to six stretches of labels, in any order. Some have insertion codes, or follow a jump.
fn draw_labels(edit rng: random.Rng) -> List<Link> {
  var stretches = List<List<Link>>(), number = 0, serial = 0
  for _ in 0..1 + rng.below(6) {
    if rng.below(3) == 0 {
      number += 900
      serial += 1
    }

    var stretch = List<Link>()
    for _ in 0..1 + rng.below(10) {
      number += 1
      for insertion in [' ', 'A', 'B'].first_items(if rng.below(12) == 0 { 3 } else { 1 }) {
        serial += 1
        label = Label { number: i32(number), insertion }
        stretch.push(Link { label, serial, first: none, second: none })
      }
    }

    stretches.push(stretch)
  }

  rng.shuffle(edit stretches)
  stretches.flat_map(stretch => copy stretch)
}

// The chain is straight in the first shape, and turns corners in the second.
fn draw_chain(edit rng: random.Rng) -> List<Link> {
  var links = draw_labels(edit rng), position = [0.0; 3], heading = 0
  for at in 0..links.size {
    if rng.below(8) == 0 { heading = rng.below(3) }
    position[heading] += 3.8

    // No file says where a modified residue goes, unless it comes after the next lower label.
    may_be_modified = at > 0
      and links[at - 1].serial + 1 == links[at].serial
      and links[at - 1].first?.is_hetero == false
      and links[at - 1].second?.is_hetero == false
    label = links[at].label
    records = [(3.8 * F64(at), 0.0, 0.0), (position[0], position[1], position[2])].map(there => {
      plain = Record { label, position: there }
      if may_be_modified and rng.below(10) == 0 { plain.modified() } else { plain }
    })

    // Nor can a file show that both shapes lack a last insertion.
    lacking = if at == 0 { none } else { some(rng.below(40)) }
    both_lack = lacking == 2 and label.insertion != 'B'
    if lacking != 0 and not both_lack { links[at].first = records[0] }
    if lacking != 1 and not both_lack { links[at].second = records[1] }
  }

  links
}

// Programs list the modified residues elsewhere, or a number's insertion codes backward.
fn draw_file(records: [Record], is_sorted: Bool, edit rng: random.Rng) -> Text {
  var listing = if is_sorted { by_number(records) } else { copy records }
  if rng.below(2) == 0 {
    listing =
      listing.chunks_by(record => record.label.number).list().flat_map(same => same.reversed())
  }

  match rng.below(3) {
    0 => listing.sort_by(record => record.is_hetero)
    1 => listing.sort_by(record => not record.is_hetero)
    else => {}
  }

  if rng.below(2) == 0 { pdb_of(listing) } else { mmcif_of(listing) }
}

fn point(record: Record?) -> Point {
  (x, y, z) = record?.position else panic("both shapes have it")
  Point.at(x, y, z) else panic("it's in range")
}

fn plain_swing(some_links: [Link], others: [Link]) -> Angstroms {
  shifts = some_links.flat_map(a => others.map(b => {
    before = geometry.distance(point(a.first), point(b.first))
    (geometry.distance(point(a.second), point(b.second)) - before).abs()
  }))

  shifts.max() else panic("neither is empty")
}

// Tries every stretch of the chain, from the longest down. Returns the runs in the chain's order.
fn plain_runs(chain: [Link], skipped: Ranges) -> List<List<Link>> {
  shared = chain.filter(link => link.first is not none and link.second is not none)
  var runs = List<(Int, Int)>()
  for length in reverse 3..shared.size + 1 {
    for start in 0..=shared.size - length {
      inside = shared[start..start + length]
      if runs.any(((from, to)) => from < start + length and start < to) { continue }
      if inside.any(link => skipped.has(link.label.number)) { continue }
      if List.filled_by(length, at => inside[at].serial - at).any(n => n != inside[0].serial) {
        continue
      }

      if plain_swing(inside, inside) <= 1.0 { runs.push((start, start + length)) }
    }
  }

  runs.sorted().map(((from, to)) => copy shared[from..to])
}

fn plain_hinges(runs: [List<Link>]) -> List<Text> {
  var hinges = List<(Angstroms, Text)>()
  for at in 1..runs.size {
    (before, after) = (runs[at - 1], runs[at])
    swing = plain_swing(before, after)
    if swing > 2.0 {
      hinges.push((swing, "{before[before.size - 1].label}–{after[0].label}"))
    }
  }

  hinges.sorted_by(((swing, _)) => -swing.units).map(((swing, ends)) => "{ends} by {swing}")
}

// Each item is one number, or a whole stretch. The first link stays, so that a site is left.
fn draw_skipped(links: [Link], edit rng: random.Rng) -> Ranges {
  var items = List<Range>()
  positions = List.filled_by(links.size - 1, at => at + 1)
  for stretch in positions.chunks_by(at => links[at].serial - at) {
    numbers = stretch.map(at => Int(links[at].label.number))
    one = numbers[rng.below(numbers.size)]
    match rng.below(3) {
      0 => items.push(Range { first: one, last: one })
      1 => items.push(Range { first: numbers[0], last: numbers[numbers.size - 1] })
      else => {}
    }
  }

  Ranges { items: items.filter(item => item.first != links[0].label.number) }
}

type Sorted = neither | first | second

test "runs and hinges are those of the real chain, however it's numbered, listed and skipped" (
  seed: u64,
  sorted: Sorted,
) {
  var rng = random.new(seed)
  links = draw_chain(edit rng)
  first = draw_file(links.filter_map(link => link.first), sorted is :first, edit rng)
  second = draw_file(links.filter_map(link => link.second), sorted is :second, edit rng)
  skipped = each(Ranges {}, draw_skipped(links, edit rng))
  sites = sites_in(first, second, skipped)
  compared = Comparison(sites, Thresholds { ..comparison.defaults, min_run: 3 })

  runs = plain_runs(links, skipped)
  expect compared.runs.map(run => compared.range_text(run.span.start, run.span.end - 1))
    == runs.sorted_by(run => run[0].label).map(run => "{run[0].label}–{run[run.size - 1].label}")
  expect compared.hinges.map(hinge => {
    "{compared.range_text(hinge.first, hinge.last)} by {hinge.swing}"
  }) == plain_hinges(runs)
}
