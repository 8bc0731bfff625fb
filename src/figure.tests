import ./drawings { Shape, cell_at, in_cells, shapes_in, size_of, spoiled_texts }
import ./files { fusion, pdb_of }
import ./screens { app_of, sample_app }
import ./shapes { bent, random_sites, sites_of, straight }

fn source_of(compared: Comparison) -> Text { draw(("one", "other"), compared, [], Ranges {}) }

fn drawn(compared: Comparison) -> List<Shape> { shapes_in(source_of(compared)) }

test "the samples have 92 changed squares, with their tooltips" {
  changed = drawn(sample_app().compared.value).filter(shape => shape.group is "gained" | "lost")
  expect changed.size == 92
  expect changed.count(shape => shape.fill == blue and shape.words.ends_with("gained")) == 46
  expect changed.count(shape => shape.fill == orange and shape.words.ends_with("lost")) == 46
  expect changed.count(shape => shape.words == "LEU 24 × ALA 57  6.819 Å → 21.886 Å  contact lost")
    == 1
}

// Counts the edges that a ray to the right crosses.
fn encloses(corners: [(F64, F64)], x: F64, y: F64) -> Bool {
  var is_inside = false
  for at, (x1, y1) in corners {
    (x2, y2) = corners[(at + 1) % corners.size]
    if (y1 > y) != (y2 > y) and x < x1 + (x2 - x1) * (y - y1) / (y2 - y1) {
      is_inside = not is_inside
    }
  }

  is_inside
}

test "each pair is one square of its kind, or tinted, or blank" (seed: u64) {
  sites = random_sites(seed)
  found = drawn(Comparison(sites, comparison.defaults))
  var by_cell = Map<(Int, Int), List<Text>>()
  for shape in found.filter(shape => shape.group is "gained" | "lost" | "kept") {
    (column, row) = cell_at(found, sites.size, shape.center())
    expect 0 <= column < row < sites.size and shape.number("width") == shape.number("height")
    expect shape.group == "kept" or shape.words.starts_with("ALA {column + 1} × ALA {row + 1} ")
    by_cell.get_or_insert((column, row), []).push(shape.group)
  }

  tinted = found
    .filter(shape => shape.group == "not-compared")
    .map(shape => shape.points().map(point => in_cells(found, sites.size, point)))
  for row in 0..sites.size {
    for column in 0..row {
      change = contacts.change_between(sites[row], sites[column], 8.0)
      expect by_cell.get((column, row))?.join(" ")
        == if change is :unknown | :apart { none } else { some("{change}") }
      expect tinted.any(corners => encloses(corners, F64(column) + 0.5, F64(row) + 0.5))
        == (change is :unknown)
    }
  }
}

test "a long chain's changes are enlarged in place, and neither color hides the other" {
  var first = straight(1000), second = straight(1000)
  (first[998], second[999]) = ((380.0, 7.5, 0.0), (380.0, 7.5, 0.0))
  compared = Comparison(sites_of(first, second), comparison.defaults)
  found = drawn(compared)
  (group, row) = each(("lost", 998), ("gained", 999))
  square = found.first_where(shape => shape.group == group and shape.words.starts_with("ALA 101 "))
    else panic("it's drawn")
  expect square.number("width") / size_of(found).0 * 1000.0 > 2.999
  expect cell_at(found, 1000, square.center()) == (100, row)
  expect found.any(shape => shape.words.starts_with("both gained and lost"))
  expect source_of(compared).contains(`<g id="gained" fill="#0050ff" opacity="0.6">`)
}

fn bent_fusion() -> Comparison {
  copy app_of(pdb_of(fusion(straight(60))), pdb_of(fusion(bent(60, 40)))).compared.value
}

test "each number on the axes is beside its own residue, and a jump is numbered" {
  (compared, expected) = each(
    (copy sample_app().compared.value, "1 20 40 60 80 100 120 140 160"),
    (bent_fusion(), "1 10 20 30 40 50 1001 1010 1020"),
  )
  found = drawn(compared)
  anchor = each("end", "middle")
  numbers = found.filter(shape => shape.group == "axes" and shape.tag.get("text-anchor") == anchor)
  expect numbers.map(shape => copy shape.words).join(" ") == expected
  for shape in numbers {
    (column, row) =
      cell_at(found, compared.sites.size, (shape.number("x"), shape.number("y") - 5.5))
    expect shape.words == "{compared.sites[if anchor == "end" { row } else { column }].label}"
  }
}

test "each run has a band on both axes, in its piece's color" {
  compared = copy sample_app().compared.value
  found = drawn(compared)
  bands = found.filter(shape => shape.group.starts_with("band"))
  expect bands.size == 10
  for at, run in compared.runs {
    (left, bottom) = (bands[2 * at], bands[2 * at + 1])
    (x, y) = (bottom.number("x") + 0.1, left.number("y") + 0.1)
    expect cell_at(found, 177, (x, y)) == (run.span.start, run.span.start)
    expect cell_at(found, 177, (x + bottom.number("width"), y + left.number("height")))
      == (run.span.end, run.span.end)
    for other_at, other in compared.runs {
      expect (bands[2 * other_at + 1].fill == left.fill) == (other.piece == run.piece)
    }
  }
}

test "a run is named as fully as there's room for" {
  found = drawn(sample_app().compared.value)
  is_turned = each(false, true)
  names = found.filter(shape => shape.group.starts_with("run") and shape.is_turned == is_turned)
  expect names.map(shape => copy shape.words).join(", ")
    == "a 3–43, c 45–79, c 85–118, b 120–160, d"
  expect spoiled_texts(found).is_empty()
}

test "the caption has the titles and the thresholds, and each color before its meaning" {
  thresholds = Thresholds { cutoff: 8.5, tolerance: 1.25, min_run: 6 }
  found = drawn(Comparison(sites_of(straight(9), straight(9)), thresholds))
  parts = found.filter(shape => shape.group == "caption" or shape.group.starts_with("swatch"))
  expect parts[0].words == "one → other"
  expect parts[1].words == "Contact cutoff 8.5 Å, rigid tolerance 1.25 Å, minimum run 6 residues"
  expect parts[3..].chunks(2).map(entry => "{entry[0].fill} {entry[1].words}").join(", ")
    == "{blue} contact gained, {orange} contact lost, {gray} contact kept, {tint} not compared"
}

test "an odd or long title reads back whole" {
  (title, shown) = each(
    ("</text>]]>&amp;\"'", "</text>]]>&amp;\"'"),
    ("a\x00\x1b\n\u{fffe}\u{202e}", "a???\u{fffd}"),
    ("W", "W"),
    ("蛋", "蛋"),
  )
  times = each(1, 200)
  source = draw((title.repeat(times), "b"), sample_app().compared.value, [], Ranges {})
  found = shapes_in(source)
  expect found.any(shape => shape.words == "{shown.repeat(times)} → b")
  expect spoiled_texts(found).is_empty() and not source.contains("]]>")
}

test "a long list of skipped items wraps, and doesn't widen the figure" {
  items = List.filled_by(60, at => "{1000 + 10 * at}-{1005 + 10 * at}")
  skipped = Ranges.read(items.join(",")) else panic("they're valid")
  compared = copy sample_app().compared.value
  found = shapes_in(draw(("one", "other"), compared, [], skipped))
  words = found.filter(shape => shape.group == "caption").map(shape => copy shape.words).join(" ")
  expect words.ends_with(" Skipped " + items.join(", ").replace("-", "–"))
  expect size_of(found).0 == size_of(drawn(compared)).0 and spoiled_texts(found).is_empty()
}
