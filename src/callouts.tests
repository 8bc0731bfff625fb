import random
import ./drawings { Shape, cell_at, in_cells, shapes_in, spoiled_texts }
import ./figure
import ./files { fusion, pdb_of }
import ./ranges { Ranges }
import ./screens { app_of, sample_app }
import ./shapes { bent, straight }

fn drawn(compared: Comparison, marks: [Size]) -> List<Shape> {
  shapes_in(figure.draw(("one", "other"), compared, marks, Ranges {}))
}

// Each name from the top down, with the labels of the sites that its lines come from.
fn named_sites(compared: Comparison, found: [Shape]) -> List<Text> {
  parts = found.filter(shape => shape.group == "names")
  lines = parts.filter(shape => shape.tag.name == "polyline").map(shape => shape.points())
  var named = List<Text>()
  for text in parts.filter(shape => shape.tag.name == "text") {
    bounds = text.text_bounds()
    (x, y) = in_cells(found, compared.sites.size, (bounds.left, bounds.bottom))
    expect x > y

    var entry = "{text.words}:"
    for line in lines.filter(points => bounds.top < points[2].1 < bounds.bottom) {
      (column, row) = cell_at(found, compared.sites.size, line[0])
      expect column == row and 0.0 < bounds.left - line[2].0 < 5.0
      entry.add(" {compared.sites[row].label}")
    }

    named.push(entry)
  }

  named
}

test "the samples' hinges and marks are named, with lines to their places" {
  var app = sample_app()
  app.toggle_marks()
  expect named_sites(app.compared.value, drawn(app.compared.value, app.marks)) == [
    "LEU 24: 24",
    "43–45 swings 20.3 Å: 43 45",
    "ALA 57: 57",
    "118–120 swings 21.0 Å: 118 120",
    "160–165 swings 15.2 Å: 160 165",
  ]
}

test "a hinge whose ends are far apart on the axes has a line to each" {
  app = app_of(pdb_of(fusion(straight(60))), pdb_of(fusion(bent(60, 40))))
  expect named_sites(app.compared.value, drawn(app.compared.value, []))
    == ["1020–21 swings 43.4 Å: 1020 21"]
}

test "marked neighbors are all legible, at either end of the chain or all along it" {
  compared = copy sample_app().compared.value
  (first, count) = each((0, 12), (38, 12), (150, 27), (0, 177))
  found = drawn(compared, List.filled_by(count, at => Size(first + at)))
  expect spoiled_texts(found) == [] and named_sites(compared, found).size == count + 3
}

test "no text overlaps or is cut off, whatever the labels, the names and the marks" (
  seed: u64,
  first_number: i32,
  name: Text,
) {
  var sites = shapes.random_sites(seed), marks = List<Size>(), rng = random.new(seed)
  one_in = 1 + rng.below(4)
  for at, edit site in sites {
    site.label.number = i32(min(Int(first_number), Int(i32.max_value()) - 60) + at)
    if edit site.second is some(residue) { residue.name = name }
    if rng.below(one_in) == 0 { marks.push(at) }
  }

  compared = Comparison(sites, comparison.Thresholds { ..comparison.defaults, min_run: 2 })
  found = drawn(compared, marks)
  expect spoiled_texts(found) == []
  expect named_sites(compared, found).size == marks.size + compared.hinges.size
}
