// The numbers and bands on the axes, and the names of the runs beside the diagonal.
import ./awkward { Protein, Visit, awkward_protein, file_of, text_of }
import ./screens { app_of, app_showing, sample_screen, screen_of, walk_to }
import ./shapes

test "every number on the axes is that of the residue drawn there" (visit: Visit) {
  (protein, screen) = visit.make()
  (across, down) = screen.scales()
  (ticks, row_labels) = (screen.ticks(), screen.row_labels(protein.margin()))
  for (column, label) in ticks { expect label == protein.labels[across.site_named(column, 1)] }

  for (row, label) in row_labels { expect label == protein.labels[down.site_named(row, 2)] }

  (one, other) = (protein.labels[across.cursor_site], protein.labels[down.cursor_site])
  expect ticks.has((across.cursor_pixel, one)) and row_labels.has((down.cursor_pixel / 2, other))

  (readout, _) = screen.text.lines().last_items(3)[0].cut_text("  ")
  expect readout.replace("ALA ", "") == if one == other { one } else { "{one} × {other}" }
}

test "the axes are in label order, even if the files list their residues backward" {
  Protein { labels, first, second } = awkward_protein()
  backward = labels.reversed()
  app = app_of(file_of(backward, first.reversed()), file_of(backward, second.reversed()))
  expect app.compared.sites.map(site => "{site.label}") == labels
  expect app.compared.contacts == awkward_protein().screen_after("").app.compared.contacts
}

test "no tick's label runs into another, wherever the cursor is" {
  protein = awkward_protein(each(1001, 10_000_001))
  label = protein.labels[each(0..81)]
  ticks = protein.screen_after("++g{label}\r").ticks().map(((_, text)) => text)
  expect ticks.has(label) and ticks.all(text => protein.labels.has(text))
}

// For the usual turns.
fn Protein.band_at(self, site: Int) -> Char {
  if @first[site] is none or @second[site] is none { return '?' }
  match site {
    8..=20 => 'c'   // -4 to 9
    26..=39 => 'b'  // 12C to 25
    60..=80 => 'a'  // all that's after the jump
    else => '·'
  }
}

test "the bands mark each run beside its own residues" (visit: Visit) {
  (protein, screen) = Visit { ..visit, has_near_turns: false }.make()
  (across, down) = screen.scales()
  (map_width, map_height) = screen.map_size()
  for x in protein.margin()..protein.margin() + map_width {
    expect screen.cells[map_height.ceil_div(2)][x].char == protein.band_at(across.site_named(x, 1))
  }

  for row in 0..map_height.ceil_div(2) {
    expect screen.cells[row][protein.margin() - 1].char == protein.band_at(down.site_named(row, 2))
  }
}

test "the bands at the cursor mark its own residue, wherever it is" {
  (protein, site) = (awkward_protein(), each(0..81))
  screen = protein.screen_after("g{protein.labels[site]}\r", (60, 16))
  (x, y) = screen.cursor_pixel()
  expect screen.cells[y / 2][protein.margin() - 1].char == protein.band_at(site)
  expect screen.cells[screen.ruler_row() - 1][x].char == protein.band_at(site)
}

test "a window that's too narrow for a label doesn't show a part of it" {
  columns = each(1..16)
  screen = awkward_protein().screen_after("+++++" + "L".repeat(90), (columns, 12))
  highlighted = screen.cells.map(line => text_of(line.filter(cell => cell.style == cursor_style)))
  expect highlighted.join("") == match columns {
    1..=4 => ""
    5..=12 => "1020A"
    else => "1020A└1020A"
  }
}

test "the axes label the cursor's row and column" {
  lines = sample_screen(walk_to(101, 137) + each("+", "++")).lines().map(line => line.char_list())
  row = lines.find_where(line => line.has('>')) else panic("there's a cursor")
  column = lines[row].find('>') else panic("there's a cursor")
  ruler = lines.first_where(line => line.has('└')) else panic("there's a ruler")
  expect lines[row][..3] == ['1', '3', '7'] and ruler[column..column + 4] == ['└', '1', '0', '1']
}

test "rigid runs are marked on the axes and named along the diagonal" {
  screen = sample_screen("")
  expect screen.contains("aaaaaaaa") and screen.contains("bbbbb")
  expect screen.contains("a 3–")
}

test "runs that move apart never share a letter on the axes, even once the letters run out" {
  sites = shapes.sliding_runs(List.filled_by(28, run => 5.0 * F64(run)))
  lines = screen_of(app_showing(sites), "", (130, 50)).lines().map(line => copy line)
  ruler = lines.find_where(line => line.contains("└")) else panic("there's a ruler")
  var band = lines[ruler - 1].char_list().filter(char => char is not ' ' | '?')
  band.dedup()
  expect band == "abcdefghijklmnopqrstuvwxyz=".char_list()
}

test "the cursor's label isn't beside a run's letter if its residue moves" {
  var bent = shapes.straight(600)
  bent[500].1 = 30.0
  sites = shapes.sites_of(bent, shapes.straight(600))
  var app = app_showing(sites)
  expect app.go_to("501")
  expect screen_of(app, "", (80, 24)).contains("\n501 ·")
}
