// These read numbers off the screen as a user would, for a chain with awkward labels.
import ./awkward { Protein, Visit, awkward_protein, file_of, text_of }
import ./screens { app_of }
import ./shapes { Position }
import ./tiles { Tile }
import ./viewport

test "every number on the axes is that of the residue drawn there" (visit: Visit) {
  (protein, screen) = visit.make()
  (across, down) = screen.scales()
  (ticks, row_labels) = (screen.ticks(), screen.row_labels(protein.margin()))
  for (column, label) in ticks { expect label == protein.labels[across.site_named(column, 1)] }

  for (row, label) in row_labels { expect label == protein.labels[down.site_named(row, 2)] }

  (one, other) = (protein.labels[across.cursor_site], protein.labels[down.cursor_site])
  expect ticks.has((across.cursor_pixel, one)) and row_labels.has((down.cursor_pixel / 2, other))

  (readout, _) = screen.text.lines().last_items(3)[0].cut_text("  ")
  expect readout.replace("ALA ", "") == if one == other { one } else { "{one} × {other}" }
}

test "the axes are in label order, even if the files list their residues backward" {
  Protein { labels, first, second } = awkward_protein()
  backward = labels.reversed()
  app = app_of(file_of(backward, first.reversed()), file_of(backward, second.reversed()))
  expect app.compared.sites.map(site => "{site.label}") == labels
  expect app.compared.contacts == awkward_protein().screen_after("").app.compared.contacts
}

test "no tick's label runs into another, wherever the cursor is" {
  protein = awkward_protein(each(1001, 10_000_001))
  label = protein.labels[each(0..81)]
  ticks = protein.screen_after("++g{label}\r").ticks().map(((_, text)) => text)
  expect ticks.has(label) and ticks.all(text => protein.labels.has(text))
}

// For the usual turns.
fn Protein.band_at(self, site: Int) -> Char {
  if @first[site] is none or @second[site] is none { return '?' }
  match site {
    8..=20 => 'c'   // -4 to 9
    26..=39 => 'b'  // 12C to 25
    60..=80 => 'a'  // all that's after the jump
    else => '·'
  }
}

test "the bands mark each run beside its own residues" (visit: Visit) {
  (protein, screen) = Visit { ..visit, has_near_turns: false }.make()
  (across, down) = screen.scales()
  (map_width, map_height) = screen.map_size()
  for x in protein.margin()..protein.margin() + map_width {
    expect screen.cells[map_height.ceil_div(2)][x].char == protein.band_at(across.site_named(x, 1))
  }

  for row in 0..map_height.ceil_div(2) {
    expect screen.cells[row][protein.margin() - 1].char == protein.band_at(down.site_named(row, 2))
  }
}

test "the bands at the cursor mark its own residue, wherever it is" {
  (protein, site) = (awkward_protein(), each(0..81))
  screen = protein.screen_after("g{protein.labels[site]}\r", (60, 16))
  (x, y) = screen.cursor_pixel()
  expect screen.cells[y / 2][protein.margin() - 1].char == protein.band_at(site)
  expect screen.cells[screen.ruler_row() - 1][x].char == protein.band_at(site)
}

// The shapes are flat.
fn plain_distance(a: Position?, b: Position?) -> F64? {
  (one, other) = (try a, try b)
  ((one.0 - other.0).powi(2) + (one.1 - other.1).powi(2)).sqrt()
}

// What the tile that begins at this pair has to show, or none if no contact in it changes.
fn Protein.change_in_tile(self, top: Int, left: Int, side: Int) -> Tile? {
  var has_gain = false, has_loss = false
  for row in top..min(top + side, @labels.size) {
    for column in left..min(left + side, row) {
      before = plain_distance(@first[row], @first[column]) else continue
      after = plain_distance(@second[row], @second[column]) else continue
      if after <= 8.0 < before { has_gain = true }
      if before <= 8.0 < after { has_loss = true }
    }
  }

  match (has_gain, has_loss) {
    (true, true) => :mixed
    (true, false) => :gained
    (false, true) => :lost
    (false, false) => none
  }
}

const changed_tiles: List<Tile> = [:gained, :lost, :mixed]

test "each change is drawn where the axes put its pair, in colors and in symbols" (visit: Visit) {
  ((protein, screen), (_, in_symbols)) = (visit.make(), visit.make("s"))
  (across, down) = screen.scales()
  (map_width, map_height) = screen.map_size()
  for x in protein.margin()..protein.margin() + map_width {
    for row in 0..map_height.ceil_div(2) {
      var in_cell = List<Tile>()
      for y in 2 * row..min(2 * row + 2, map_height) {
        change =
          protein.change_in_tile(down.first_site_at(y), across.first_site_at(x), down.zoom.sites)
        if change is some(tile) { _ = in_cell.push_unique(tile) }
        color = screen.pixel(x, y)
        if color == palette.cursor { continue }
        expect changed_tiles.first_where(tile => palette.color(tile) == color) == change
      }

      // At the closest zoom, a tile's distances come after its symbol.
      if down.zoom == viewport.closest and (x - protein.margin()) % 4 > 0 { continue }

      // A run's caption is above the diagonal, and may have a minus sign.
      symbol = in_symbols.cells[row][x]
      is_caption = in_cell.is_empty() and symbol.style.color == palette.ink
      if symbol.style.color == palette.cursor or is_caption { continue }
      match in_cell {
        [] => expect symbol.char is not '+' | '-' | '*'
        [:gained] => expect symbol.char == '+'
        [:lost] => expect symbol.char == '-'
        else => expect symbol.char == '*'
      }
    }
  }
}

test "the cursor has the sign of any change that it covers" (visit: Visit) {
  ((protein, screen), (_, in_symbols)) = (visit.make(), visit.make("s"))
  (across, down) = screen.scales()
  (x, row) = (across.cursor_pixel, down.cursor_pixel / 2)
  var in_cell = List<Tile>(), is_color_covered = false
  for y in 2 * row..min(2 * row + 2, screen.map_size().1) {
    change = protein.change_in_tile(down.first_site_at(y), across.first_site_at(x), down.zoom.sites)
      else continue
    _ = in_cell.push_unique(change)
    if screen.pixel(x + down.zoom.pixels - 1, y) != palette.color(change) {
      is_color_covered = true
    }
  }

  sign = match in_cell {
    [] => ">"
    [:gained] => "⊕"
    [:lost] => "⊖"
    else => "⊛"
  }

  expect "{in_symbols.cells[row][x].char}" == sign
  if is_color_covered { expect "{screen.cells[row][x].char}" == sign }
}

// As a tile prints it.
fn distance_text(a: Position?, b: Position?) -> Text {
  distance = plain_distance(a, b) else return "?"
  distance.to_fixed(if distance < 9.95 { 1 } else { 0 })
}

test "the distances where a row's label meets a tick are those of the two residues" {
  protein = awkward_protein()
  screen = protein.screen_after("++++g{each("-5 12B", "-1 19", "12A 1001", "25 1020A")}\r")
  (ticks, row_labels) = (screen.ticks(), screen.row_labels(protein.margin()))
  expect ticks.size >= 6 and row_labels.size == 12
  for (column, tick) in ticks {
    for (row, label) in row_labels {
      a = protein.labels.find(tick) else panic("{tick} isn't a label")
      b = protein.labels.find(label) else panic("{label} isn't a label")
      for line, positions in [protein.first, protein.second] {
        printed = text_of(screen.cells[row + line][column + 1..column + 4])
        expect printed == distance_text(positions[a], positions[b])
      }
    }
  }
}

test "no dot or colon touches a distance on the map, apart from its decimal point" (visit: Visit) {
  (protein, screen) = visit.make(each("s", "sv", "svv", "") + "+".repeat(8))
  for row in 0..screen.ruler_row() - 1 {
    for tile in 0..screen.app.view.columns() {
      start = protein.margin() + 4 * tile + 1
      view = screen.app.view
      if view.left + tile >= view.top + row / 2 { continue }
      line = screen.cells[row]
      expect not text_of(line[start..start + 3]).is_empty()
      expect line[start - 1].char is not '.' | ':' and line[start + 3].char is not '.' | ':'

      // Above and below, the only dots are other distances' decimal points.
      for beside in screen.cells[max(row - 1, 0)..row + 2] {
        for at in start - 1..=start + 3 {
          if beside[at].char is not '.' | ':' { continue }
          expect at == start + 1 and text_of(beside[start..start + 3]).to_float() is not none
        }
      }
    }
  }
}

test "g and Space take a label whole, with its sign and its insertion code" {
  (typed, marked) = each(
    ("12 -12", "ALA -12, ALA 12"),
    ("12A 12", "ALA 12, ALA 12A"),
    ("1001 25", "ALA 25, ALA 1001"),
    ("45 1020A", "45, ALA 1020A"),
  )
  expect awkward_protein().screen_after("g{typed}\r ").text.contains("\nMarked 2: {marked}\n")
}

test "g doesn't settle for a label that's nearly right" {
  screen = awkward_protein().screen_after("g{each("0", "-13", "12D", "46", "1000")}\r")
  expect screen.text.contains("labels that are on the map")
}

test "runs, hinges and patches are named by their labels, on each side of the jump" {
  text = awkward_protein().screen_after("", (130, 50)).text

  // Each run is in the list, and beside the diagonal.
  for run in ["-4–9", "12C–25", "1001–1020A"] { expect text.contains("  {run}\n") }
  for caption in [" c -4–9 ", " b 12C–25 ", " a 1001–1020A\n"] { expect text.contains(caption) }
  expect text.contains(" 9–12C swings") and text.contains(" 25–1001 swings")
  expect text.contains("gained -6–14 × 1001–1020A\n") and text.contains("lost -11–8 × 11–25\n")
}

test "a window that's too narrow for a label doesn't show a part of it" {
  columns = each(1..16)
  screen = awkward_protein().screen_after("+++++" + "L".repeat(90), (columns, 12))
  highlighted = screen.cells.map(line => text_of(line.filter(cell => cell.style == cursor_style)))
  expect highlighted.join("") == match columns {
    1..=4 => ""
    5..=12 => "1020A"
    else => "1020A└1020A"
  }
}
