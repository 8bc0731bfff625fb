// The tiles, the cursor and the distances, as they're drawn on the screen.
import ./awkward { Protein, Visit, awkward_protein, text_of }
import ./screens { app_showing, frame_after, sample_app, sample_screen, screen_of, walk_to }
import ./shapes { Position }

test "the map has colors for gained, lost and missing, and a cursor" {
  var app = sample_app()
  styles = frame_after(edit app, "").runs()[..26].flat_map(line => line.map(run => run.style))
  color =
    each(palette.color(:gained), palette.color(:lost), palette.color(:missing), palette.cursor)
  expect styles.any(style => style.color == color or style.background == color)
}

test "symbols can stand in for the colors" {
  map = sample_screen("s").lines()[1..24].join("\n")
  expect map.contains(each("+", "-", "#", "⊖"))
  expect sample_screen("ss") == sample_screen("")
}

test "the zooms that print no distances have the shading's dots and colons" {
  // The pair is inside a rigid run, so there are steady tiles around it.
  zoom = each("", "+", "++", "+++") + "g10 30\r"
  expect sample_screen("s{zoom}").lines()[1..24].join("\n").contains(".:")
  expect sample_screen("svv{zoom}").lines()[1..24].join("\n").contains("....")
}

// The shapes are flat.
fn plain_distance(a: Position?, b: Position?) -> F64? {
  (one, other) = (try a, try b)
  ((one.0 - other.0).powi(2) + (one.1 - other.1).powi(2)).sqrt()
}

// What the tile that begins at this pair has to show, or none if no contact in it changes.
fn Protein.change_in_tile(self, top: Int, left: Int, side: Int) -> Tile? {
  var has_gain = false, has_loss = false
  for row in top..min(top + side, @labels.size) {
    for column in left..min(left + side, row) {
      before = plain_distance(@first[row], @first[column]) else continue
      after = plain_distance(@second[row], @second[column]) else continue
      if after <= 8.0 < before { has_gain = true }
      if before <= 8.0 < after { has_loss = true }
    }
  }

  match (has_gain, has_loss) {
    (true, true) => :mixed
    (true, false) => :gained
    (false, true) => :lost
    (false, false) => none
  }
}

const changed_tiles: List<Tile> = [:gained, :lost, :mixed]

test "each change is drawn where the axes put its pair, in colors and in symbols" (visit: Visit) {
  ((protein, screen), (_, in_symbols)) = (visit.make(), visit.make("s"))
  (across, down) = screen.scales()
  (map_width, map_height) = screen.map_size()
  for x in protein.margin()..protein.margin() + map_width {
    for row in 0..map_height.ceil_div(2) {
      var in_cell = List<Tile>()
      for y in 2 * row..min(2 * row + 2, map_height) {
        change =
          protein.change_in_tile(down.first_site_at(y), across.first_site_at(x), down.zoom.sites)
        if change is some(tile) { _ = in_cell.push_unique(tile) }
        color = screen.pixel(x, y)
        if color == palette.cursor { continue }
        expect changed_tiles.first_where(tile => palette.color(tile) == color) == change
      }

      // At the closest zoom, a tile's distances come after its symbol.
      if down.zoom == viewport.closest and (x - protein.margin()) % 4 > 0 { continue }

      // A run's caption is above the diagonal, and may have a minus sign.
      symbol = in_symbols.cells[row][x]
      is_caption = in_cell.is_empty() and symbol.style.color == palette.ink
      if symbol.style.color == palette.cursor or is_caption { continue }
      match in_cell {
        [] => expect symbol.char is not '+' | '-' | '*'
        [:gained] => expect symbol.char == '+'
        [:lost] => expect symbol.char == '-'
        else => expect symbol.char == '*'
      }
    }
  }
}

test "the cursor has the sign of any change that it covers" (visit: Visit) {
  ((protein, screen), (_, in_symbols)) = (visit.make(), visit.make("s"))
  (across, down) = screen.scales()
  (x, row) = (across.cursor_pixel, down.cursor_pixel / 2)
  var in_cell = List<Tile>(), is_color_covered = false
  for y in 2 * row..min(2 * row + 2, screen.map_size().1) {
    change = protein.change_in_tile(down.first_site_at(y), across.first_site_at(x), down.zoom.sites)
      else continue
    _ = in_cell.push_unique(change)
    if screen.pixel(x + down.zoom.pixels - 1, y) != palette.color(change) {
      is_color_covered = true
    }
  }

  sign = match in_cell {
    [] => ">"
    [:gained] => "⊕"
    [:lost] => "⊖"
    else => "⊛"
  }

  expect "{in_symbols.cells[row][x].char}" == sign
  if is_color_covered { expect "{screen.cells[row][x].char}" == sign }
}

test "a patch that fits under the cursor still shows" {
  var bent = shapes.straight(600)
  bent[599] = (380.0, 5.0, 0.0)
  sites = shapes.sites_of(bent, shapes.straight(600))
  var app = app_showing(sites)
  app.uses_symbols = each(false, true)
  screen = screen_of(app, "", (80, 24))
  expect screen.contains("▸3 lost 100–102 × 600") and screen.contains("⊖")
}

test "the closest zoom has both distances in each tile" {
  screen = sample_screen(walk_to(101, 137) + "++")
  expect screen.contains(">7.1") and screen.contains("> 23")
}

// As a tile prints it.
fn distance_text(a: Position?, b: Position?) -> Text {
  distance = plain_distance(a, b) else return "?"
  distance.to_fixed(if distance < 9.95 { 1 } else { 0 })
}

test "the distances where a row's label meets a tick are those of the two residues" {
  protein = awkward_protein()
  screen = protein.screen_after("++++g{each("-5 12B", "-1 19", "12A 1001", "25 1020A")}\r")
  (ticks, row_labels) = (screen.ticks(), screen.row_labels(protein.margin()))
  expect ticks.size >= 6 and row_labels.size == 12
  for (column, tick) in ticks {
    for (row, label) in row_labels {
      a = protein.labels.find(tick) else panic("{tick} isn't a label")
      b = protein.labels.find(label) else panic("{label} isn't a label")
      for line, positions in [protein.first, protein.second] {
        printed = text_of(screen.cells[row + line][column + 1..column + 4])
        expect printed == distance_text(positions[a], positions[b])
      }
    }
  }
}

test "in symbols, the closest zoom's distances don't run together" {
  expect sample_screen("s+++++g120 164\r", (80, 24)).contains("> 10 9.4 9.7 8.3 9.7")

  // The lost pair 38 × 46 is four tiles left of the cursor.
  lines = sample_screen("s+++++g42 46\r", (80, 24)).lines().map(line => line.char_list())
  row = lines.find_where(line => line.has('>')) else panic("there's a cursor")
  column = (lines[row].find('>') else panic("there's a cursor")) - 16
  expect lines[row][column..column + 4] == "-7.1".char_list()
  expect lines[row + 1][column..column + 4] == "- 11".char_list()
}

test "no dot or colon touches a distance on the map, apart from its decimal point" (visit: Visit) {
  (protein, screen) = visit.make(each("s", "sv", "svv", "") + "+".repeat(8))
  for row in 0..screen.ruler_row() - 1 {
    for tile in 0..screen.app.view.columns() {
      start = protein.margin() + 4 * tile + 1
      view = screen.app.view
      if view.left + tile >= view.top + row / 2 { continue }
      line = screen.cells[row]
      expect not text_of(line[start..start + 3]).is_empty()
      expect line[start - 1].char is not '.' | ':' and line[start + 3].char is not '.' | ':'

      // Above and below, the only dots are other distances' decimal points.
      for beside in screen.cells[max(row - 1, 0)..row + 2] {
        for at in start - 1..=start + 3 {
          if beside[at].char is not '.' | ':' { continue }
          expect at == start + 1 and text_of(beside[start..start + 3]).to_float() is not none
        }
      }
    }
  }
}
